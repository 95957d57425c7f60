$ shuffle --every 100 join:1500 run:40 fail:1% run:24 join:1 run:1
                           ------- known by ------ --- contacts -- ---------- estimates ----------
round side    live islands  least  mean most    sd    dead cut-off    have  median    miss  miss90
-- 1,500 nodes joined
   40  all    1500       1     13  20.0   29   2.4      0%      0%    100%    1525    9.7%   25.5%
-- 15 nodes failed
   64  all    1485       1     12  20.0   30   2.5   <0.1%      0%    100%    1541    9.7%   25.8%
-- 1 node joined
   65  all    1486       1      1  20.0   29   2.5      0%      0%  >99.9%    1543    9.2%   26.1%

Addresses of 15 nodes that failed at round 40: half gone after 22 rounds, 90% gone after 24 rounds, all gone after 25 rounds
Swaps: 97125 started, 96167 answered, 0 answered late, 394 lost outbound, 6 lost halfway, 558 under way
