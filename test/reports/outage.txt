$ shuffle --every 100 join:2000 run:40 loss:100% run:20 loss:0% run:8
                           ------- known by ------ --- contacts -- ---------- estimates ----------
round side    live islands  least  mean most    sd    dead cut-off    have  median    miss  miss90
-- 2,000 nodes joined
   40  all    2000       1     12  20.0   29   2.3      0%      0%    100%    2036   11.2%   29.3%
-- the network now loses 100% of messages
   60  all    2000       2      0   1.8    5   0.9      0%      0%    2.3%    1086   45.7%   56.4%
-- the network now loses 0% of messages
   68  all    2000      12      1  19.2   63   7.8      0%      0%      0%       -       -       -

Swaps: 135999 started, 94811 answered, 0 answered late, 40000 lost outbound, 395 lost halfway, 793 under way
