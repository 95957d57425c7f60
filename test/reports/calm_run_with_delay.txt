$ shuffle --delay 4 --every 20 join:200 run:40
                           ------- known by ------ --- contacts -- ---------- estimates ----------
round side    live islands  least  mean most    sd    dead cut-off    have  median    miss  miss90
-- 200 nodes joined
   20  all     200       1     11  20.0   32   4.5      0%      0%    100%     209   10.0%   30.1%
   40  all     200       1     11  20.0   31   3.6      0%      0%    100%     205    4.0%    8.5%

Swaps: 7999 started, 7895 answered, 0 answered late, 0 lost outbound, 0 lost halfway, 104 under way
