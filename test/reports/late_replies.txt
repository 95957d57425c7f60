$ shuffle --delay 10 --swap 3 --contacts 8 --every 100 join:100 run:40 show:7
                           ------- known by ------ --- contacts -- ---------- estimates ----------
round side    live islands  least  mean most    sd    dead cut-off    have  median    miss  miss90
-- 100 nodes joined
   40  all     100       1      3   7.8   18   3.1      0%      0%    100%     101    5.0%   16.0%
-- node 7 estimates 100 nodes, and knows 82 (2.4), 36 (2.6), 52 (5.0), 78 (5.4), 11 (5.5), 20 (6.2), 37 (8.8), 76 (10.7)

Swaps: 3999 started, 1381 answered, 2504 answered late, 0 lost outbound, 0 lost halfway, 114 under way
