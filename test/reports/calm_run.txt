$ shuffle --every 20 join:1000 run:40
                           ------- known by ------ --- contacts -- ---------- estimates ----------
round side    live islands  least  mean most    sd    dead cut-off    have  median    miss  miss90
-- 1,000 nodes joined
   20  all    1000       1     10  20.0   38   3.7      0%      0%   38.0%     919   16.5%   41.0%
   40  all    1000       1     13  20.0   29   2.6      0%      0%    100%    1021    8.1%   20.9%

Swaps: 39999 started, 39606 answered, 0 answered late, 0 lost outbound, 0 lost halfway, 393 under way
