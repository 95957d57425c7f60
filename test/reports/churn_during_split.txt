$ shuffle --every 100 loss:10% join:200 run:30 split:25% join:40 churn:1.5% run:12 heal run:5
                           ------- known by ------ --- contacts -- ---------- estimates ----------
round side    live islands  least  mean most    sd    dead cut-off    have  median    miss  miss90
-- the network now loses 10% of messages
-- 200 nodes joined
   30  all     200       1     10  19.9   42   4.8      0%      0%    100%     199    6.0%   14.5%
-- the network split, with 50 nodes on side B
-- 40 nodes joined
-- churn now replaces 1.5% of nodes each round
   42    A     168       1      0  13.6   31   6.4   14.4%   14.0%   72.0%     204   21.4%   32.1%
   42    B      72       2      0   6.2   18   4.7   16.6%   41.3%   62.5%     200  177.8%  213.9%
-- the split healed
   47  all     240       1      0  15.9   38   8.4   16.0%      0%   64.2%     213   11.3%   21.3%

Addresses of 61 nodes that churn replaced from round 30: 56 still lingering at the end
Swaps: 10079 started, 6796 answered, 0 answered late, 2409 lost outbound, 802 lost halfway, 72 under way
