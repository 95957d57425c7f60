$ shuffle --every 100 join:60 run:20 split:30% run:50 fail:99% revive:100% run:30 fail:99% revive:100% run:30 heal run:40
                           ------- known by ------ --- contacts -- ---------- estimates ----------
round side    live islands  least  mean most    sd    dead cut-off    have  median    miss  miss90
-- 60 nodes joined
   20  all      60       1      6  20.0   36   5.3      0%      0%    100%      64    6.7%   15.2%
-- the network split, with 18 nodes on side B
   70    A      42       1     11  20.0   27   3.7      0%      0%    100%      45    7.1%   14.3%
   70    B      18       1     17  17.0   17   0.0      0%      0%    100%      29   58.3%   81.1%
-- 59 nodes failed
-- 59 nodes came back
  100    A      42       1     15  20.0   26   2.7      0%      0%    100%      43    2.4%    4.8%
  100    B      18       1     17  17.0   17   0.0      0%      0%    100%      19    5.6%    5.6%
-- 59 nodes failed
-- 59 nodes came back
  130    A      42       1     12  20.0   29   3.7      0%      0%    100%      43    2.4%    7.1%
  130    B      18       1     17  17.0   17   0.0      0%      0%    100%      19    2.8%    5.6%
-- the split healed
  170  all      60       1     11  20.0   29   4.4      0%      0%    100%      61    1.7%    3.3%

Addresses of 59 nodes that failed at round 70: 58 back in use; of the other 1, half gone after 0 rounds, 90% gone after 0 rounds, all gone after 0 rounds
Addresses of 59 nodes that failed at round 100: 53 back in use; of the other 6, half gone after 0 rounds, 90% gone after 0 rounds, all gone after 0 rounds
Swaps: 10199 started, 8926 answered, 44 answered late, 1206 lost outbound, 3 lost halfway, 20 under way
