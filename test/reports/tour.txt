$ shuffle
                           ------- known by ------ --- contacts -- ---------- estimates ----------
round side    live islands  least  mean most    sd    dead cut-off    have  median    miss  miss90
-- the network now loses 2% of messages
-- 1,000 nodes joined
   10  all    1000       1      6  20.0   64   7.2      0%      0%      0%       -       -       -
   20  all    1000       1      9  20.0   38   4.2      0%      0%   35.1%     908   16.5%   37.1%
   30  all    1000       1      9  20.0   30   3.2      0%      0%   99.5%    1023   12.4%   31.6%
   40  all    1000       1     12  20.0   30   3.1      0%      0%    100%    1014    8.2%   20.4%
   50  all    1000       1     11  20.0   30   3.0      0%      0%    100%    1012    7.9%   19.8%
-- 500 nodes failed
   60  all     500       1      3  12.2   27   3.5   37.5%      0%    100%    1006  101.2%  143.2%
   70  all     500       1      7  15.5   30   4.2   20.6%      0%   99.8%     978   95.6%  152.7%
   80  all     500       1      6  19.6   37   5.2    1.1%      0%   91.4%     813   62.6%  114.8%
   90  all     500       1      9  20.0   33   4.3      0%      0%   98.2%     595   19.2%   47.6%
  100  all     500       1     11  20.0   31   3.5      0%      0%    100%     524    7.8%   20.2%
-- 500 nodes joined
  110  all    1000       1      6  20.0   59   9.8      0%      0%   50.0%     568   43.2%   49.4%
  120  all    1000       1      8  20.0   36   3.5      0%      0%   50.2%     739   26.2%   34.3%
  130  all    1000       1     10  20.0   34   3.1      0%      0%   98.9%     946   12.0%   32.9%
  140  all    1000       1     11  20.0   32   3.0      0%      0%    100%    1029    8.1%   21.3%
-- the network split, with 300 nodes on side B
  150    A     700       1      5  15.8   29   3.6      0%   20.1%    100%    1032   47.4%   74.3%
  150    B     300       1      1   7.7   19   3.1      0%   59.0%    100%    1022  240.5%  323.4%
  160    A     700       1      8  18.3   32   4.0      0%    7.7%    100%    1001   43.0%   77.9%
  160    B     300       1      2  10.8   23   4.1      0%   42.8%   87.7%     989  229.7%  337.4%
  170    A     700       1      9  20.0   33   4.0      0%      0%   99.6%     882   26.0%   56.9%
  170    B     300       1      2  15.3   32   5.7      0%   18.0%   28.0%     645  115.0%  202.2%
  180    A     700       1     11  20.0   33   3.6      0%      0%    100%     770   11.8%   31.7%
  180    B     300       1      6  20.0   49   6.2      0%      0%   57.0%     407   35.7%   86.0%
  190    A     700       1     11  20.0   38   3.4      0%      0%    100%     716    7.3%   18.0%
  190    B     300       1     10  20.0   32   3.8      0%      0%   93.3%     328   11.0%   32.0%
-- the split healed
  200  all    1000       1     10  20.0   31   3.3      0%      0%   99.9%     742   25.8%   60.2%
  210  all    1000       1     12  20.0   30   3.2      0%      0%    100%     869   14.4%   37.7%
  220  all    1000       1     11  20.0   35   3.1      0%      0%    100%     994    8.5%   19.9%
  230  all    1000       1      9  20.0   33   3.0      0%      0%    100%    1020    8.2%   21.6%
  240  all    1000       1     10  20.0   34   3.1      0%      0%    100%    1018    8.4%   21.0%
  250  all    1000       1     10  20.0   30   3.1      0%      0%    100%    1019    7.9%   20.6%

Addresses of 500 nodes that failed at round 50: half gone after 28 rounds, 90% gone after 31 rounds, all gone after 35 rounds
Swaps: 224999 started, 193986 answered, 0 answered late, 26497 lost outbound, 4157 lost halfway, 359 under way
