#!/bin/sh
# Runs in which nothing goes wrong print these reports, byte for byte.
set -eu

"$PROGRAM" --every 20 join:1000 run:40 > out
diff - out <<'END'
                           ------- known by ------ --- contacts -- ---------- estimates ----------
round side    live islands  least  mean most    sd    dead cut-off    have  median    miss  miss90
-- 1,000 nodes joined
   20  all    1000       1     10  20.0   38   3.7      0%      0%   38.0%     919   16.5%   41.0%
   40  all    1000       1     13  20.0   29   2.6      0%      0%    100%    1021    8.1%   20.9%

Swaps: 39999 started, 39606 answered, 0 answered late, 0 lost outbound, 0 lost halfway, 393 under way
END

"$PROGRAM" --delay 4 --every 20 join:200 run:40 > out
diff - out <<'END'
                           ------- known by ------ --- contacts -- ---------- estimates ----------
round side    live islands  least  mean most    sd    dead cut-off    have  median    miss  miss90
-- 200 nodes joined
   20  all     200       1     11  20.0   32   4.5      0%      0%    100%     209   10.0%   30.1%
   40  all     200       1     11  20.0   31   3.6      0%      0%    100%     205    4.0%    8.5%

Swaps: 7999 started, 7895 answered, 0 answered late, 0 lost outbound, 0 lost halfway, 104 under way
END
