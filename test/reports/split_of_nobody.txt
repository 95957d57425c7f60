$ shuffle loss:100% join:3 split:10% run:5 heal run:5
                           ------- known by ------ --- contacts -- ---------- estimates ----------
round side    live islands  least  mean most    sd    dead cut-off    have  median    miss  miss90
-- the network now loses 100% of messages
-- 3 nodes joined
-- the network split, with 0 nodes on side B
    5  all       3       3      0   0.0    0   0.0       -       -      0%       -       -       -
-- the split healed
   10  all       3       3      0   0.0    0   0.0       -       -      0%       -       -       -

Swaps: 20 started, 0 answered, 0 answered late, 20 lost outbound, 0 lost halfway, 0 under way
