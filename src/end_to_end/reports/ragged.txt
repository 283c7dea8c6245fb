Cut 6 records and 47 bytes into 3 shards, in 2 passes.
An even shard has 15 bytes, and a boundary may miss by 1% of that, give or take a record.

method             new keys  missed  worst miss  fullest shard
equal key ranges                         91.49%         1.915x  ########################
one-shot sampling                        17.02%         1.085x  ##############
round 1                   6       0      17.02%         1.085x  ##############
as written                               17.02%         1.085x  ##############

shard   records  bytes    size  starts
part-0        2     13  0.830x
part-1        2     17  1.085x  at "blue"
part-2        2     17  1.085x  at "green"
