Cut 8 records and 41 bytes into 2 shards, in 2 passes.
An even shard has 20 bytes, and a boundary may miss by 1% of that, give or take a record.

method             new keys  missed  worst miss  fullest shard
equal key ranges                         26.83%         1.268x  ########################
one-shot sampling                         2.44%         1.024x  ###################
round 1                   8       0       2.44%         1.024x  ###################
as written                                2.44%         1.024x  ###################

shard   records  bytes    size  starts
part-0        4     20  0.976x
part-1        4     21  1.024x  at "ca", 3
