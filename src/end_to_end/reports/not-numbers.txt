Cut 11 records and 60 bytes into 3 shards, in 2 passes.
An even shard has 20 bytes, and a boundary may miss by 1% of that, give or take a record.

method             new keys  missed  worst miss  fullest shard
equal key ranges                         40.00%         1.700x  ####################
one-shot sampling                       105.00%         2.050x  ########################
round 1                   6       0       5.00%         1.050x  ############
as written                                5.00%         1.050x  ############

shard   records  bytes    size  starts
part-0        3     19  0.950x
part-1        4     20  1.000x  at 0
part-2        4     21  1.050x  inside 0, which is divided
