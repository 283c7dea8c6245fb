Cut 8 records and 48 bytes into 2 shards, in 2 passes.
An even shard has 24 bytes, and a boundary may miss by 1% of that, give or take a record.

method             new keys  missed  worst miss  fullest shard
equal key ranges                         75.00%         1.750x  ########################
one-shot sampling                        75.00%         1.750x  ########################
round 1                   3       0       0.00%         1.000x  ##############
as written                                0.00%         1.000x  ##############

shard   records  bytes    size  starts
part-0        4     24  1.000x
part-1        4     24  1.000x  inside 7, which is divided
