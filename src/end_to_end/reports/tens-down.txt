Cut 10 records and 30 bytes into 2 shards, in 2 passes.
An even shard has 15 bytes, and a boundary may miss by 1% of that, give or take a record.

method             new keys  missed  worst miss  fullest shard
equal key ranges                         40.00%         1.400x  ########################
one-shot sampling                        40.00%         1.400x  ########################
round 1                   3       0       0.00%         1.000x  #################
as written                                0.00%         1.000x  #################

shard   records  bytes    size  starts
part-0        5     15  1.000x
part-1        5     15  1.000x  inside "20", which is divided
