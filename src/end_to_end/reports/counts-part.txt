Cut 4 records and 24 bytes into 2 shards, in 2 passes.
An even shard has 12 bytes, and a boundary may miss by 1% of that, give or take a record.

method             new keys  missed  worst miss  fullest shard
equal key ranges                         50.00%         1.500x  ########################
one-shot sampling                         0.00%         1.000x  ################
round 1                   4       0       0.00%         1.000x  ################
as written                                0.00%         1.000x  ################

shard   records  bytes    size  starts
part-0        2     12  1.000x
part-1        2     12  1.000x  at "elk"
