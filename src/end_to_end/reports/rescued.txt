Cut 4 records and 8 bytes into 1 shard, in 2 passes.
An even shard has 8 bytes, and a boundary may miss by 1% of that, give or take a record.

method             new keys  missed  worst miss  fullest shard
equal key ranges                          0.00%         1.000x  ########################
one-shot sampling                         0.00%         1.000x  ########################
round 1                   4       0       0.00%         1.000x  ########################
as written                                0.00%         1.000x  ########################

shard   records  bytes    size  starts
part-0        4      8  1.000x
