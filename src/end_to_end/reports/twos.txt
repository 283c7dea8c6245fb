Cut 8 records and 25 bytes into 2 shards, in 2 passes.
An even shard has 12 bytes, and a boundary may miss by 1% of that, give or take a record.

method             new keys  missed  worst miss  fullest shard
equal key ranges                         20.00%         1.200x  ########################
one-shot sampling                        20.00%         1.200x  ########################
round 1                   8       0      20.00%         1.200x  ########################
as written                               20.00%         1.200x  ########################

shard   records  bytes    size  starts
part-0        3     10  0.800x
part-1        5     15  1.200x  at "200"
