Cut 16 records and 32 bytes into 2 shards, in 2 passes.
An even shard has 16 bytes, and a boundary may miss by 25% of that, give or take a record.

method             new keys  missed  worst miss  fullest shard
equal key ranges                         50.00%         1.500x  #####################
one-shot sampling                        75.00%         1.750x  ########################
round 1                   8       0      37.50%         1.375x  ###################
as written                               37.50%         1.375x  ###################

shard   records  bytes    size  starts
part-0       11     22  1.375x
part-1        5     10  0.625x  after "m"
