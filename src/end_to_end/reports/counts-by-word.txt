Cut 8 records and 51 bytes into 3 shards, in 2 passes.
An even shard has 17 bytes, and a boundary may miss by 1% of that, give or take a record.

method             new keys  missed  worst miss  fullest shard
equal key ranges                         82.35%         1.824x  ########################
one-shot sampling                        23.53%         1.176x  ###############
round 1                   8       0      17.65%         1.176x  ###############
as written                               17.65%         1.176x  ###############

shard   records  bytes    size  starts
part-0        3     19  1.118x
part-1        2     12  0.706x  after "bee"
part-2        3     20  1.176x  at "elk"
