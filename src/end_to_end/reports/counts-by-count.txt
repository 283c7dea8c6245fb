Cut 8 records and 51 bytes into 2 shards, in 2 passes.
An even shard has 25 bytes, and a boundary may miss by 1% of that, give or take a record.

method             new keys  missed  worst miss  fullest shard
equal key ranges                         68.63%         1.686x  ########################
one-shot sampling                        17.65%         1.176x  #################
round 1                   8       0       5.88%         1.059x  ###############
as written                                5.88%         1.059x  ###############

shard   records  bytes    size  starts
part-0        4     27  1.059x
part-1        4     24  0.941x  after 8
