Cut 4 records and 26 bytes into 2 shards, in 2 passes.
An even shard has 13 bytes, and a boundary may miss by 1% of that, give or take a record.

method             new keys  missed  worst miss  fullest shard
equal key ranges                          7.69%         1.077x  ##################
one-shot sampling                        46.15%         1.462x  ########################
round 1                   4       0       7.69%         1.077x  ##################
as written                                7.69%         1.077x  ##################

shard   records  bytes    size  starts
part-0        2     14  1.077x
part-1        2     12  0.923x  after "seed 3"
