Cut 10 records and 63 bytes into 3 shards, in 2 passes.
An even shard has 21 bytes, and a boundary may miss by 1% of that, give or take a record.

method             new keys  missed  worst miss  fullest shard
equal key ranges                        161.90%         2.619x  ########################
one-shot sampling                        14.29%         1.143x  ##########
round 1                  10       0      14.29%         1.143x  ##########
as written                               14.29%         1.143x  ##########

shard   records  bytes    size  starts
part-0        3     21  1.000x
part-1        3     18  0.857x  at 9, "dog"
part-2        4     24  1.143x  at 1, "elk"
