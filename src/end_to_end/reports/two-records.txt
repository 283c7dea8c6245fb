Cut 2 records and 9 bytes into 4 shards, in 2 passes.
An even shard has 2 bytes, and a boundary may miss by 1% of that, give or take a record.

method             new keys  missed  worst miss  fullest shard
equal key ranges                        122.22%         2.222x  ########################
one-shot sampling                       122.22%         2.222x  ########################
round 1                   2       0     122.22%         2.222x  ########################
as written                              122.22%         2.222x  ########################

shard   records  bytes    size  starts
part-0        0      0  0.000x
part-1        1      4  1.778x
part-2        0      0  0.000x
part-3        1      5  2.222x  at "pear"
