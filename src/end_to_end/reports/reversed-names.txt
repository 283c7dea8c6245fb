Cut 9 records and 45 bytes into 3 shards, in 2 passes.
An even shard has 15 bytes, and a boundary may miss by 1% of that, give or take a record.

method             new keys  missed  worst miss  fullest shard
equal key ranges                        166.67%         2.667x  ########################
one-shot sampling                        33.33%         1.333x  ############
round 1                   8       0      33.33%         1.333x  ############
as written                               33.33%         1.333x  ############

shard   records  bytes    size  starts
part-0        3     15  1.000x
part-1        2     10  0.667x  at "ab", 3
part-2        4     20  1.333x  at "a", 9
