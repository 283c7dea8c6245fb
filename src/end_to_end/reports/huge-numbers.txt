Cut 4 records and 65 bytes into 3 shards, in 2 passes.
An even shard has 21 bytes, and a boundary may miss by 1% of that, give or take a record.

method             new keys  missed  worst miss  fullest shard
equal key ranges                        190.77%         2.908x  ########################
one-shot sampling                        93.85%         1.938x  ################
round 1                   4       0       6.15%         1.062x  #########
as written                                6.15%         1.062x  #########

shard   records  bytes    size  starts
part-0        2     23  1.062x
part-1        1     21  0.969x  at 18446744073709551616
part-2        1     21  0.969x  after 18446744073709551616
