# Notes

## Rules that must always hold
1. No record is lost, repeated or altered.
2. In every order, stably sorting each shard and joining them gives the stably sorted input, byte
   for byte.
3. Each boundary falls within the tolerance of its target, give or take one record.
4. A key is divided between shards only when no boundary between keys is close enough. Records that
   tie in every chosen field have one key, however they're spelled.
5. The file is never held in memory, and the shards' buffers stay within the size that I set.
6. A failed or killed run never leaves shards that look finished, and no run harms my input. Nor
   does one harm my earlier shards, except that `--replace` puts finished ones in their place.
7. The report's numbers are true, in every order, for the other methods as well as for this one.
8. After a run with `--replace` succeeds, its shards and its report are, byte for byte, those of the
   same run into a new folder.
9. Nothing is replaced unless I give `--replace`.
10. However FILE and DIR are spelled or linked, no run harms my input or writes outside DIR, apart
    from making DIR.
11. When a run exits with 0, the shards that it put in DIR/shards are its own, whole, and as its
    report lists them.

## Other rules
- A record is a line. Records are compared by the first `-k`, ties by the second, and so on. Each
  field is compared by itself, as bytes or with `n` as an exact number, and `r` reverses it alone.
- A divided key's records are dealt out in the input's order, even under `r`.
- The tolerance is a share of an even shard's bytes.
- "Close enough" includes "give or take one record", so a key is kept whole whenever rule 3 allows.
  The one record is the one beside the boundary, on the side of its target. That can cost balance:
  one line of 5,000 bytes and then 500 of 10, all with one key, make shards of 0 and 10,000 bytes.
- A record is held whole, and a small file may all be in the sample. So under rule 5, memory may
  grow with the longest line and the number of samples, but not with the file.
- If the report can't be written, or the disk fails just as DIR/shards is named, the run exits with
  1 and leaves whole shards. Rule 6 means that shards that look finished are finished. With
  `--replace` they're the new ones, as they are if the earlier ones then can't all be removed.
- There's one thread, and not even another that only syncs.
- A later counting pass may read just a copy of the records around the missed boundaries. The report
  counts that as a pass too.
- The boundary after shard i of n has its target at i/n of the bytes, line feeds included.
- A last line with no line feed gets one, as it does from sort(1). A carriage return is an ordinary
  byte, and there's no quoting and no header line.
- A missing field is empty, so as a number it's 0.
- There are always exactly as many shard files as were asked for, though some may be empty. Each has
  its records in the input's order.
- The input has to be a regular file, since it's read several times. Only its size and time show
  whether it has changed meanwhile.
- DIR is made if it's missing, and `work/.` means `work`. A run is refused if another is using DIR,
  or if DIR/shards is a file or a link. If that's a folder, a run without `--replace` is refused,
  and told of the option.
- If DIR is removed or moved during a run, the run exits with 1 and says so, and never touches a new
  folder of that name. It may work to its end before it notices. A moved folder keeps its earlier
  shards, unless it was moved after the last look before the swap. Then it has the whole new ones.
- FILE may be reached through any links. It counts as in a folder if it's there, or if any link on
  the way to it is. A path that only goes in and comes out again by `..` doesn't count.
- `--replace` removes all that was in DIR/shards, keeps no copy, and leaves the rest of DIR alone.
  It asks and prints nothing about that. A link in there is removed, and not what it leads to.
- `--replace` goes by the owner's write bit on the folder DIR/shards alone, and not by the modes of
  what's in it. It looks at the start, and again just before the swap.
- `--replace` refuses a FILE in DIR/shards, and fails on a disk that can't swap two folders. New
  shards don't take the earlier ones' modes.
- Unfinished shards are in DIR/.unfinished-shards, and so are replaced ones while they're removed. A
  killed run leaves that folder, and the next run that goes ahead removes it. A run is refused if
  its input is in there. Whenever a run can't remove it, its message says to do that by hand.
- While it searches, a run may keep up to half of the input's bytes in unnamed files on DIR's disk.
  They're gone before the shards are written, and it does without them if they don't fit.
- A shard's buffer is an equal share of `--memory`, up to 32 KiB, or 256 KiB if there are too many
  shards to keep them all open. `--memory` doesn't cover the samples, and needs at least a byte for
  each shard.
- "Equal key ranges" takes equal steps from the first sample's lowest value of the first chosen
  field to its highest. For bytes, it reads what follows their common start as digits, using only
  the bytes that the sample has there, to as many places as fit in 63 bits. For a number, they're
  steps in value, rounded as README.md says. Under `r`, the same steps are taken from the top down.
  A record exactly on a step goes to the later shard. Keys that read as the same digits, such as 2,
  20 and 200, are all on one step.
- "One-shot sampling" takes the quantiles of the same sample that round 1 counts, in the chosen
  order with all of its fields. Neither it nor equal key ranges divides a key.
- A round's row counts a missed boundary at the nearest counted position, and a divided key's at its
  target. "As written" has the sizes of the files.
- With one plain field, a sampled key is cut to 1,024 bytes at first and then to 2,048, so dividing
  a longer key takes a round or two more. Beyond that its bytes are read from the input, and no
  shortlist is used.
- In any other order, whole keys are counted from round 1 on, so `starts` always has every field of
  a real record's key. If any key has over 2,048 bytes, no shortlist is used.
- An empty input gets a report of one line.
