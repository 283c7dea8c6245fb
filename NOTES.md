# Notes

## Open questions about the spec
- **What's a record, and what's its key?** The spec doesn't say. Here a record is a line, and its
  key is one field of it, compared byte by byte.
- **How is a shard sorted?** A divided key's records are dealt out in the input's order. So the
  joined shards equal the sorted input byte for byte under a *stable* sort by key. Under any other
  sort by key, the keys are in order, but one key's records may come in another order.
- **Does "close enough" include "give or take one record"?** Here it does, so a key is kept whole
  whenever the promise about balance allows. The one record is the one beside the boundary, on the
  side of its target, and not the longest in the file. That can cost balance where a record is about
  as large as a shard: one line of 5,000 bytes and then 500 of 10, all with one key, make two shards
  of 0 and 10,000 bytes, where dividing the key would make them equal.
- **Should the simpler methods see whole keys?** Here they get the first sample, whose keys are cut
  to 1,024 bytes. If all keys share that much, the report shows both putting everything in one
  shard, though with whole keys they could part them. Showing that needs long keys in round 1.
- **Has a run failed if only its last step did?** If the report can't be written, or the disk fails
  just as DIR/shards is named, the run exits with 1 and leaves whole shards. Rule 6 is read as:
  shards that look finished are finished. The alternative is to remove them.
- **What's the tolerance a share of?** Here, of an even shard's bytes.
- **Does "single-threaded" rule out a thread that only syncs?** Here it does. Syncing while the
  records are scattered would save about 0.6 s on 2 GB.
- **Must every counting pass read the whole input?** Here a later one may read just a copy of the
  records around the missed boundaries. The report counts that as a pass too.
- **Is a file that's one huge line "held in memory"?** A record is always held whole, so such a file
  is, and a small file may all be in the sample. Rule 5 is read as: memory may grow with the longest
  line and the number of samples, but not with the file.

## Rules that must always hold
1. No record is lost, repeated or altered.
2. Sorting each shard and joining them gives the fully sorted data.
3. Each boundary falls within the tolerance of its target, give or take one record.
4. A key is divided between shards only when no boundary between keys is close enough.
5. The file is never held in memory, and the shards' buffers stay within the size that I set.
6. A failed or killed run never leaves shards that look finished, and no run harms my input or my
   earlier shards.
7. The report's numbers are true, for the other methods as well as for this one.

## Other rules
- The boundary after shard i of n has its target at i/n of the bytes, line feeds included.
- A last line with no line feed gets one, as it does from sort(1). A carriage return is an ordinary
  byte, and there's no quoting and no header line.
- A line with too few fields has the empty key.
- There are always exactly as many shard files as were asked for, though some may be empty. Each has
  its records in the input's order.
- The input has to be a regular file, since it's read several times.
- DIR is made if it's missing. A run is refused if DIR/shards exists, or another run is using DIR.
- Unfinished shards are in DIR/.unfinished-shards. A killed run leaves that folder, and the next run
  removes it, or is refused if its input is in there.
- While it searches, a run may keep up to half of the input's bytes in unnamed files on DIR's disk.
  They're gone before the shards are written, and it does without them if they don't fit.
- A shard's buffer is an equal share of `--memory`, up to 32 KiB, or 256 KiB if there are too many
  shards to keep them all open. `--memory` doesn't cover the samples, and needs at least a byte for
  each shard.
- "Equal key ranges" takes equal steps from the first sample's lowest key to its highest. It reads
  what follows their common start as digits, using only the bytes that the sample has there, to as
  many places as fit in 63 bits.
- "One-shot sampling" takes the quantiles of the same sample that round 1 counts. Neither it nor
  equal key ranges divides a key.
- A round's row counts a missed boundary at the nearest counted position, and a divided key's at its
  target. "As written" has the sizes of the files.
- A sampled key is cut to 1,024 bytes at first and then to 2,048, so dividing a longer key takes a
  round or two more. Beyond that its bytes are read from the input, and no shortlist is used.
- An empty input gets a report of one line.
