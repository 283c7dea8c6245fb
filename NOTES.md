# Notes

## Rules that must always hold
1. No record is lost, repeated or altered. In every order, stably sorting each shard and joining
   them gives the stably sorted input, byte for byte.
2. Each boundary falls within the tolerance of its target, give or take one record.
3. A key is divided between shards only when no boundary between keys is close enough. Records that
   tie in every chosen field have one key, however they're spelled.
4. The shards' buffers stay within `--memory`, and the file is never held in memory, though a small
   one may all be in the sample.
5. However FILE and DIR are spelled or linked, no run harms the input or writes outside DIR, apart
   from making DIR.
6. No run harms earlier shards, except that `--replace`, and nothing else, puts finished ones in
   their place. If that run succeeds, its shards and its report are, byte for byte, those of the
   same run into a new folder.
7. Shards that look finished are finished, even after a failed or killed run. When a run exits with
   0, the shards that it put in DIR/shards are its own, whole, and as its report lists them.
8. The report's numbers are true, in every order, for the other methods as well as for this one.

## Other rules
These are the ones that neither SPEC.md nor README.md gives.

### Boundaries
- "Close enough" includes "give or take one record", so a key is kept whole whenever rule 2 allows.
  The one record is the one beside the boundary, on the side of its target. That can cost balance:
  one line of 5,000 bytes and then 500 of 10, all with one key, make shards of 0 and 10,000 bytes.
- With one plain field, a sampled key is cut to 1,024 bytes at first and then to 2,048, so dividing
  a longer key takes a round or two more. In any other order, whole keys are counted from round 1
  on, so `starts` always has every field of a real record's key.

### The report
- A later round counts as a pass, even if it reads just a shortlist.
- A round's row counts a missed boundary at the nearest counted position, and a divided key's at its
  target. "As written" has the sizes of the files.
- For bytes, "equal key ranges" reads what follows the sampled values' common start as digits, using
  only the bytes that the sample has there, to as many places as fit in 63 bits. Keys that read as
  the same digits, such as 2, 20 and 200, are all on one step.
- An empty input gets a report of one line.

### FILE and DIR
- As DIR, `work/.` means `work`. A run is refused if another is using DIR.
- A run is told of `--replace` only if DIR/shards is a folder.
- A run is refused if FILE is in DIR/.unfinished-shards. FILE counts as in a folder if it's there,
  or if any link on the way to it is. A path that only goes in and out again by `..` doesn't count.
- Any run writes its shards in DIR/.unfinished-shards, and a killed one leaves that folder. Whenever
  a run can't remove it, its message says to do that by hand.
- If the disk fails just as DIR/shards is named, the run exits with 1 and leaves whole shards. With
  `--replace` they're the new ones.
- A run whose DIR is removed or moved may work to its end before it notices. A moved folder keeps
  its earlier shards, unless it was moved after the last look before the swap. Then it has the whole
  new ones.
- `--replace` asks and prints nothing about what it removes. It removes a link in DIR/shards, and
  not what that leads to. New shards don't take the earlier ones' modes.
- `--replace` goes by the owner's write bit on the folder DIR/shards alone, and not by the modes of
  what's in it. It looks at the start, and again just before the swap.

### Memory and disk
- A shard's buffer is an equal share of `--memory`, up to 32 KiB, or 256 KiB if there are too many
  shards to keep them all open. `--memory` needs at least a byte for each shard.
- While it searches, a run may keep up to half of the input's bytes in shortlists, which are unnamed
  files on DIR's disk. They're gone before the shards are written. It does without them if they
  don't fit, if any sort key has over 2,048 bytes, or once a plain key has to be counted beyond
  that.
