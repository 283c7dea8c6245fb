# Notes

## Open questions about the spec
- **What's a record, and what's its key?** The spec doesn't say. Here a record is a line, and its
  key is one field of it, compared byte by byte.
- **How is a shard sorted?** A divided key's records are dealt out in the input's order. So the
  joined shards equal the sorted input byte for byte under a *stable* sort by key. Under any other
  sort by key, the keys are in order, but one key's records may come in another order.
- **Does "close enough" include "give or take one record"?** Here it does, so a key is kept whole
  whenever the promise about balance allows. The one record is the one beside the boundary, on the
  side of its target, and not the longest in the file.
- **What's the tolerance a share of?** Here, of an even shard's bytes.

## Rules that must always hold
1. No record is lost, repeated or altered.
2. Sorting each shard and joining them gives the fully sorted data.
3. Each boundary falls within the tolerance of its target, give or take one record.
4. A key is divided between shards only when no boundary between keys is close enough.
5. The data is never held in memory, and the shards' buffers stay within the size that I set.
6. A failed or killed run never leaves shards that look finished, and no run harms my input or my
   earlier shards.
7. The report's numbers are true, for the other methods as well as for this one.
