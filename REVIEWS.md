# Reviews

## 2027-01-08, at ec37a7c

Two bugs, both of which refuse a good command line. Neither loses data.

### Bugs
Both start from `mkdir data work; printf 'b\t1\na\t2\nd\t3\nc\t4\n' > data/in.tsv`.

**1. A FILE that's reached through a link in DIR can't be cut.** A student who links the course's
dataset into a working folder, and cuts it there, meets this.

    cd work; ln -s ../data/in.tsv in.tsv
    even-shards in.tsv . -n 2

- Right: exit 0, with two shards in ./shards. The input is a readable regular file, outside
  DIR/shards, and no rule refuses it. `even-shards in.tsv out` and `even-shards ../data/in.tsv .`
  both cut that same file.
- Seen: exit 1 and no shards. It prints `Limits: denied a read of "in.tsv", since a symbolic link
  leads it out of its folder`, with advice to edit package.stet, and then
  `even-shards: "in.tsv": access is denied`.
- The same happens with an absolute link, with a linked folder (`ln -s ../data dd`, and FILE
  `dd/in.tsv`), and from outside, as `even-shards work/in.tsv work`.

**2. A DIR that ends in `/.` is refused.**

    even-shards data/in.tsv work/. -n 2

- Right: exit 0, with two shards in work/shards. `work/.` is the folder `work`, and `work`, `work/`,
  `work/./` and `.` are all taken. A script's `"$base/$sub"` has this form when `sub` is `.`.
- Seen: exit 1 and no shards, with or without `--replace`. The message names no path:
  `even-shards: "(an invalid path, such as one with a name that's empty, . or .., or contains a
  slash)": the path or the operation is invalid`. A missing DIR is made first, and left empty.

### For the owner to decide
- **An input that's rewritten with its size and time unchanged can be cut as a mix, with exit 0.**
  Another program had a file of ten million lines mapped, and changed each one's second field from
  `old` to `new` during the run. The shards had 9,721,173 old lines and 278,827 new. An ordinary
  write that puts the time back does the same. README.md ruled this out, and now names the gap. Is
  checking the size and time enough?
- **One file that can't be removed blocks DIR.** With an immutable file in DIR/shards, `--replace`
  swaps and exits with 1, as README.md says. Every later run then fails with just
  `"out/.unfinished-shards": access is denied`, which names neither the file nor what to do.
- **`--replace > out/shards/report.txt` loses the report, with exit 0.** The shell makes that file
  among the earlier shards, so it goes with them. The ticket allows it.
- **"Give or take one record" can leave a shard empty.** NOTES.md's example does give 0 and 10,000
  bytes, where dividing the key would give 5,000 each. The report shows the 2.000x.
- **Some common data is put in an order that its user may not expect, with no warning.** Under `n`,
  `1e-5` comes after `0.5`, `2e3` before `30`, and `+7` is 0. With `-t ,` a quoted comma parts
  fields, and a header is a record. All of this is documented.

### Tried, and found right
- About 69,000 generated runs against a separate model, 1,200 of them on inputs of up to 12 MB. It
  checked the order, the tolerance, when a key is divided, and the report's sizes. They had any
  bytes, odd numbers, keys of around 1,024 and 2,048 bytes, lines of 140 KB, sorted and reversed
  inputs, up to three fields, no tolerance, one sample and tiny buffers.
- The two simpler methods' rows against exact fractions, on 3,000 numeric inputs.
- Large inputs: 100 million empty lines, one line of 300 MB, 100,000 shards, 50 key fields and long
  shared prefixes. None took over 9 s.
- During `--replace`: a kill, an interrupt, a second run, a limit on file size, and an input that's
  cut short, added to, rewritten or renamed over.
- An input among the earlier shards, by name, by link and as /dev/stdin. Pipes, one DIR inside
  another, names that aren't UTF-8, few open files, and earlier shards with a pipe, a socket and
  folders 3,000 deep.

Not tried: a real power loss, a full disk, NFS, mount points, or a user other than root.
