# Reviews

## 2027-01-08, at ec37a7c

Two bugs, both of which refuse a good command line. Neither loses data.

### Bugs
Both start from `mkdir data work; printf 'b\t1\na\t2\nd\t3\nc\t4\n' > data/in.tsv`.

**1. A FILE that's reached through a link in DIR can't be cut.** A student who links the course's
dataset into a working folder, and cuts it there, meets this.

    cd work; ln -s ../data/in.tsv in.tsv
    even-shards in.tsv . -n 2

- Right: exit 0, with two shards in ./shards. The input is a readable regular file, outside
  DIR/shards, and no rule refuses it. `even-shards in.tsv out` and `even-shards ../data/in.tsv .`
  both cut that same file.
- Seen: exit 1 and no shards. It prints `Limits: denied a read of "in.tsv", since a symbolic link
  leads it out of its folder`, with advice to edit package.stet, and then
  `even-shards: "in.tsv": access is denied`.
- The same happens with an absolute link, with a linked folder (`ln -s ../data dd`, and FILE
  `dd/in.tsv`), and from outside, as `even-shards work/in.tsv work`.

**2. A DIR that ends in `/.` is refused.**

    even-shards data/in.tsv work/. -n 2

- Right: exit 0, with two shards in work/shards. `work/.` is the folder `work`, and `work`, `work/`,
  `work/./` and `.` are all taken. A script's `"$base/$sub"` has this form when `sub` is `.`.
- Seen: exit 1 and no shards, with or without `--replace`. The message names no path:
  `even-shards: "(an invalid path, such as one with a name that's empty, . or .., or contains a
  slash)": the path or the operation is invalid`. A missing DIR is made first, and left empty.

### For the owner to decide
- **An input that's rewritten with its size and time unchanged can be cut as a mix, with exit 0.**
  Another program had a file of ten million lines mapped, and changed each one's second field from
  `old` to `new` during the run. The shards had 9,721,173 old lines and 278,827 new. An ordinary
  write that puts the time back does the same. README.md ruled this out, and now names the gap. Is
  checking the size and time enough?
- **One file that can't be removed blocks DIR.** With an immutable file in DIR/shards, `--replace`
  swaps and exits with 1, as README.md says. Every later run then fails with just
  `"out/.unfinished-shards": access is denied`, which names neither the file nor what to do.
- **`--replace > out/shards/report.txt` loses the report, with exit 0.** The shell makes that file
  among the earlier shards, so it goes with them. The ticket allows it.
- **"Give or take one record" can leave a shard empty.** NOTES.md's example does give 0 and 10,000
  bytes, where dividing the key would give 5,000 each. The report shows the 2.000x.
- **Some common data is put in an order that its user may not expect, with no warning.** Under `n`,
  `1e-5` comes after `0.5`, `2e3` before `30`, and `+7` is 0. With `-t ,` a quoted comma parts
  fields, and a header is a record. All of this is documented.

### Tried, and found right
- About 69,000 generated runs against a separate model, 1,200 of them on inputs of up to 12 MB. It
  checked the order, the tolerance, when a key is divided, and the report's sizes. They had any
  bytes, odd numbers, keys of around 1,024 and 2,048 bytes, lines of 140 KB, sorted and reversed
  inputs, up to three fields, no tolerance, one sample and tiny buffers.
- The two simpler methods' rows against exact fractions, on 3,000 numeric inputs.
- Large inputs: 100 million empty lines, one line of 300 MB, 100,000 shards, 50 key fields and long
  shared prefixes. None took over 9 s.
- During `--replace`: a kill, an interrupt, a second run, a limit on file size, and an input that's
  cut short, added to, rewritten or renamed over.
- An input among the earlier shards, by name, by link and as /dev/stdin. Pipes, one DIR inside
  another, names that aren't UTF-8, few open files, and earlier shards with a pipe, a socket and
  folders 3,000 deep.

Not tried: a real power loss, a full disk, NFS, mount points, or a user other than root.

## 2027-01-08, a second review, at 88cfedf

Two more bugs. The first loses records with exit 0. The code hasn't changed since the review above,
so its two are still open.

### Bugs
**1. If DIR is removed and used again during a run, that run can succeed with empty or wrong
shards.** A student who leaves one run in the background, removes the folder by hand and tries
another setting meets this. The first run here takes about 4 s, and `timeout` stands for Ctrl-C.

    seq 30000000 > in.txt
    even-shards in.txt out -n 4 -k 1n > report.txt &
    A=$!; sleep 1; rm -r out
    timeout -s INT 0.5 even-shards in.txt out -n 4 -k 1n
    wait $A; echo $?; wc -c out/shards/*

- Right: the first run exits with 1 and leaves no out/shards, as it does when `out` is removed and
  no second run starts. Exit 0 with all of its own records would do too. By rules 1 and 6 in
  NOTES.md, no record is lost, and a killed run never leaves shards that look finished.
- Seen, in six tries of six: exit 0, no message, and a report of 30,000,000 records and 258,888,897
  bytes. out/shards has four files of 0 bytes. `mv out old` in place of `rm -r out` does the same.
- The second run needn't be interrupted. Left to run, it fails with `no such file or folder`, and
  the first still exits with 0. What's in out/shards then depends on the timing:
  - With `-n 8` for the second, the first reported four shards, and there were eight empty ones.
  - With `-k 1nr` for the second, the first reported ascending shards, and they were descending.
  - With `ulimit -n 1024`, `-n 1000` for both and `-k 1nr` for the second, they had 28,951,646
    lines, only 20,447,803 of them distinct, where the input has 30,000,000 distinct ones.

**2. Under `r`, the row "equal key ranges" is wrong if a key that ends in 0 is exactly on a step.**
The shards are right.

    printf '%s\n' 10 20 20 20 20 20 20 30 30 30 > tens.txt
    even-shards tens.txt out -n 2 -k 1r

- Right: `40.00%` and `1.400x`. The one step from 30 down to 10 is at 20, and NOTES.md says that a
  record exactly on a step goes to the later shard. That makes shards of 3 and 7 records. `-k 1nr`
  prints those numbers, and so does `-k 1r` if the keys are 1, 2 and 3.
- Seen: `80.00%` and `1.800x`, as for shards of 9 and 1. That breaks rule 7.
- It's so for a key that ends in the lowest of the sample's digits, whichever byte that is, and with
  further `-k` too. Of about 2,800 small generated runs under `r`, 103 had a wrong row, all of this
  kind.

### For the owner to decide
- **`--replace` makes private shards readable again.** After `chmod 700 out/shards`, and with an
  input of mode 600, the new folder has 755 and its files 644, under a umask of 022. Should the new
  folder keep the earlier one's mode?
- **`chmod -R a-w out/shards` is enough to block DIR,** as the immutable file did in the review
  above. `--replace` swaps the write-protected shards out and exits with 1, and the next run fails
  with `"out/.unfinished-shards": access is denied`.

### Tried, and found right
- 3,744 runs of the built program in which strace made a file call fail, as for a full disk, a
  quota or a bad disk, once or from then on. DIR/shards was always as before or whole and new, and
  exit 0 always came with the right shards and report.
- 5,700 small runs against exact fractions, with keys compared as bytes: the rows of one-shot
  sampling, of round 1 and, apart from bug 2, of equal key ranges.
- About 130 command lines, with odd delimiters, seeds, sizes and paths, links as DIR, and closed
  standard streams. Unreadable and read-only folders above FILE and DIR, and several umasks.
- A file of 4.8 GB (19 s), one line of 4.6 GB (34 s), and a million shards (97 s and 8.5 GB, which
  fits README.md's 10 KB for each). Seven awkward shapes of up to 210 MB at no tolerance, such as
  keys that are all prefixes of each other and lines of 10,000 fields, each took under 10 s. Only
  the 4.8 GB file's shards were compared with their input.
- A run that's suspended for 70 s, a sync that takes 70 s, and a run under valgrind, which has
  neither AVX-512 nor openat2.

Not tried: a real power loss or full disk, NFS, mount points, or another user. File modes were tried
as root without the capabilities that override them.
