# Reviews

## 2027-01-09, at 2bc4e5f
I found two bugs, both in what easy input costs. I found no wrong image, map or conflict.

### Bugs, worst first

**1. A sorted table whose neighbors differ takes memory by the square of its length.** This is a
free list in which no two blocks touch:

    const N = 10000
    struct Block { start: u32, end: u32 }
    let free: [N]Block
    for i in 0..N - 1: free[i].start < free[i].end
    for i in 1..N - 1: free[i - 1].end <= free[i].start
    for i in 1..N - 1: free[i - 1].end != free[i].start

It should be built at once, in little memory. The image is 80 KB, and no field is short of values.
With one `<` in place of the last two lines, the program writes the same bytes in 25 MB and under
0.1 s. README.md says that input that's only large is built, and that 2,000,000 fields take 2 GB.

| N | As above | With `<` |
|-|-|-|
| 2,500 | 0.4 GB | 17 MB |
| 5,000 | 1.7 GB | 17 MB |
| 10,000 | 6.9 GB, 6 s | 25 MB |
| 50,000 | no answer: I stopped it at 15 GB, after 20 s | 131 MB, 0.1 s |

A plain `[N]u32` does the same, with `a[i - 1] <= a[i]` and `a[i - 1] != a[i]` (14 GB for 20,000),
or with `a[i - 1] < a[i]` and `a[i] != a[i - 1] + 1` (stopped at 12 GB for 20,000). So does a
conflict: adding `free[N - 1].end == 19998` to the first input takes 6.9 GB too.

**2. Ruling out a run of values for one field takes minutes, if they come in rising order.**

    let x: u32
    for i in 0..299999: x != i

It should give `x` = 300000 in well under a second, as it does in 0.1 s when the same facts are
stated in the other order, by `x != 299999 - i`. It gave that answer after 145 s, and no limit cut
it short. 100,000 values took 16 s. At that rate, the 2,000,000 that the limits allow would take
nearly two hours. README.md warns of minutes only for tens of thousands of fields with few values.

### For the owner to decide
README.md or NOTES.md already names each of these. I tried them, and they could hurt a user.
- **Piped input can be lost.** `cat r.facts | fixture - -o r.facts` replaces the facts with the
  image, and exits with 0.
- **The map can spoil an image.** `fixture r.facts -o /dev/stdout > r.bin 2>&1` leaves 215 bytes
  where the image has 8, and exits with 0.
- **An easy table can make a hard group undecided.** A Latin square of 30 by 30 and a sorted
  `t: [100000]u32` are built together in 1 s. Add `g[0][0] <= t[0]`, which rules out no square, and
  the run exits with 4. README.md allows this, but rule 9 in NOTES.md says that size alone never
  does it. By itself, a square of 40 is built, and one of 45 is undecided.
- **A junk pointer can be a good one.** With `--pointer-size 2 --fill 0x10`, a link that no fact
  mentions reads as 0x1010. In an array of 16-byte nodes, that's the second node, so a walker that
  wrongly follows the link can still pass. The map shows just `0x1010`.
- **A fill costs memory.** A 4 GB array took 4 GB with a fill, and almost none without, even with no
  `-o`. I didn't run the machine out of memory, so I haven't seen the exit code change.
- **Large input holds back a small conflict.** `a[i] == i` for 2,000,000 fields is built in 4 s.
  With `a[1234567] == 0` added, showing the two facts that conflict takes 46 s.

### What I tried that held
- 6,000 drawn sets of comparisons at the ends of the integer types, against trying every value.
- 4,000 drawn sets of facts about pointers, unions and embedded records, with each pointer size and
  byte order. A separate walker checked the facts and the fill. The facts of each conflict were run
  again, together and without each one.
- Sudokus, queens, colored rings and grids, heaps, 1,998 ids that all differ, 257 `u8` ids, long
  lists and cycles, each limit passed, the last address, and a saved image of just over 4 GB.
- Good and bad values for `--fill`, keywords as names, signs and precedence, a byte order mark,
  mixed line ends, text that isn't UTF-8, empty input, and the same file twice.
- Saving through links, over an input, to a pipe, a folder and standard output, and printing the
  map to a full or closed output.

## 2027-01-09, a second look, at b56516d
The code is as it was above, so those bugs are still open. I found two more, both in time taken, and
neither needs a `!=`. I found no wrong image or conflict.

### Bugs, worst first

**1. A table of blocks in order takes minutes, or under a second if two lines change places.**

    const N = 100000
    struct Block { start: u32, end: u32 }
    let b: [N]Block
    for i in 1..N - 1: b[i - 1].end <= b[i].start
    for i in 0..N - 1: b[i].end == b[i].start + 16

It should be built in about a second. With the last two lines swapped, the program writes the same
bytes in 0.6 s. As above it took 9 minutes, and no limit cut it short. README.md says that 2,000,000
fields take about 5 seconds, and warns of minutes only where fields have just a few values each.

| N | As above | Swapped |
|-|-|-|
| 10,000 | 5.5 s | 0.06 s |
| 50,000 | 140 s | 0.3 s |
| 100,000 | 544 s | 0.6 s |

A user can't tell which way to write it. With N = 20,000, each of these takes about 24 s, where the
swapped input takes 0.14 s:
- The swapped input, with its equation turned round: `b[i].start + 16 == b[i].end`.
- Sizes that vary, `b[i].start < b[i].end <= b[i].start + 16`, with the lines in either order.
- Blocks that go down, `b[i].end <= b[i - 1].start`, with the lines in either order.

A plain array can do it too. 100,000 `u32` times with `t[i - 1] < t[i]` and `t[i] <= t[i - 2] + 100`
took 111 s.

**2. Leaving out the facts that a conflict doesn't need runs far past its limit.** Take the input of
bug 1 with N = 49000, and add:

    let p: *Block
    p == &b[0]
    p == null

There are 98,001 facts, so README.md says that this work stops after about 3 seconds' worth. The run
took 38 s, and then showed all 98,001 facts, with "some of these facts may not be needed". Only the
last two conflict, and they compare no numbers. With the `for` lines swapped, it shows just those
two in 1.9 s.

### For the owner to decide
- **Ten ids that are a value short are undecided if their range starts at a field.** With
  `first: u32`, ten `u32` ids that all differ, and `first <= id[i] < first + 9` for each, the run
  exits with 4. With `100` in place of `first`, it shows the conflict in 0.01 s. `--no-limit` takes
  26 s, and I stopped it after 250 s for eleven ids. The answer isn't wrong, but README.md says that
  up to 17 ids that are a value short are shown as a conflict, and doesn't say that the range has
  to be fixed.

### What I tried that held
- 900 drawn tables of 20,000 records, with comparisons between neighbors and no `!=`, for time. The
  17 that ran past 8 s led to bug 1. I didn't look into each one.
- 2,500 drawn tables of ids that all differ, with more rules. None panicked. Nine were undecided,
  and each of those is short of values.
- Permutations of up to 256 with pinned, paired, heap or zigzag rules, and up to 1,990 ids likewise.
  The slowest, 1,990 that just fill their range or are sorted, took 23 s.
- 100,000 each of names, constants, record types, fields in one record, `for` lines and sides in one
  chain. Intrusive lists, trees and mass merges of that size, and cycles of a million that collapse.
- 30,000 damaged inputs, for a panic or stray output, and 5,000 drawn expressions against Python.
- Appending the image to a standard stream, process substitution, a closed standard input, a file
  name of 255 bytes or not in UTF-8, options given twice, and eight runs saving to one file.
  `-o /dev/fd/3` works if that file is empty. Otherwise it's refused, and the file is left alone.
