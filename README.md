# fixture

`fixture` makes test data for code that walks raw records, so that you don't have to place every
object and pointer by hand. You give it record layouts, and facts such as "the third node has a
count above five, and points back to the first". It writes a small memory image in which all the
facts hold and prints a map of it, or else it shows which facts conflict.

It makes objects as paths need them, merges those that you declare equal, and narrows each field's
range. Every image is checked against your facts before it's written, by a check that's proved.
[How sure it is](#how-sure-it-is) says what else is proved, and what is only tested.

## Running it
Build the program in the project's top folder, and write some facts:

    stet build -o tmp/fixture
    cat > ring.facts <<'END'
    struct Node { count: u32, next: *Node }
    let head: *Node

    head.next.next.count > 5
    head.next.next.next == head
    END

This command then writes `ring.bin`, an image that can be mapped at its base address and walked as
it is. In the map, `#1` to `#3` are the objects that it made.

    $ tmp/fixture ring.facts -o ring.bin
    56 bytes at 0x10000, 8-byte pointers, little-endian

    offset  address  size  name      type   value
         0  0x10000     8  head      *Node  &#1
         8  0x10008    16  #1        Node
        16  0x10010     8  #1.next   *Node  &#2
        24  0x10018    16  #2        Node
        32  0x10020     8  #2.next   *Node  &#3
        40  0x10028    16  #3        Node
        40  0x10028     4  #3.count  u32    6 in 6..4294967295
        48  0x10030     8  #3.next   *Node  &#1

Several files are read in order, and `-` is standard input:

    $ printf 'head.count < 3\nhead.next == head\n' | tmp/fixture ring.facts -
    fixture: conflict: no numbers that fit the fields' types can meet these facts
      ring.facts:4: head.next.next.count > 5
      -:1: head.count < 3
      -:2: head.next == head

`--base ADDRESS`, `--pointer-size 2|4|8` and `--endian little|big` describe the machine. The base
is 0x10000 by default, or 0x1000 with 2-byte pointers. Without `-o`, only the map is printed. If
the image goes to the same file or pipe as standard output, as with `-o /dev/stdout`, the map goes
to standard error. If that leads there too, as after `2>&1`, the image is written alone, no map is
printed, and the run still exits with 0. A terminal shows both, and a run that fails prints its
message as usual.

`--fill BYTE` puts junk in every byte that no fact mentions, so that wrong code can't pass by
finding a zero there. That's padding, the rest of a union, and each number or pointer that no fact
compares or follows, even if one takes its address. BYTE is from 0 to 255, written as for `--base`,
and is 0 by default. The objects stay where they are, and the numbers and null pointers in your
facts stay as they are. If the fill isn't 0, the map's first line ends with it:

    $ printf 'let a: [4]u8\na[1] == 65\n' | tmp/fixture - -o a.bin --fill 0x2e | head -n 1
    4 bytes at 0x10000, 8-byte pointers, little-endian, filled with 0x2e
    $ cat a.bin
    .A..

It exits with 1 for a conflict, 2 for a mistake in the input or the options, 3 if it can't write,
4 if it's undecided, and 102 if memory runs out. The whole image is built in memory. Untouched zeros
take up none, but any other fill does, so an image of 4 GB then needs 4 GB.

## The input
Each statement has its own line, which ends with LF, CR LF or CR, and `#` starts a comment. A name
is declared before it's used, except that a pointer can name a record that comes later, or never.

| Write | For |
|-|-|
| `struct S { a: u8, b: *S }`, `union U { … }` | A record. Commas or line breaks separate its fields |
| `u8` to `u64`, `i8` to `i64`, `*T`, `[4]T` | Integers, pointers and arrays |
| `let s: S` | An object with a name, where paths start |
| `s.b.a`, `s->b->a`, `s.items[2]`, `*s.counter` | A path. `.`, `->` and `[]` follow pointers by themselves |
| `s.a > 5`, `1 <= s.a <= 0x10`, `s.a != s.b.a + 1` | Numbers, compared by `==`, `!=`, `<`, `<=`, `>` or `>=` |
| `s.b == null`, `s.b != s.b.b` | Pointers of one type, compared by `==` or `!=` |
| `s.b == &s`, `&s == &t` | Making two objects one |
| `queue.next == &task.link`, `&n == &row[1]` | Placing one object inside another |

Records are laid out as in C, with each integer and pointer aligned to its own size. There are no
bit fields, packed records, floats or casts. A byte that no fact mentions holds the fill.

## Lists and tables
Constants, `for` lines and repeats state many facts at once. This is a sorted, doubly linked list:

    const N = 100
    struct Node { key: u32, next: *Node, prev: *Node }
    let head: *Node
    for i in 0..N - 1: head.next{i}.key == 10 * i + 5
    for i in 1..N - 1: head.next{i}.prev == head.next{i - 1}
    head.next{N} == null

This ring is linked through an array:

    const SLOTS = 8
    struct Slot { next: *Slot }
    let ring: [SLOTS]Slot
    for i in 0..SLOTS - 1: ring[i].next == &ring[(i + 1) % SLOTS]

These ids all differ:

    let id: [16]u8
    for i in 0..15, j in i + 1..15: id[i] != id[j]

| Write | For |
|-|-|
| `const N = 2 * 50` | A name for a number, in all later lines and files. It isn't in the map |
| `-(N - i) * 3 / 2 % 4` | An expression, wherever a number can stand |
| `a.key - 2 * i - 3` | A field, which can only come first in its side, and terms to add or subtract |
| `for i in 0..3, j in i..3: FACT` | The fact for each value, in rising order, with the last variable changing fastest |
| `head.next{3}`, `head->next{i}`, `root(.kids[0]){3}` | Steps that are repeated. `{0}` is no step, and repeats don't nest |

A `for` range includes both ends, and states nothing if its end is below its start. A variable lasts
only for its line. Constants, variables and objects can't share a name.

Arithmetic is exact. `/` rounds down and `%` matches it, so `-1 / 2` is -1 and `-1 % 4` is 3. A
divisor has to be above zero, and each result has to fit in 64 bits, apart from its sign.

Each fact that a `for` line states counts by itself. A conflict or a mistake shows its values:

      ids.facts:2: for i in 0..15, j in i + 1..15: id[i] != id[j] (i = 1, j = 3)

## The limits
There are three limits, and `--no-limit` lifts them all. They count work and don't time it, so the
answer is the same on any machine.

**`for` ranges and repeats are limited.** In one run, variables may take 2,000,000 values in all,
and repeats may stand for 10,000,000 steps in all. More is a mistake, which says "too many". Within
the limits they cost what their facts would if written out.

**The search for numbers can give up.** Many `!=` facts between fields with very few values can
encode graph coloring, and a hard case of that takes exponential time. At the limit, the run exits
with 4, prints no map and changes no file:

    fixture: undecided: no image and no conflict was found within the limit (--no-limit searches on)

Fields that are compared with each other, directly or through others, form a group, and each group
has that limit to itself. Two kinds of search take turns on a group, and the limit doesn't run while
either is getting on with no dead end. A large group also gets more, so input that's only large is
built. But these may be undecided:
- A hard group costs more to search if it's joined to a large one, and may be undecided there though
  it's built by itself.
- A table may be slow or undecided if its `!=` facts make a puzzle, where moving one row up has to
  be taken back because of the rows around it.
- Ids that all differ and are a value short are harder if their range starts at a field, as in
  `first <= id[i] < first + 9`. Ten of those are undecided, though up to 17 are shown as a conflict
  if their range is fixed.

**Isolating a conflict can be cut short.** To leave out the facts that a conflict doesn't need, the
program solves parts of the input again and again. That work has a limit, which grows with the
number of facts once there are over 100,000 or so. If it's cut short, or can't tell whether a fact
is needed, the conflict is shown with the facts that remain, which still can't hold together. The
run exits with 1, and its last line is:

    fixture: some of these facts may not be needed (--no-limit finds out)

## How long it takes
An ordered table takes time and memory roughly in step with its length, in whatever order you write
its lines and their sides, unless its `!=` facts make a puzzle. So does a run of values that `!=`
rules out. These times were measured, and are only a guide.

| The work | About how long |
|-|-|
| A few dozen ids that just fill their range, even with some values reserved | Under a second |
| The list above with N = 1500, or the ring with 100,000 slots | Under a second |
| 100,000 blocks in order, or a free list of 50,000 that don't touch | A second or less |
| A run of 300,000 values that are ruled out | A second or less |
| A list of 100,000 nodes with 500,000 facts | 2 seconds |
| 2,000,000 fields | 5 seconds, and 2 GB |
| A list of 10,000,000 nodes | 25 seconds, and 10 GB |
| One group with tens of thousands of fields that have just a few values each | Up to minutes |
| A search that gives up | 2 or 3 seconds |
| Isolating a small conflict among 50,000 facts | A second |
| Isolating a conflict as far as the limit allows, among 15,001 facts | 4 seconds |
| Isolating a conflict as far as the limit allows, among 150,001 facts | 7 seconds |
| Isolating a conflict as far as the limit allows, among 2,000,000 facts | A minute |

## How sure it is
`stet prove --thorough` proves the claims, and `stet test --thorough --scripts` runs the tests.

**Every image is checked, by a check that's proved.** The solver isn't proved. Before anything is
written, its image is checked, and a wrong one stops the run with exit code 101. It's proved that
any image which passes has these properties, which src/meaning.stet spells out:
- Every fact is true of the bytes, with numbers read in the byte order and with the sign that they
  should have.
- Every named object, all that a fact's path passes through, and the target of every pointer that a
  fact compares and that isn't null, is aligned and wholly inside the image.
- No union is entered by two different members, whichever paths lead to it.
- If two of those objects share a byte, one is wholly inside the other, and the facts leave it
  nowhere else to be.
- Every byte belongs to one of those objects, so there's no padding between them.

**These things are proved too.**
- Only an image that passed the check is saved. It has the base and byte order that you asked for,
  and the map is drawn from that same image.
- A run that ends in a conflict, a mistake or "undecided" writes no file, and one with `-o` that
  succeeds has saved its image.
- Every byte holds the fill that you asked for, apart from the numbers and pointers that the solver
  set. That it sets just those that your facts mention is only tested.
- Building an image and isolating a conflict use no clock, no random numbers and no files.
- Each field is aligned and inside its record. A struct's fields are in order and don't overlap, and
  a union's all start at its first byte. That a record has no more padding than in C is only tested.
- A stored number or pointer reads back the same, and changes no other bytes.
- Each `+`, `-`, `*`, `/` and `%` gives the exact answer, with `/` rounding down. It's refused just
  when the divisor isn't above zero or the answer needs more than 64 bits, apart from its sign.
- A step of work that's counted is refused if it would pass the limit on leaving out a conflict's
  facts. That every step is counted, in proportion to its time, is only measured.
- A `for` range or a repeat that's counted is refused just when its count takes the total past the
  limit, and reading without limits counts none. That the count is right, and that `--no-limit`
  chooses that way of reading, is only tested.

**The check and the proofs take some things on trust,** so these are only tested.
- They trust that your options and files were read rightly. That includes the default base, the
  precedence of operators, and writing out `for` ranges and repeats. The check wouldn't notice a
  fact that was skipped or misread.
- They trust the size and alignment of pointers and arrays.
- They don't read the map. The check finds the named objects where the builder put them.
- They trust the last step of saving, which passes the checked bytes to the file.

Nor is it proved that a conflict is real, that a run ever succeeds or ends, or how much time and
memory it takes.

**The rest is only tested.** Unless a line says otherwise, the tests draw layouts, pointer sizes and
facts, and compare the program with plain versions that share none of its code.
- Facts that can hold are built: they're neither called a conflict nor stopped by the check. Facts
  that can't, such as those that need two members of a union, are reported as a conflict.
- The facts that a conflict shows can't hold together, wherever isolating it is cut short. Unless it
  says that some may not be needed, they can hold without any one of them.
- On a few families of input, a limit withholds an answer but never changes it, large easy input is
  built whatever the limit, and hard input gets an answer. With `RUN_SECONDS=10`, the scripts in
  test/ and slow/ check that a real build gives those answers in time.
- The counted work stays within a fixed amount for each fact, plus a fixed start if a table has
  `!=`. That's tried on drawn tables of 1,000 or 5,000 rows and on runs of values, with their lines,
  sides and rows in any order. Larger ones are run on fixed examples.
- The map agrees with the image: each address, size, value and pointer target, and where each named
  object is. A byte that it gives no value holds the fill.
- A fill takes the place of zero in just the bytes that no fact mentions, and changes nothing else
  in the image. That it changes no conflict or exit code is tested over one set of layouts.
- A range in the map allows the value that a made-up memory has. That ranges are exact, and that
  numbers are found whenever there are any, is compared with trying every value in small cases.
- Up to 31 ids that just fill their range are built without a long search. Up to 17 that are a value
  short are shown as a conflict, but only if their range is fixed.
- Constants, expressions, `for` ranges and repeats give the same bytes, map, conflict and exit code
  as their facts written out in order. These tests draw the facts, over one set of layouts.
- No fact is lost to a comment or a line end.
- The parser reads the input as it's described here, and sizes and offsets are exactly C's. With
  8-byte pointers, a C compiler judges 300 drawn records, and a C program walks one image.
- Some things are tried on fixed examples only. Those are the wording of messages, the exit codes,
  the order of objects, which value in a range is chosen, that no input is overwritten, that the map
  stays out of the image wherever the standard streams lead, and that a write which fails leaves the
  old image or the new one.
