# fixture

Builds a small linked memory image from layouts and facts about field paths, for testing code that
walks raw records. It makes objects as paths need them, merges those declared equal and narrows each
field's range. Then it writes the image and prints a map, or shows which facts conflict.

    stet build -o tmp/fixture

With this in `ring.facts`:

    struct Node { count: u32, next: *Node }
    let head: *Node

    head.next.next.count > 5
    head.next.next.next == head

it writes an image that can be mapped at its base address and walked as it is:

    $ tmp/fixture ring.facts -o ring.bin
    56 bytes at 0x10000, 8-byte pointers, little-endian

    offset  address  size  name      type   value
         0  0x10000     8  head      *Node  &#1
         8  0x10008    16  #1        Node
        16  0x10010     8  #1.next   *Node  &#2
        24  0x10018    16  #2        Node
        32  0x10020     8  #2.next   *Node  &#3
        40  0x10028    16  #3        Node
        40  0x10028     4  #3.count  u32    6 in 6..4294967295
        48  0x10030     8  #3.next   *Node  &#1

Several files are read in order, and `-` is standard input:

    $ printf 'head.count < 3\nhead.next == head\n' | tmp/fixture ring.facts -
    fixture: conflict: no numbers that fit the fields' types can meet these facts
      ring.facts:4: head.next.next.count > 5
      -:1: head.count < 3
      -:2: head.next == head

`--base ADDRESS`, `--pointer-size 2|4|8` and `--endian little|big` describe the machine. Without
`-o`, only the map is printed. It exits with 1 for a conflict, 2 for a mistake in the input or the
options, and 3 if it can't write.

## The input
Each statement has its own line, and `#` starts a comment. A name is declared before it's used,
except that a pointer can name a record that comes later, or never.

| Write | For |
|-|-|
| `struct S { a: u8, b: *S }`, `union U { … }` | A record. Commas or line breaks separate its fields |
| `u8` to `u64`, `i8` to `i64`, `*T`, `[4]T` | Integers, pointers and arrays |
| `let s: S` | An object with a name, where paths start |
| `s.b.a`, `s->b->a`, `s.items[2]`, `*s.counter` | A path. `.`, `->` and `[]` follow pointers by themselves |
| `s.a > 5`, `1 <= s.a <= 0x10`, `s.a != s.b.a + 1` | Numbers, compared by `==`, `!=`, `<`, `<=`, `>` or `>=` |
| `s.b == null`, `s.b != s.b.b` | Pointers of one type, compared by `==` or `!=` |
| `s.b == &s`, `&s == &t` | Making two objects one |
| `queue.next == &task.link`, `&n == &row[1]` | Placing one object inside another |

Records are laid out as in C, with each integer and pointer aligned to its own size. There are no
bit fields, packed records, floats or casts. A byte that no fact mentions is zero.

A list of 100,000 nodes with 500,000 facts builds in about 2 seconds. Isolating a conflict solves
parts of the input again and again: 1.5 seconds among 50,000 facts, and 5 for a conflict that needs
4,000. Many `!=` facts between fields with very few values can encode graph coloring, and a hard
case of that takes exponential time.

## How sure it is
**Proved**
- The function that places a struct's fields and an image's objects gives each an aligned offset,
  with no overlap and no more padding than alignment needs. That it's given the right sizes, and
  that its offsets are used rightly, is only tested.
- A stored number or pointer reads back the same, and changes no other bytes. That the bytes are in
  the right order is only tested.
- The image's file is written only after a build has succeeded.

**Checked on every run.** Before anything is written, each fact is evaluated against the finished
bytes. Each object that a fact reaches has to be aligned and inside the image, and no union may be
entered by two members. It's proved that no build skips this check. The check itself is only tested,
and shares the parser and the layouts with the builder.

**Only tested**
- Facts that can hold are never called a conflict, and objects overlap only where the facts force
  it. The tests draw facts from made-up memories, and compare the choice of numbers with trying
  every value.
- A conflict shows no fact that it doesn't need.
- There's no padding between objects.
- The parser, the map and the layouts, which a C program also checks by walking an image.
