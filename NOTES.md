# Notes

## Open questions about the spec
None.

## Rules that must always hold
1. Every fact that I stated is true of the bytes that I get, for every value of its `for` variables.
2. Every object is aligned, and the image wastes no bytes between objects.
3. Two objects share bytes only if my facts make them one, or place one inside the other.
4. If my facts need two members of one union, I get a conflict and no image. Any path that names a
   member needs it, even under `&`, and even if the two members' bytes could have agreed.
5. I'm told of a conflict only if there is one, and the facts shown can't hold together. Leaving out
   the others keeps to its limit. Each fact shown is needed, unless the message says that some may
   not be.
6. A run that ends in a conflict, a mistake or "undecided" leaves my files as they were.
7. The map tells the truth about the image: where each object is, and what each field holds.
8. The same input and options always give the same answer.
9. A run that knows there's a conflict never says "undecided". Nor is input undecided just for being
   large, but a hard group that's joined to a large one may be, though it's built by itself.
10. Input that uses constants, expressions, `for` ranges or repeats, within their limits, gives the
    same bytes, map and exit code as its facts written out in order.
11. Every byte that no fact mentions holds the fill. The fill never changes the image's size, where
    an object is, the numbers in my facts, a conflict or the exit code, except that it may make
    memory run out, which exits with 102.
12. Ordered tables and runs of ruled-out values take time and memory roughly in step with their
    length, whatever the order of my lines or of a comparison's sides. But a table whose `!=` facts
    make a puzzle may be slow or undecided.
13. A file or pipe that receives my image gets no map mixed into it.

## Other rules
### Objects and pointers
- `a == b` on two records is refused. Equal pointers merge their targets, as `&a == &b` does.
- An object lies inside another only as a whole field or element of just its type. So a `[2]u8`
  can't be part of a `[4]u8`, and facts that would need that are a conflict.
- A path that follows a pointer needs its target to exist, even under `&` or `!=`.
- A pointer that a fact mentions is null unless a fact needs an object there. So `p == q` alone
  makes both null. If two that have to differ would both be null, the left one gets a new object, or
  the right one if the left has to be null. That isn't always the fewest objects possible.
- Objects are placed strictest alignment first, and otherwise in the order of their first mention,
  with the named ones first.

### Numbers
- A number starts at the value in its range that's nearest to zero, and moves only to satisfy
  comparisons with other fields, or a `!=`. But time comes first, so a long table may get other
  valid numbers than a short one would, and then so may the rest of that input. That only arises
  from several hundred rows up, where a `!=` in each row moves the other rows, and not if the fields
  are unsigned and each `!=` can only go one way, as in a free list. Other numbers may also be
  chosen among 1,000 or more `!=` facts that rule out runs of values, if the search meets a dead
  end.
- A field plus a number, as in `x + 1`, never wraps. `010` is ten.
- The limit of 64 bits is on every number and on each operation's result, so
  `0xffff_ffff_ffff_ffff + 1 - 1` is a mistake. The terms after a field are added up from the left,
  without the field, and have that limit too.

### The map and the fill
- A field's range in the map includes both ends, and takes no account of `!=`.
- Comparing a pointer doesn't mention its target, so after just `p == &x` or `p != null`, what `p`
  points to holds the fill. But `x >= 0` mentions `x`, though it rules out no value.
- If the map has a row for a number or a pointer that no fact mentions, it shows what the fill reads
  as. Unless the fill is 0, a pointer is then a bare address, such as `0x2e2e`, even if an object
  happens to be there.
- A socket, or a device that isn't a terminal, counts as a file when the map is kept out of the
  image. So the map goes to standard error even if the image and standard output share only
  /dev/null.

### Names, `for` ranges and repeats
- `for`, `in` and `const` can name a constant or a variable, as well as an object. Types and fields
  have names of their own, which never clash with those.
- An index is a step, so `grid[0]{2}` is `grid[0][0]`, and `(.kids[0]){3}` stands for six steps.
  Following a pointer on the way isn't counted.
- What's under an empty `for` range or repeated `{0}` times needs only good syntax and declared
  names. Its fields aren't looked up, and its arithmetic isn't done.
- Every variable's values count toward the limit, so `for i in 1..10, j in 1..10` takes 110.

### Mistakes and conflicts
- Of several mistakes, the one on the first line is shown. Within a fact, bad syntax or an
  undeclared name comes first. But `for` ranges are counted before any is written out, so "too many"
  can come ahead of a mistake in an earlier `for` line, and so can a file that can't be read.
- Any mistake that's found while variables have values ends with those values, even if all others
  would cause it too.
- A record has at least one field, and an array at least one element.
- The base is a multiple of 8, and isn't 0. An image that would pass the last address is a mistake
  in the input, and so is a type or an image of more than 2^48 bytes.
- An image may not be saved over one of the inputs, even one that's redirected to standard input.
  A file that's piped in, as by `cat`, can't be recognized.
- After one group's search has given up, the other groups are still searched for a conflict. Each
  search that gives up leaves an eighth of its limit to the next.
- If there are several conflicts, one is shown. A chained comparison counts as one fact.
