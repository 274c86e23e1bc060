#!/bin/sh
# Draws records that hold integers, pointers, arrays and each other, and has a C compiler judge each
# size and offset in their map.
set -eu
. "$(dirname "$0")/helpers.sh"

if ! command -v cc > /dev/null || [ "$(getconf LONG_BIT)" != 64 ]; then
  echo "needs a 64-bit C compiler" > "$SKIP_FILE"
  exit 0
fi

# It has its own generator, since each awk's rand() gives other numbers.
awk 'function below(n) { seed = seed * 16807 % 2147483647; return seed % n }
BEGIN {
  seed = 1
  print "#include <stddef.h>\n#include <stdint.h>" > "check.c"
  for (r = 0; r < 300; r++) {
    kind = below(3) ? "struct" : "union"
    count = 1 + below(5)
    fields = c_fields = ""
    for (f = 0; f < count; f++) {
      bits = 8 * 2 ^ below(4)
      if (r % 5 && below(3) == 0) { type = c_type = "R" (r - 1 - below(r % 5)) }
      else if (below(2)) { type = "u" bits; c_type = "uint" bits "_t" }
      else { type = "i" bits; c_type = "int" bits "_t" }
      if (below(8) == 0) { type = "*" type; c_type = c_type "*" }
      length_text = below(3) ? "" : "[" (1 + below(5)) "]"
      fields = fields " f" f ": " length_text type ","
      c_fields = c_fields " " c_type " f" f length_text ";"
    }

    print kind " R" r " {" fields " }\nlet r" r ": R" r
    print "typedef " kind " {" c_fields " } R" r "; extern R" r " r" r ";" > "check.c"
    for (f = kind == "union" ? count - 1 : 0; f < count; f++) print "&r" r ".f" f " != null"
  }
}' > facts

expect_exit 0 "$PROGRAM" facts
awk 'NR > 3 {
  if (split($4, path, ".") == 1) {
    start = $1
    type = $5
    offset_check = $2 " % _Alignof(" type ") == 0"
  } else {
    offset_check = "offsetof(" type ", " path[2] ") == " ($1 - start)
  }

  print "_Static_assert(sizeof " $4 " == " $3 " && " offset_check ", \"" $4 "\");"
}' out >> check.c

expected_rows=$(grep -c -e '^let' -e '^&' facts)
expect_equal "the number of the map's rows" "$(grep -c _Static_assert check.c)" "$expected_rows"
cc -fsyntax-only check.c
