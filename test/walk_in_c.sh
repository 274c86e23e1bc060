#!/bin/sh
# Maps an image at its base and walks it with C's own structs, so that a C compiler judges the
# layouts and the pointers.
set -eu
. "$(dirname "$0")/helpers.sh"

if ! command -v cc > /dev/null || [ "$(getconf LONG_BIT)" != 64 ]; then
  echo "needs a 64-bit C compiler" > "$SKIP_FILE"
  exit 0
fi

cat > facts <<'END'
struct Link { next: *Link, back: **Link }
union Payload { code: i16, text: *[3]u8, wide: [3]u32 }
struct Task { state: u8, link: Link, flags: [3]u16, payload: Payload, priority: i32, last: i8 }
let queue: *Link
let first: Task
let second: Task

queue == &first.link
queue.back == &queue
queue.next == &second.link
queue.next.back == &first.link.next
queue.next.next.next == queue
first.payload.text[2] == 0x41
second.payload.code < -300
first.flags[2] > 0xff00
first.priority + 10 < second.priority < 0
first.state != second.state
second.last == -128
END

expect_exit 0 "$PROGRAM" facts -o image --base 0x20000000
address_of() { awk -v name="$1" '$4 == name { print $2 }' out; }

cat > walk.c <<END
#include <assert.h>
#include <fcntl.h>
#include <stdint.h>
#include <sys/mman.h>
#include <unistd.h>

struct Link { struct Link *next, **back; };
union Payload { int16_t code; uint8_t *text; uint32_t wide[3]; };
struct Task {
  uint8_t state; struct Link link; uint16_t flags[3]; union Payload payload;
  int32_t priority; int8_t last;
};

int main(void) {
  int file = open("image", O_RDONLY);
  size_t size = lseek(file, 0, SEEK_END);
  void *base = (void *)0x20000000;
  assert(mmap(base, size, PROT_READ, MAP_PRIVATE, file, 0) == base);
  assert(size == sizeof(void *) + 2 * sizeof(struct Task) + sizeof(struct Link) + 3);

  struct Link **queue = (void *)$(address_of queue);
  struct Task *first = (void *)$(address_of first), *second = (void *)$(address_of second);
  assert(*queue == &first->link && (*queue)->back == queue);
  assert((*queue)->next == &second->link && second->link.back == &first->link.next);
  assert(second->link.next->next == *queue);
  assert(first->payload.text[2] == 0x41 && second->payload.code < -300);
  assert(first->flags[2] > 0xff00);
  assert(first->priority + 10 < second->priority && second->priority < 0);
  assert(first->state != second->state && second->last == -128);
}
END

cc walk.c -o walk
./walk
