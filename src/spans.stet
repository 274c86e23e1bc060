// Checks how the bytes of an image are shared out among its objects.

// An object's bytes. Only objects in the same cluster may share any.
pub data Span { start: Size, end: Size, cluster: Size } where start < end

pub type Fault =
  | overlap      // two spans share bytes, but aren't in one cluster with one inside the other
  | unused_byte  // a byte is in no span

pub spec fn may_coexist(one: Span, other: Span) -> Bool {
  one.end <= other.start
    or other.end <= one.start
    or (one.cluster == other.cluster and (encloses(one, other) or encloses(other, one)))
}

spec fn encloses(outer: Span, inner: Span) -> Bool {
  outer.start <= inner.start and inner.end <= outer.end
}

pub spec fn is_covered(spans: [Span], byte: Int) -> Bool {
  any span in spans { span.start <= byte < span.end }
}

pub fn first_fault(spans: [Span], byte_count: Size) -> Fault? {
  claim if result is none {
    every one in spans {
      every other in spans { may_coexist(one, other) }
    }
  }

  claim if result is none {
    every byte in 0..byte_count { is_covered(spans, byte) }
  }

  sorted = spans.sorted_by(span => (span.start, -span.end))
  var open = List<Span>(), covered = 0  // Each open span is inside those before it.
  for done, span in sorted {
    invariant every j in 0..open.size {
      every i in 0..=j {
        encloses(open[i], open[j]) and open[i].cluster == open[j].cluster
      }
    }

    invariant every outer in open { done > 0 and outer.start <= sorted[done - 1].start }
    invariant every earlier in sorted[..done] {
      open.has(earlier) or earlier.end <= sorted[done - 1].start
    }

    invariant every one in sorted[..done] {
      every other in sorted[..done] { may_coexist(one, other) }
    }

    invariant every byte in 0..covered { is_covered(spans, byte) }

    close_before(edit open, span.start)
    if open.last() is some(outer) {
      if span.cluster != outer.cluster or span.end > outer.end { return :overlap }
    } else {
      if span.start > covered { return :unused_byte }
      covered = span.end
    }

    open.push(span)
  }

  if covered < byte_count { :unused_byte } else { none }
}

fn close_before(edit open: List<Span>, offset: Size) {
  claim open.is_prefix_of(old open)
  claim every i in open.size..(old open).size { (old open)[i].end <= offset }
  claim if open.last() is some(last) { last.end > offset }

  while open.last() is some(last) and last.end <= offset { _ = open.pop() }
}
