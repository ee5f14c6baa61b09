// Decides which bytes to ask the server for next.

import ./spans { Span, SpanSet }

pub type RequestSize = Size where it >= 1

// What the student's connection is like.
pub data Link {
  // What one more request costs, in bytes that could have been downloaded meanwhile. That's the
  // round trip times the speed, plus the headers. The default suits 500 ms at 1 Mbit/s.
  request_cost: Size = 64 << 10,

  // The most that one request asks for, and so the most that a dropped connection can waste.
  max_request: RequestSize = 1 << 20,
}

fn Link.requests_for(self, size: Size) -> Int { size.ceil_div(@max_request) }

// Returns the next request for the bytes in wanted, or none if they're all present. It starts at
// the first gap, and takes in later gaps for as long as that's cheaper than asking again.
pub fn next_request(present: SpanSet, notes: SpanSet, wanted: Span, link: Link) -> Span? {
  proved require every at: Int {
    if notes.has(at) { present.has(at) }
  }

  claim (result is none) == every at in wanted.start..wanted.end { present.has(at) }
  claim if result is some(request) {
    wanted.start <= request.start < request.end <= wanted.end
      and request.end - request.start <= link.max_request
  }

  // It skips nothing that's missing, and both of its ends are missing.
  claim if result is some(request) {
    (every at in wanted.start..request.start { present.has(at) })
      and not present.has(request.start)
      and not present.has(request.end - 1)
  }

  // Nothing that the student has replaced is downloaded.
  claim if result is some(request) {
    every at in request.start..request.end { not notes.has(at) }
  }

  // Each stretch that's downloaded again costs less than the request that it saves.
  claim if result is some(request) {
    every from in request.start..request.end {
      every to in from + 1..=request.end {
        if (every at in from..to { present.has(at) }) { to - from < link.request_cost }
      }
    }
  }

  // It never leaves out a gap that would fit, if that's cheaper than asking again.
  claim if result is some(request) {
    every from in request.end..request.end + link.request_cost {
      every to in from + 1..=min(wanted.end, request.start + link.max_request) {
        not ((every at in request.end..from { present.has(at) and not notes.has(at) })
          and (every at in from..to { not present.has(at) })
          and (to == wanted.end or present.has(to)))
      }
    }
  }

  start = present.run_end(wanted.start, wanted.end)
  if start == wanted.end { return none }

  limit = notes.gap_end(start, min(wanted.end, start + link.max_request))
  var end = present.gap_end(start, limit)
  while end < limit {
    decreases limit - end

    next_start = present.run_end(end, limit)
    if next_start == limit or next_start - end >= link.request_cost { break }

    // If only a part of the next gap fits, the rest has to take fewer requests than the whole.
    next_end = present.gap_end(next_start, wanted.end)
    joined_end = min(next_end, limit)
    if link.requests_for(next_end - joined_end) == link.requests_for(next_end - next_start) {
      break
    }

    end = joined_end
  }

  Span { start, end }
}
