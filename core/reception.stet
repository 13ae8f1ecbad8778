// Puts intact frames in the order of their counters, and decides which of them to believe.

import ./frame { Arrival }
import ./slot { PayloadSize, Position, Span }

pub type Reception {
  pub readonly frames: Span,
  pub readonly arrivals: List<Arrival>,  // One for each counter that's believed, in order.
  pub readonly runs: List<Run>,          // The same counters, as runs of consecutive ones.
  pub readonly outages: List<Span>,      // The runs of counters that aren't believed, in order.
  pub readonly repeated_frames: Size,
  pub readonly stray_frames: Size,
  pub readonly conflicts: List<Int>,
}
  claim are_in_order(@arrivals, @frames)
  claim are_runs_of(@runs, @arrivals, @arrivals.size)
  claim are_outages_of(@outages, @arrivals, @frames.first, @frames.end)

// The arrivals from `first` up to `end`.
pub data Run { first: Size, end: Size } where first < end

pub spec fn has_counter(arrivals: [Arrival], counter: Int) -> Bool {
  any one in arrivals { one.counter == counter }
}

// Whether a counter came with two different payloads.
pub spec fn is_disputed(found: [Arrival], received: [u8], payload_size: Int, counter: Int) -> Bool {
  any a in found {
    a.counter == counter and any b in found {
      b.counter == counter
        and payload_of(a, received, payload_size) != payload_of(b, received, payload_size)
    }
  }
}

pub spec fn payload_of(arrival: Arrival, received: [u8], payload_size: Int) -> [u8] {
  end = arrival.payload_at + payload_size
  if arrival.payload_at <= end <= received.size { received[arrival.payload_at..end] } else { [] }
}

pub spec fn are_in_order(arrivals: [Arrival], frames: Span) -> Bool {
  (every one in arrivals { frames.has(one.counter) }) and every i in 0..arrivals.size {
    every j in 0..i { arrivals[j].counter < arrivals[i].counter }
  }
}

// Whether the runs go through the first `count` arrivals, and each has consecutive counters.
pub spec fn are_runs_of(runs: [Run], arrivals: [Arrival], count: Int) -> Bool {
  (runs.last()?.end else 0) == count and count <= arrivals.size and every k, run in runs {
    run.first == (runs.get(k - 1)?.end else 0)
      and run.end <= count
      and every i in run.first..run.end {
        arrivals[i].counter == arrivals[run.first].counter + i - run.first
      }
  }
}

// Whether the outages are in order, and have just the counters from `first` up to `end` that are
// missing.
pub spec fn are_outages_of(outages: [Span], arrivals: [Arrival], first: Int, end: Int) -> Bool {
  (every k, outage in outages {
    first <= outage.first
      and outage.end <= end
      and every j in 0..k { outages[j].end <= outage.first }
  })
    and every counter in first..end {
      has_counter(arrivals, counter) != any outage in outages { outage.has(counter) }
    }
}

// Returns the shortest span that has every counter.
pub fn span_of(arrivals: [Arrival]) -> Span {
  claim every one in arrivals { result.has(one.counter) }
  claim if arrivals.is_empty() {
    result.end == 0
  } else {
    has_counter(arrivals, result.first) and has_counter(arrivals, result.end - 1)
  }

  first = arrivals.min_by(arrival => arrival.counter) else return Span { first: 0, end: 0 }
  last = arrivals.max_by(arrival => arrival.counter) else never
  Span { first: first.counter, end: last.counter + 1 }
}

pub fn Reception.of(
  take found: List<Arrival>,
  frames: Span,
  received: [u8],
  payload_size: PayloadSize,
) -> Reception {
  proved require every one in found { one.payload_at + payload_size <= received.size }
  claim never panics
  claim result.frames == frames and result.arrivals.size <= found.size
  claim result.is_verdict_on(found, received, payload_size)

  if not found.is_sorted_by(arrival => arrival.counter) {
    found.sort_by_int(arrival => arrival.counter)
  }

  Reception.of_sorted(found, frames, received, payload_size)
}

// Whether each frame that was found for the span is believed, unless its counter is disputed.
pub spec fn Reception.is_verdict_on(
  self,
  found: [Arrival],
  received: [u8],
  payload_size: Int,
) -> Bool {
  (every one in @arrivals { found.has(one) and not @conflicts.has(one.counter) })
    and (every one in found {
      if @frames.has(one.counter) {
        has_counter(@arrivals, one.counter) or @conflicts.has(one.counter)
      }
    })
    and every counter: Int {
      @conflicts.has(counter)
        == (@frames.has(counter) and is_disputed(found, received, payload_size, counter))
    }
}

fn Reception.of_sorted(
  found: [Arrival],
  frames: Span,
  received: [u8],
  payload_size: PayloadSize,
) -> Reception {
  proved require every one in found { one.payload_at + payload_size <= received.size }
  proved require every i in 0..found.size {
    every j in 0..i { found[j].counter <= found[i].counter }
  }

  claim never panics
  claim result.frames == frames and result.arrivals.size <= found.size
  claim result.is_verdict_on(found, received, payload_size)

  var arrivals = List<Arrival>(), conflicts = List<Int>(), next = 0
  var repeated_frames: Size = 0, stray_frames: Size = 0
  while found.get(next) is some(arrival) {
    invariant 0 <= next <= found.size and arrivals.size + repeated_frames + stray_frames <= next
    invariant every one in arrivals {
      found[..next].has(one) and not is_disputed(found, received, payload_size, one.counter)
    }

    invariant every counter in conflicts {
      frames.has(counter) and is_disputed(found, received, payload_size, counter)
    }

    // No frame is dropped without a reason.
    invariant every i in 0..next {
      if frames.has(found[i].counter) {
        has_counter(arrivals, found[i].counter) or conflicts.has(found[i].counter)
      }
    }

    (copies, all_agree) = copies_at(found, next, received, payload_size)
    next += copies
    if not (frames.first <= arrival.counter < frames.end) {
      stray_frames += copies
    } else if all_agree {
      repeated_frames += copies - 1
      arrivals.push(arrival)
    } else {
      // The sender used a counter twice. Picking either frame could put readings at the wrong time.
      conflicts.push(arrival.counter)
    }
  }

  (runs, outages) = (runs_of(arrivals), outages_of(arrivals, frames))
  Reception { frames, arrivals, runs, outages, repeated_frames, stray_frames, conflicts }
}

// Returns how many frames have the counter that first appears at this index, and whether they
// agree.
inline fn copies_at(
  found: [Arrival],
  first: Size,
  received: [u8],
  payload_size: PayloadSize,
) -> (Size, Bool) {
  proved require every one in found { one.payload_at + payload_size <= received.size }
  proved require every i in 0..found.size {
    every j in 0..i { found[j].counter <= found[i].counter }
  }

  proved require first < found.size, first == 0 or found[first - 1].counter < found[first].counter
  claim never panics
  claim 1 <= result.0 <= found.size - first
  claim every i in 0..found.size {
    (found[i].counter == found[first].counter) == (first <= i < first + result.0)
  }

  claim result.1 != is_disputed(found, received, payload_size, found[first].counter)

  arrival = found[first]
  payload = received[arrival.payload_at..][..payload_size]
  var copies = 1, all_agree = true
  while found.get(first + copies) is some(other) and other.counter == arrival.counter {
    all_agree = all_agree and received[other.payload_at..][..payload_size] == payload
    copies += 1
  }

  (copies, all_agree)
}

fn runs_of(arrivals: [Arrival]) -> List<Run> {
  claim never panics
  claim are_runs_of(result, arrivals, arrivals.size)

  var runs = List<Run>(), first: Size = 0
  for i, arrival in arrivals {
    if arrivals.get(i + 1) is some(next) and next.counter == arrival.counter + 1 { continue }
    runs.push(Run { first, end: i + 1 })
    first = i + 1
  }

  runs
}

fn outages_of(arrivals: [Arrival], frames: Span) -> List<Span> {
  proved require are_in_order(arrivals, frames)
  claim never panics
  claim are_outages_of(result, arrivals, frames.first, frames.end)

  var outages = List<Span>(), first: Position = frames.first
  for i, arrival in arrivals {
    invariant first == if i == 0 { frames.first } else { arrivals[i - 1].counter + 1 }

    if first < arrival.counter { outages.push(Span { first, end: arrival.counter }) }
    first = arrival.counter + 1
  }

  if first < frames.end { outages.push(Span { first, end: frames.end }) }
  outages
}
