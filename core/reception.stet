// Puts intact frames in the order of their counters, and decides which of them to believe.

import ./frame { Arrival }
import ./slot { PayloadSize, Span }

pub data Reception {
  arrivals: List<Arrival> = [],  // One for each counter that's believed, in order.
  runs: List<Span> = [],         // The same counters, as runs of consecutive ones.
  outages: List<Span> = [],      // The runs of counters that aren't believed, in order.
  repeated_frames: Size = 0,
  stray_frames: Size = 0,
  conflicts: List<Int> = [],
}

// Returns the shortest span that has every counter.
pub fn span_of(arrivals: [Arrival]) -> Span {
  first = arrivals.min_by(arrival => arrival.counter) else return Span { first: 0, end: 0 }
  last = arrivals.max_by(arrival => arrival.counter) else never
  Span { first: first.counter, end: last.counter + 1 }
}

pub fn Reception.of(
  take arrivals: List<Arrival>,
  frames: Span,
  received: [u8],
  payload_size: PayloadSize,
) -> Reception {
  var reception = Reception {}, next = 0
  if not arrivals.is_sorted_by(arrival => arrival.counter) {
    arrivals.sort_by_int(arrival => arrival.counter)
  }

  while arrivals.get(next) is some(arrival) {
    payload = received[arrival.payload_at..][..payload_size]
    var copies = 1, all_agree = true
    while arrivals.get(next + copies) is some(other) and other.counter == arrival.counter {
      all_agree = all_agree and received[other.payload_at..][..payload_size] == payload
      copies += 1
    }

    next += copies
    if not (frames.first <= arrival.counter < frames.end) {
      reception.stray_frames += copies
    } else if all_agree {
      reception.repeated_frames += copies - 1
      reception.lose_until(arrival.counter, frames)
      reception.believe(arrival)
    } else {
      // The sender used a counter twice. Picking either frame could put readings at the wrong time.
      reception.conflicts.push(arrival.counter)
    }
  }

  reception.lose_until(frames.end, frames)
  reception
}

fn Reception.believe(edit self, arrival: Arrival) {
  @arrivals.push(arrival)
  end = arrival.counter + 1
  if edit @runs.last() is some(run) and run.end == arrival.counter {
    run = Span { ..run, end }
  } else {
    @runs.push(Span { first: arrival.counter, end })
  }
}

// Marks the counters since the last one that was believed as an outage.
fn Reception.lose_until(edit self, end: Int, frames: Span) {
  first = if @arrivals.last() is some(last) { last.counter + 1 } else { frames.first }
  if first < end { @outages.push(Span { first, end }) }
}
