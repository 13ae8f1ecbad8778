// Copies readings one at a time. That beats shuffling when each sensor has only a few, as on a live
// link, and it's the only way when a reading is larger than a window, or a frame is smaller.
//
// Each function takes members of one width, and a batch with one reading of each in a window.

import ./cohort { Member }
import ./frame { header_size }
import ./gather { gather }
import ./series { Series }
import ./shuffles { Batch }
import ./slot { Span }

// Copies readings to the frames, starting after each member's `earlier` ones.
pub fn push(
  members: [Member],
  batch: Batch,
  earlier: Size,
  readings: [List<u8>],
  edit frames: [u8],
) {
  with_width(members[0].width, width => {
    for n in 0..batch.count {
      edit row = frames[row_at(batch, n)..]
      from = (earlier + n) * width
      for Member { sensor, at, .. } in members {
        row[at..at + width].copy_from(readings[sensor][from..from + width])
      }
    }
  })
}

// Adds one member's readings to its list.
pub fn pull(member: Member, batch: Batch, received: [u8], edit bytes: List<u8>) {
  with_width(member.width, width => {
    gather(received, batch.starts[..batch.count], header_size + member.at, width, edit bytes)
  })
}

// Restarts each member's series with just these readings, in a single visit.
pub fn refill(members: [Member], batch: Batch, received: [u8], span: Span, edit series: [Series]) {
  with_width(members[0].width, width => with_count(batch.count, count => {
    for member in members {
      series[member.sensor].fill_from(
        span,
        received,
        batch.starts[..count],
        header_size + member.at,
        width,
      )
    }
  }))
}

// Returns where a reading would start if its member's `at` were 0.
inline fn row_at(batch: Batch, window: Int) -> Size { Int(batch.starts[window]) + header_size }

// Gives `work` a copy for each common width, in which moving a reading needs no call or loop.
inline fn with_width(width: u32, work: fn(Size)) {
  match width {
    1 => work(1)
    2 => work(2)
    3 => work(3)
    4 => work(4)
    else => work(width)
  }
}

// The same for the number of readings that a slow sensor has in a small piece.
inline fn with_count(count: Size, work: fn(Size)) {
  match count {
    0 => work(0)
    1 => work(1)
    else => work(count)
  }
}
