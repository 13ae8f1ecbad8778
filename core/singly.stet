// Copies readings one at a time. That beats shuffling when each sensor has only a few, as on a live
// link, and it's the only way when a reading is larger than a window, or a frame is smaller.
//
// Each function takes members of one width, and a batch with one reading of each in a window.

import ./cohort { Member, are_distinct, can_hold, changes_only, keeps_timelines }
import ./frame { header_size }
import ./gather { gather, source_of }
import ./series { Series }
import ./shuffles { Batch, grows_toward }
import ./slot { Span }

// Whether the frames should end up with this member's readings in the batch's windows.
pub spec fn is_wanted(
  member: Member,
  batch: Batch,
  earlier: Int,
  readings: [List<u8>],
  ideal: [u8],
) -> Bool {
  opaque
  member.sensor < readings.size and every n in 0..batch.count {
    is_copy(
      ideal,
      batch.starts[n] + header_size + member.at,
      readings[member.sensor],
      (earlier + n) * member.width,
      member.width,
    )
  }
}

pub spec fn is_copy(target: [u8], start: Int, source: [u8], from: Int, size: Int) -> Bool {
  every at in start..start + size { target.get(at) == source.get(from + at - start) }
}

pub spec fn is_written(member: Member, window: Int, frames: [u8], ideal: [u8]) -> Bool {
  start = window + header_size + member.at
  every at in start..start + member.width { frames.get(at) == ideal.get(at) }
}

// Copies readings to the frames, starting after each member's `earlier` ones.
pub fn push(
  members: [Member],
  batch: Batch,
  earlier: Size,
  readings: [List<u8>],
  ideal: ProofOnly<List<u8>>,
  edit frames: [u8],
) {
  proved require frames.size == ideal.size
  proved require every member in members {
    member.width == members[0].width and is_wanted(member, batch, earlier, readings, ideal)
  }

  claim grows_toward(ideal, frames, old frames)
  claim every member in members {
    every n in 0..batch.count { is_written(member, batch.starts[n], frames, ideal) }
  }

  with_width(members[0].width, width => {
    for n in 0..batch.count {
      (row, from) = (row_at(batch, n), (earlier + n) * width)
      for k, Member { sensor, at, .. } in members {
        invariant every member in members {
          every done in 0..n { is_written(member, batch.starts[done], frames, ideal) }
        }

        invariant every done in 0..k { is_written(members[done], batch.starts[n], frames, ideal) }

        prove is_copy(ideal, row + at, readings[sensor], from, width)

        frames[row..][at..at + width].copy_from(readings[sensor][from..from + width])
      }
    }
  })
}

pub spec fn is_inside(member: Member, batch: Batch, size: Int) -> Bool {
  member.width > 0 and every n in 0..batch.count {
    batch.starts[n] + header_size + member.at + member.width <= size
  }
}

// Whether the bytes are the member's readings in the batch.
pub spec fn is_copied(bytes: [u8], member: Member, batch: Batch, received: [u8]) -> Bool {
  opaque
  bytes.size == batch.count * member.width and every at, byte in bytes {
    byte == received.get(
      source_of(batch.starts[..batch.count], header_size + member.at, member.width, at)
    )
  }
}

// Adds one member's readings to its list.
pub fn pull(member: Member, batch: Batch, received: [u8], edit bytes: List<u8>) {
  proved require is_inside(member, batch, received.size)
  claim never panics
  claim (old bytes).is_prefix_of(bytes)
    and is_copied(bytes[old bytes.size..], member, batch, received)

  with_width(member.width, width => {
    gather(received, batch.starts[..batch.count], header_size + member.at, width, edit bytes)
  })
}

// Restarts each member's series with just these readings, in a single visit.
pub fn refill(members: [Member], batch: Batch, received: [u8], span: Span, edit series: [Series]) {
  proved require members.size > 0,
    are_distinct(members),
    can_hold(members, series, span, batch.count)
  proved require every member in members {
    member.width == members[0].width and is_inside(member, batch, received.size)
  }

  claim never panics
  claim changes_only(members, series, old series) and keeps_timelines(series, old series)
  claim every member in members {
    series[member.sensor].span == span
      and is_copied(series[member.sensor].bytes, member, batch, received)
  }

  with_width(members[0].width, width => with_count(batch.count, count => {
    for k, member in members {
      invariant every done in 0..k {
        own = series[members[done].sensor]
        own.span == span and is_copied(own.bytes, members[done], batch, received)
      }

      series[member.sensor].fill_from(
        span,
        received,
        batch.starts[..count],
        header_size + member.at,
        width,
      )
    }
  }))
}

// Returns where a reading would start if its member's `at` were 0.
inline fn row_at(batch: Batch, window: Int) -> Size { Int(batch.starts[window]) + header_size }

// Gives `work` a copy for each common width, in which moving a reading needs no call or loop.
inline fn with_width(width: u32, work: fn(Size)) {
  match width {
    1 => work(1)
    2 => work(2)
    3 => work(3)
    4 => work(4)
    else => work(width)
  }
}

// The same for the number of readings that a slow sensor has in a small piece.
inline fn with_count(count: Size, work: fn(Size)) {
  match count {
    0 => work(0)
    1 => work(1)
    else => work(count)
  }
}
