// Moves one cohort's readings between frames and series, by shuffles or else one at a time.

import ./band { Band, bands_of, readings_per_window }
import ./cohort { Cohort, Member }
import ./frame { header_size }
import ./shuffles { Batch, Columns, batch_size, cache_line_size }

// With fewer windows than this, copying each reading is faster than transposing them.
const fewest_shuffled = 4

// There are more series than the processor's own prefetcher can follow.
const members_ahead = 32

pub type Shuttle {
  pub readonly cohort: Cohort,
  pub readonly bands: List<Band>,
  window_bits: Int,  // A ride has 2 to this power of windows.
  stride: Int,       // How far apart they are.
} where 0 <= window_bits <= 20

pub fn Shuttle.new(take cohort: Cohort) -> Shuttle {
  windows = cohort.readings_per_ride() / readings_per_window(cohort)
  Shuttle {
    bands: bands_of(cohort),
    window_bits: windows.trailing_zeros(),
    stride: cohort.payload_size / windows,
    cohort,
  }
}

// Fills the batch with the windows from `first` on, but not beyond `end`.
inline fn Shuttle.locate(
  self,
  edit batch: Batch,
  first: Int,
  end: Int,
  start_of_ride: fn(Int) -> Int,
) {
  batch.count = min(end - first, batch_size)
  for i in 0..batch.count { batch.starts[i] = u64(@start_of(first + i, start_of_ride)) }
}

inline fn Shuttle.start_of(self, window: Int, start_of_ride: fn(Int) -> Int) -> Int {
  start_of_ride(window >> @window_bits) + (window & ((1 << @window_bits) - 1)) * @stride
}

// Passes all of these bands' readings to `emit`, in order for each member, with the member's index.
// `rides` has where each frame starts in the received bytes.
pub fn Shuttle.pull(self, bands: [Band], rides: [Size], received: [u8], emit: fn(Int, [u8])) {
  window_count = rides.size << @window_bits
  if window_count < fewest_shuffled {
    for each in bands { @pull_singly(each, rides, received, emit) }
    return
  }

  (lead, last) = (@cohort.members[bands[0].first], @cohort.members[bands[bands.size - 1].end - 1])
  var batch = Batch {}, columns = Columns()
  for first in 0..window_count by batch_size {
    @locate(edit batch, first, window_count, ride => rides[ride])
    for i, each in bands {
      masks = each.masks else continue

      // The next batch is fetched a share at a time, so that waiting overlaps with work.
      share = batch_size.ceil_div(bands.size)
      next = first + batch_size + i * share
      for window in next..min(next + share, min(first + 2 * batch_size, window_count)) {
        payload_at = @start_of(window, ride => rides[ride]) + header_size
        prefetch(received, payload_at + lead.at, payload_at + last.at + last.width)
      }

      columns.pull(masks, batch, received)
      for member in each.first..each.end {
        emit(member, columns.column(masks, member - each.first, batch))
      }
    }
  }

  for each in bands {
    if each.masks is none { @pull_singly(each, rides, received, emit) }
  }
}

inline fn prefetch(bytes: [u8], first: Int, end: Int) {
  for at in first..end by cache_line_size { bytes.prefetch(at) }
  bytes.prefetch(end - 1)
}

inline fn Shuttle.pull_singly(
  self,
  band: Band,
  rides: [Size],
  received: [u8],
  emit: fn(Int, [u8]),
) {
  (period, payload_size) = (@cohort.lead.period, @cohort.payload_size)
  with_width(@cohort.members[band.first].width, width => {
    for member in band.first..band.end {
      for ride in rides {
        for at in Int(@cohort.members[member].at)..payload_size by period {
          emit(member, received[ride + header_size + at..][..width])
        }
      }
    }
  })
}

// Some evenly spaced rides among frames that are being woven. `earlier` is how many of each
// member's readings come before them.
pub data Rides { start: Size, stride: Int, count: Size, earlier: Size }

// Copies the members' readings to the frames, where their slots have to be 0.
pub fn Shuttle.push(self, rides: Rides, readings: [List<u8>], edit frames: [u8]) {
  window_count = rides.count << @window_bits
  if window_count < fewest_shuffled {
    for each in @bands { @push_singly(each, rides, readings, edit frames) }
    return
  }

  var batch = Batch {}, columns = Columns()
  for first in 0..window_count by batch_size {
    @locate(edit batch, first, window_count, ride => rides.start + ride * rides.stride)
    for each in @bands {
      masks = each.masks else continue
      members = @cohort.members[each.first..each.end]
      at = rides.earlier * members[0].width + first * masks.field_size
      for i, member in members {
        edit column = columns.column(masks, i, batch)
        column.copy_from(readings[member.sensor][at..][..column.size])
        later = @cohort.members.get(each.first + i + members_ahead) else continue
        prefetch(readings[later.sensor], at, at + column.size)
      }

      columns.push(masks, batch, edit frames)
    }
  }

  for each in @bands {
    if each.masks is none { @push_singly(each, rides, readings, edit frames) }
  }
}

inline fn Shuttle.push_singly(
  self,
  band: Band,
  rides: Rides,
  readings: [List<u8>],
  edit frames: [u8],
) {
  (period, payload_size) = (@cohort.lead.period, @cohort.payload_size)
  members = @cohort.members[band.first..band.end]
  with_width(members[0].width, width => {
    var from = rides.earlier * width
    for ride in 0..rides.count {
      payload_at = rides.start + ride * rides.stride + header_size
      for row_at in payload_at..payload_at + payload_size by period {
        edit row = frames[row_at..]
        for member in members {
          row[member.at..][..width].copy_from(readings[member.sensor][from..][..width])
        }

        from += width
      }
    }
  })
}

// Gives `work` a copy for each common width, in which moving a reading needs no call or loop.
inline fn with_width(width: Int, work: fn(Int)) {
  match width {
    1 => work(1)
    2 => work(2)
    3 => work(3)
    4 => work(4)
    else => work(width)
  }
}
