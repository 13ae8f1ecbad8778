// Moves one cohort's readings between frames and series, by shuffles or else one at a time.

import ./band { Band, bands_of, readings_per_window }
import ./cohort { Cohort, Member }
import ./frame { header_size }
import ./series { Series }
import ./shuffles { Batch, Columns, batch_size }
import ./singly
import ./slot { Span }

// With no more readings than this for each sensor, copying them is faster than transposing them.
const most_copied_singly = 8

// There are more series than the processor's own prefetcher can follow.
const members_ahead = 32

const cache_line_size = 64

pub type Shuttle {
  pub readonly cohort: Cohort,
  pub readonly bands: List<Band>,
  groups: List<Group>,
  window_bits: Int,  // A ride has 2 to this power of windows.
  stride: Int,       // How far apart they are.
} where 0 <= window_bits <= 20

// Neighboring members of one width.
data Group { first: Size, end: Size }

pub fn Shuttle.new(take cohort: Cohort) -> Shuttle {
  windows = cohort.readings_per_ride() / readings_per_window(cohort)
  Shuttle {
    bands: bands_of(cohort),
    groups: groups_of(cohort.members),
    window_bits: windows.trailing_zeros(),
    stride: cohort.payload_size / windows,
    cohort,
  }
}

fn groups_of(members: [Member]) -> List<Group> {
  var end = 0
  members.chunks_by(member => member.width).map(alike => {
    end += alike.size
    Group { first: end - alike.size, end }
  })
}

// Whether the readings in this many rides are best copied one at a time.
pub fn Shuttle.has_few(self, ride_count: Size) -> Bool {
  @stride <= @cohort.lead.period and ride_count << @window_bits <= most_copied_singly
}

// Fills the batch with the windows from `first` on, but not beyond `end`.
inline fn Shuttle.locate(
  self,
  edit batch: Batch,
  first: Int,
  end: Int,
  start_of_ride: fn(Int) -> Int,
) {
  batch.count = min(end - first, batch_size)
  for i in 0..batch.count { batch.starts[i] = u64(@start_of(first + i, start_of_ride)) }
}

inline fn Shuttle.start_of(self, window: Int, start_of_ride: fn(Int) -> Int) -> Int {
  start_of_ride(window >> @window_bits) + (window & ((1 << @window_bits) - 1)) * @stride
}

// Restarts the members' series with the readings in a few rides. `rides` has where each frame
// starts in the received bytes.
pub fn Shuttle.refill(self, rides: [Size], received: [u8], span: Span, edit series: [Series]) {
  require @has_few(rides.size)

  var batch = Batch {}
  @locate(edit batch, 0, rides.size << @window_bits, ride => rides[ride])
  for group in @groups {
    singly.refill(@cohort.members[group.first..group.end], batch, received, span, edit series)
  }
}

// Adds the readings of these neighboring bands to `lists`, which has a list for each of their
// members.
pub fn Shuttle.pull(self, bands: [Band], rides: [Size], received: [u8], edit lists: [List<u8>]) {
  window_count = rides.size << @window_bits
  var batch = Batch {}, columns = Columns()
  for first in 0..window_count by batch_size {
    @locate(edit batch, first, window_count, ride => rides[ride])
    for each in bands {
      edit own = lists[each.first - bands[0].first..each.end - bands[0].first]
      if each.masks is some(masks) {
        columns.pull(masks, batch, received)
        for k in 0..own.size { own[k].extend(columns.column(masks, k, batch)) }
      } else {
        singly.pull(@cohort.members[each.first], batch, received, edit own[0])
      }
    }
  }
}

// Some evenly spaced rides among frames that are being woven. `earlier` is how many of each
// member's readings come before them.
pub data Rides { start: Size, stride: Int, count: Size, earlier: Size }

// Copies the members' readings to the frames, where their slots have to be 0.
pub fn Shuttle.push(self, rides: Rides, readings: [List<u8>], edit frames: [u8]) {
  window_count = rides.count << @window_bits
  var batch = Batch {}
  for first in 0..window_count by batch_size {
    @locate(edit batch, first, window_count, ride => rides.start + ride * rides.stride)
    earlier = rides.earlier + first * readings_per_window(@cohort)
    if @has_few(rides.count) {
      for group in @groups {
        singly.push(@cohort.members[group.first..group.end], batch, earlier, readings, edit frames)
      }
    } else {
      @push_bands(batch, earlier, readings, edit frames)
    }
  }
}

fn Shuttle.push_bands(self, batch: Batch, earlier: Size, readings: [List<u8>], edit frames: [u8]) {
  var columns = Columns()
  for each in @bands {
    members = @cohort.members[each.first..each.end]
    masks = each.masks else {
      singly.push(members, batch, earlier, readings, edit frames)
      continue
    }

    for i, member in members {
      at = earlier * member.width
      edit column = columns.column(masks, i, batch)
      column.copy_from(readings[member.sensor][at..][..column.size])
      later = @cohort.members.get(each.first + i + members_ahead) else continue
      prefetch(readings[later.sensor], at, at + column.size)
    }

    columns.push(masks, batch, edit frames)
  }
}

inline fn prefetch(bytes: [u8], first: Int, end: Int) {
  for at in first..end by cache_line_size { bytes.prefetch(at) }
  bytes.prefetch(end - 1)
}
