// Moves one cohort's readings between frames and series, by shuffles or else one at a time.

import ./arithmetic { powers_divide, quotients_nest }
import ./band {
  Band, Masks, are_bands_of, bands_of, readings_per_window, window_size, window_stride,
}
import ./cohort { Cohort, Member, are_distinct, can_hold, changes_only, keeps_timelines }
import ./frame { checksum_size, header_size }
import ./gather { source_of }
import ./geometry { frame_size_for }
import ./rides { is_pulled, place_in_rides }
import ./series { Series }
import ./shuffles { Batch, Columns, batch_size, grows_toward, has_window, is_draft_of }
import ./singly
import ./slot { Span }

part proofs/shuttle

// With no more readings than this for each sensor, copying them is faster than transposing them.
const most_copied_singly = 8

// There are more series than the processor's own prefetcher can follow.
const members_ahead = 32

const cache_line_size = 64

pub type Shuttle {
  pub readonly cohort: Cohort,
  pub readonly bands: List<Band>,
  groups: List<Group>,
  window_bits: Int,  // A ride has 2 to this power of windows.
  stride: Int,       // How far apart they are.
} where 0 <= window_bits <= 20
  claim are_distinct(@cohort.members)
  claim are_bands_of(@bands, @cohort, 0, @cohort.members.size)
  claim are_groups_of(@groups, @cohort.members, @cohort.members.size)
  claim has_windows(@cohort, @window_bits, @stride)

spec fn has_windows(cohort: Cohort, bits: Int, stride: Int) -> Bool {
  opaque
  0 <= bits <= 20
    and (1 << bits) * readings_per_window(cohort) == cohort.readings_per_ride()
    and (1 << bits) * stride == cohort.payload_size
    and stride == window_stride(cohort)
}

// Neighboring members of one width.
data Group { first: Size, end: Size }

spec fn are_groups_of(groups: [Group], members: [Member], count: Int) -> Bool {
  (groups.last()?.end else 0) == count and count <= members.size and every k, group in groups {
    group.first == (groups.get(k - 1)?.end else 0)
      and group.first < group.end <= count
      and every i in group.first..group.end { members[i].width == members[group.first].width }
  }
}

pub fn Shuttle.new(take cohort: Cohort) -> Shuttle {
  proved require are_distinct(cohort.members)
  claim result.cohort == cohort

  proof windows_divide_rides(cohort)
  windows = cohort.readings_per_ride() / readings_per_window(cohort)
  Shuttle {
    bands: bands_of(cohort),
    groups: groups_of(cohort.members),
    window_bits: windows.trailing_zeros(),
    stride: cohort.payload_size / windows,
    cohort,
  }
}

fn groups_of(members: [Member]) -> List<Group> {
  claim are_groups_of(result, members, members.size)

  var groups = List<Group>(), first: Size = 0
  while first < members.size {
    rest = members[first..]
    end = first + (rest.find_where(member => member.width != rest[0].width) else rest.size)
    groups.push(Group { first, end })
    first = end
  }

  groups
}

// Whether the readings in this many rides are best copied one at a time.
pub fn Shuttle.has_few(self, ride_count: Size) -> Bool {
  @stride <= @cohort.lead.period and ride_count <= most_copied_singly >> @window_bits
}

inline fn Shuttle.start_of(self, window: Int, start_of_ride: fn(Int) -> Int) -> Int {
  start_of_ride(window >> @window_bits) + (window & ((1 << @window_bits) - 1)) * @stride
}

// Whether each ride is a whole frame, and their payloads together are no more than was received.
pub spec fn are_inside(rides: [Size], cohort: Cohort, size: Int) -> Bool {
  rides.size * cohort.payload_size <= size
    and every start in rides { start + frame_size_for(cohort.payload_size) <= size }
}

// Fills the batch with the windows of received rides, from `first` on.
inline fn Shuttle.locate_in(self, rides: [Size], first: Size, edit batch: Batch) {
  proved require first <= rides.size << @window_bits <= 1 << 56
  claim never panics
  claim batch.count == min((rides.size << @window_bits) - first, batch_size)
  claim @is_located(batch, rides, first)
  claim every i in batch.count..batch_size { batch.starts[i] == (old batch).starts[i] }

  batch.count = min((rides.size << @window_bits) - first, batch_size)
  for i in 0..batch.count {
    invariant every done in 0..i { batch.starts[done] == @window_start(rides, first + done) }

    proof window_is_in_its_ride(self, first + i, rides.size)
    batch.starts[i] = u64(@start_of(first + i, ride => rides[ride]))
  }
}

// Restarts the members' series with the readings in a few rides. `rides` has where each frame
// starts in the received bytes.
pub fn Shuttle.refill(self, rides: [Size], received: [u8], span: Span, edit series: [Series]) {
  require @has_few(rides.size)
  spec members = @cohort.members
  spec count = rides.size * @cohort.readings_per_ride()
  proved require are_inside(rides, @cohort, received.size), can_hold(members, series, span, count)
  claim never panics
  claim changes_only(members, series, old series) and keeps_timelines(series, old series)
  claim every member in members {
    series[member.sensor].span == span
      and is_pulled(series[member.sensor].bytes, count, @cohort, member, rides, received)
  }

  proof windows_fill_rides(self, rides.size)
  var batch = Batch {}
  @locate_in(rides, 0, edit batch)
  prove batch.count == count
  prove every member in members { singly.is_inside(member, batch, received.size) } by {
    readings_are_inside(self, member, batch, rides, 0, received.size)
  }

  for k, group in @groups {
    invariant every done in 0..(@groups.get(k - 1)?.end else 0) {
      own = series[members[done].sensor]
      own.span == span and singly.is_copied(own.bytes, members[done], batch, received)
    }

    singly.refill(@cohort.members[group.first..group.end], batch, received, span, edit series)
  }

  prove every member in members {
    is_pulled(series[member.sensor].bytes, count, @cohort, member, rides, received)
  } by {
    copies_are_pulled(self, member, batch, rides, 0, received, [], series[member.sensor].bytes)
  }
}

// Whether each list has the first `count` readings of a member, starting with member `first`.
pub spec fn are_pulled(
  lists: [List<u8>],
  count: Int,
  cohort: Cohort,
  first: Int,
  rides: [Size],
  received: [u8],
) -> Bool {
  0 <= first <= cohort.members.size - lists.size and every k, bytes in lists {
    is_pulled(bytes, count, cohort, cohort.members[first + k], rides, received)
  }
}

// Puts the readings of these neighboring bands in `lists`, which has an empty list for each of
// their members.
pub fn Shuttle.pull(self, bands: [Band], rides: [Size], received: [u8], edit lists: [List<u8>]) {
  proved require bands.size > 0,
    are_bands_of(bands, @cohort, bands[0].first, bands[0].first + lists.size)
  proved require are_inside(rides, @cohort, received.size), every bytes in lists { bytes.size == 0 }
  claim never panics
  claim are_pulled(
    lists,
    rides.size * @cohort.readings_per_ride(),
    @cohort,
    bands[0].first,
    rides,
    received,
  )

  proof windows_fill_rides(self, rides.size)
  spec per_window = readings_per_window(@cohort)
  (window_count, base) = (rides.size << @window_bits, bands[0].first)
  var batch = Batch {}, columns = Columns(), first: Size = 0
  while first < window_count {
    invariant first <= window_count
      and are_pulled(lists, first * per_window, @cohort, base, rides, received)
    invariant rides.size == 0 or @has_room(batch, received.size)

    @locate_in(rides, first, edit batch)
    proof windows_are_inside(self, batch, rides, first, received.size)
    spec (before, after) = (first * per_window, (first + batch.count) * per_window)
    for k, each in bands {
      invariant every i, bytes in lists {
        is_done = base + i < (bands.get(k - 1)?.end else base)
        is_pulled(
          bytes,
          if is_done { after } else { before },
          @cohort,
          @cohort.members[base + i],
          rides,
          received,
        )
      }

      edit own = lists[each.first - base..each.end - base]
      @pull_band(each, batch, proof_only(rides), first, received, edit columns, edit own)
    }

    first += batch.count
  }
}

// The batch has the windows of `rides` from `first` on.
inline fn Shuttle.pull_band(
  self,
  band: Band,
  batch: Batch,
  rides: ProofOnly<List<Size>>,
  first: Size,
  received: [u8],
  edit columns: Columns,
  edit lists: [List<u8>],
) {
  spec before = first * readings_per_window(@cohort)
  spec after = (first + batch.count) * readings_per_window(@cohort)
  proved require band.suits(@cohort), lists.size == band.end - band.first
  proved require are_inside(rides, @cohort, received.size),
    @is_located(batch, rides, first),
    @has_room(batch, received.size)
  proved require are_pulled(lists, before, @cohort, band.first, rides, received)
  claim never panics
  claim are_pulled(lists, after, @cohort, band.first, rides, received)

  masks = band.masks else {
    member = @cohort.members[band.first]
    singly.pull(member, batch, received, edit lists[0])
    proof copies_are_pulled(self, member, batch, rides, first, received, (old lists)[0], lists[0])
    return
  }

  columns.pull(masks, batch, received)
  for k in 0..lists.size {
    proof column_is_pulled(
      self,
      @cohort.members[band.first + k],
      batch,
      rides,
      first,
      received,
      lists[k],
      masks,
      columns,
      k,
    )
    lists[k].extend(columns.column(masks, k, batch))
  }
}

// Some evenly spaced rides among frames that are being woven. `earlier` is how many of each
// member's readings come before them.
pub data Rides { start: Size, stride: Int, count: Size, earlier: Size }

pub spec fn Rides.starts(self) -> List<Int> {
  opaque

  claim result.size == @count and every k, start in result { start == @start + k * @stride }

  range_list(0, @count).map(k => @start + k * @stride)
}

// Whether the frames should end up with each member's readings in its slot of these rides.
pub spec fn Rides.should_carry(
  self,
  member: Member,
  cohort: Cohort,
  readings: [List<u8>],
  ideal: [u8],
) -> Bool {
  opaque
  member.sensor < readings.size
    and every byte in 0..@count * cohort.readings_per_ride() * member.width {
      ideal.get(place_in_rides(cohort, member, @starts(), byte))
        == readings[member.sensor].get(@earlier * member.width + byte)
    }
}

// Whether a member's readings from `first` up to `end` are in the frames.
pub spec fn Rides.carry(
  self,
  member: Member,
  cohort: Cohort,
  first: Int,
  end: Int,
  frames: [u8],
  ideal: [u8],
) -> Bool {
  every byte in first * member.width..end * member.width {
    at = place_in_rides(cohort, member, @starts(), byte)
    frames.get(at) == ideal.get(at)
  }
}

// Copies the members' readings to the frames. `ideal` is how the frames should end up.
pub fn Shuttle.push(
  self,
  rides: Rides,
  readings: [List<u8>],
  ideal: ProofOnly<List<u8>>,
  edit frames: [u8],
) {
  proved require is_draft_of(frames, ideal)
  proved require every member in @cohort.members {
    rides.should_carry(member, @cohort, readings, ideal)
  }

  claim grows_toward(ideal, frames, old frames)
  claim every member in @cohort.members {
    rides.carry(member, @cohort, 0, rides.count * @cohort.readings_per_ride(), frames, ideal)
  }

  proof windows_fill_rides(self, rides.count)
  window_count = rides.count << @window_bits
  var batch = Batch {}, first: Size = 0
  while first < window_count {
    invariant first <= window_count and grows_toward(ideal, frames, old frames)
    invariant every member in @cohort.members {
      @has_pushed(member, rides, 0, first, frames, ideal)
    }

    @locate_evenly(rides, first, edit batch)
    if @has_few(rides.count) {
      @push_groups(batch, rides, first, readings, ideal, edit frames)
    } else {
      @push_bands(batch, rides, first, readings, ideal, edit frames)
    }

    first += batch.count
  }
}

// Fills the batch with the windows of evenly spaced rides, from `first` on.
inline fn Shuttle.locate_evenly(self, rides: Rides, first: Size, edit batch: Batch) {
  claim batch.count == min((rides.count << @window_bits) - first, batch_size)
  claim @is_located(batch, rides.starts(), first)

  batch.count = min((rides.count << @window_bits) - first, batch_size)
  for i in 0..batch.count {
    invariant every done in 0..i {
      batch.starts[done] == @window_start(rides.starts(), first + done)
    }

    proof window_is_in_its_ride(self, first + i, rides.count)
    batch.starts[i] = u64(@start_of(first + i, ride => rides.start + ride * rides.stride))
  }
}

inline fn Shuttle.push_groups(
  self,
  batch: Batch,
  rides: Rides,
  first: Size,
  readings: [List<u8>],
  ideal: ProofOnly<List<u8>>,
  edit frames: [u8],
) {
  proved require @can_push(batch, rides, first, readings, ideal),
    is_draft_of(frames, ideal),
    readings_per_window(@cohort) == 1
  claim grows_toward(ideal, frames, old frames)
  claim every member in @cohort.members {
    @has_pushed(member, rides, first, first + batch.count, frames, ideal)
  }

  earlier = rides.earlier + first
  prove every member in @cohort.members {
    singly.is_wanted(member, batch, earlier, readings, ideal)
  } by {
    copies_are_wanted(self, member, batch, rides, first, readings, ideal)
  }

  for k, group in @groups {
    invariant every done in 0..(@groups.get(k - 1)?.end else 0) {
      every n in 0..batch.count {
        singly.is_written(@cohort.members[done], batch.starts[n], frames, ideal)
      }
    }

    singly.push(
      @cohort.members[group.first..group.end],
      batch,
      earlier,
      readings,
      ideal,
      edit frames,
    )
  }

  prove every member in @cohort.members {
    @has_pushed(member, rides, first, first + batch.count, frames, ideal)
  } by {
    copies_are_pushed(self, member, batch, rides, first, frames, ideal)
  }
}

fn Shuttle.push_bands(
  self,
  batch: Batch,
  rides: Rides,
  first: Size,
  readings: [List<u8>],
  ideal: ProofOnly<List<u8>>,
  edit frames: [u8],
) {
  proved require @can_push(batch, rides, first, readings, ideal), is_draft_of(frames, ideal)
  claim grows_toward(ideal, frames, old frames)
  claim every member in @cohort.members {
    @has_pushed(member, rides, first, first + batch.count, frames, ideal)
  }

  earlier = rides.earlier + first * readings_per_window(@cohort)
  var columns = Columns()
  for k, each in @bands {
    invariant grows_toward(ideal, frames, old frames)
    invariant every done in 0..(@bands.get(k - 1)?.end else 0) {
      @has_pushed(@cohort.members[done], rides, first, first + batch.count, frames, ideal)
    }

    members = @cohort.members[each.first..each.end]
    masks = each.masks else {
      proof copies_are_wanted(self, members[0], batch, rides, first, readings, ideal)
      singly.push(members, batch, earlier, readings, ideal, edit frames)
      proof copies_are_pushed(self, members[0], batch, rides, first, frames, ideal)
      continue
    }

    for i, member in members {
      invariant every done in 0..i {
        is_loaded(columns, masks, batch, done, members[done], earlier, readings)
      }

      at = earlier * member.width
      proof columns_are_apart(masks, batch, i)
      edit column = columns.column(masks, i, batch)
      column.copy_from(readings[member.sensor][at..][..column.size])
      later = @cohort.members.get(each.first + i + members_ahead) else continue
      prefetch(readings[later.sensor], at, at + column.size)
    }

    if masks.window_at > frames.size { panic("a batch is in some frames") }
    prove every i, member in members {
      columns.has(masks, batch, ideal[masks.window_at..], i, batch.count)
    } by {
      column_is_wanted(self, member, batch, rides, first, readings, ideal, masks, columns, i)
    }

    columns.push(masks, batch, ideal, edit frames)
    prove every i, member in members {
      @has_pushed(member, rides, first, first + batch.count, frames, ideal)
    } by {
      column_is_pushed(self, member, batch, rides, first, frames, ideal, masks, i)
    }
  }
}

inline fn prefetch(bytes: [u8], first: Int, end: Int) {
  for at in first..end by cache_line_size { bytes.prefetch(at) }
  bytes.prefetch(end - 1)
}
