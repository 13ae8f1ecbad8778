part of shuttle

spec fn Shuttle.windows_per_ride(self) -> Int {
  opaque

  claim result >= 1

  1 << @window_bits
}

spec fn Shuttle.window_start(self, rides: [Int], window: Int) -> Int {
  (rides.get(window / @windows_per_ride()) else 0) + window % @windows_per_ride() * @stride
}

// Whether the batch has the windows of these rides from `first` on.
spec fn Shuttle.is_located(self, batch: Batch, rides: [Int], first: Int) -> Bool {
  0 <= first <= rides.size * @windows_per_ride() - batch.count
    and every i in 0..batch.count { batch.starts[i] == @window_start(rides, first + i) }
}

// Whether any band could read all of the batch's windows, even those beyond its count.
spec fn Shuttle.has_room(self, batch: Batch, size: Int) -> Bool {
  every i in 0..batch_size {
    batch.starts[i] + header_size + window_stride(@cohort) + checksum_size <= size
  }
}

pub proof fn neighbors_are_bands(each: Shuttle, first: Int, end: Int) {
  require 0 <= first < end <= each.bands.size
  decreases end
  claim each.bands[first].first < each.bands[end - 1].end <= each.cohort.members.size
  claim are_bands_of(
    each.bands[first..end],
    each.cohort,
    each.bands[first].first,
    each.bands[end - 1].end,
  )

  if first + 1 < end { neighbors_are_bands(each, first, end - 1) }
}

proof fn windows_divide_rides(cohort: Cohort) {
  spec windows = cohort.readings_per_ride() / readings_per_window(cohort)
  claim windows >= 1
    and has_windows(cohort, windows.trailing_zeros(), cohort.payload_size / windows)

  powers_divide(cohort.readings_per_ride(), readings_per_window(cohort))
  prove windows * window_stride(cohort) == cohort.payload_size
}

proof fn windows_fill_rides(shuttle: Shuttle, ride_count: Size) {
  spec windows = ride_count << shuttle.window_bits
  claim windows == ride_count * shuttle.windows_per_ride()
    and windows <= ride_count * shuttle.cohort.payload_size
  claim windows * readings_per_window(shuttle.cohort)
    == ride_count * shuttle.cohort.readings_per_ride()
  claim if shuttle.stride <= shuttle.cohort.lead.period { readings_per_window(shuttle.cohort) == 1 }

  windows_of(shuttle)
}

proof fn windows_of(shuttle: Shuttle) {
  spec (cohort, windows) = (shuttle.cohort, shuttle.windows_per_ride())
  claim windows * readings_per_window(cohort) == cohort.readings_per_ride()
  claim windows * shuttle.stride == cohort.payload_size and shuttle.stride == window_stride(cohort)
  claim 1 <= shuttle.stride <= cohort.payload_size and windows <= cohort.payload_size
  claim if cohort.readings_per_ride() > 1 {
    shuttle.stride == readings_per_window(cohort) * cohort.lead.period
  } else {
    windows == 1
  }
}

proof fn window_is_in_its_ride(shuttle: Shuttle, window: Int, ride_count: Int) {
  require 0 <= window <= Int.max_value()

  spec windows = shuttle.windows_per_ride()

  require window < ride_count * windows or window < ride_count << shuttle.window_bits

  claim window >> shuttle.window_bits == window / windows and window / windows < ride_count
  claim window & ((1 << shuttle.window_bits) - 1) == window % windows
  claim 0
    <= window % windows * shuttle.stride
    <= shuttle.cohort.payload_size - window_stride(shuttle.cohort)

  windows_of(shuttle)
}

proof fn windows_are_inside(
  shuttle: Shuttle,
  batch: Batch,
  rides: [Size],
  first: Size,
  size: Size,
) {
  require shuttle.is_located(batch, rides, first), are_inside(rides, shuttle.cohort, size)
  claim every i in 0..batch.count {
    batch.starts[i] + header_size + window_stride(shuttle.cohort) + checksum_size <= size
  }
}

proof fn readings_are_inside(
  shuttle: Shuttle,
  member: Member,
  batch: Batch,
  rides: [Size],
  first: Size,
  size: Size,
) {
  require shuttle.cohort.members.has(member)
  require shuttle.is_located(batch, rides, first), are_inside(rides, shuttle.cohort, size)
  claim singly.is_inside(member, batch, size)
}

// A byte of a window's field is where it would be if the readings were counted by rides.
proof fn windows_follow_rides(
  shuttle: Shuttle,
  member: Member,
  rides: [Int],
  window: Int,
  byte: Int,
) {
  spec cohort = shuttle.cohort
  spec field_size = readings_per_window(cohort) * member.width

  require window >= 0, 0 <= byte < field_size

  claim place_in_rides(cohort, member, rides, window * field_size + byte)
    == shuttle.window_start(rides, window) + header_size + cohort.place_of(member, byte)

  windows_of(shuttle)
  (windows, width) = (shuttle.windows_per_ride(), Int(member.width))
  in_ride = window % windows * field_size + byte
  quotients_nest(window, byte, windows, readings_per_window(cohort), width)
  prove cohort.place_of(member, in_ride)
    == window % windows * shuttle.stride + cohort.place_of(member, byte)
}

proof fn copies_are_pulled(
  shuttle: Shuttle,
  member: Member,
  batch: Batch,
  rides: [Size],
  first: Size,
  received: [u8],
  before: [u8],
  after: [u8],
) {
  spec cohort = shuttle.cohort

  require member.width > 0,
    readings_per_window(cohort) == 1,
    shuttle.is_located(batch, rides, first)
  require is_pulled(before, first, cohort, member, rides, received), before.is_prefix_of(after)
  require singly.is_copied(after[before.size..], member, batch, received)

  claim is_pulled(after, first + batch.count, cohort, member, rides, received)

  unfold is_pulled(before, first, cohort, member, rides, received)
  prove every at in before.size..after.size {
    after[at] == received.get(place_in_rides(cohort, member, rides, at))
  } by {
    byte = at - before.size
    windows_follow_rides(shuttle, member, rides, first + byte / member.width, byte % member.width)
    unfold source_of(batch.starts[..batch.count], header_size + member.at, member.width, byte)
  }
}

proof fn column_is_pulled(
  shuttle: Shuttle,
  member: Member,
  batch: Batch,
  rides: [Size],
  first: Size,
  received: [u8],
  before: [u8],
  masks: Masks,
  columns: Columns,
  column: Int,
) {
  spec (cohort, per_window) = (shuttle.cohort, readings_per_window(shuttle.cohort))

  require member.width > 0,
    masks.has_field(column, member, cohort),
    shuttle.is_located(batch, rides, first)
  require masks.window_at <= received.size,
    columns.has(masks, batch, received[masks.window_at..], column, batch.count)
  require is_pulled(before, first * per_window, cohort, member, rides, received)

  spec (start, size) = (column * batch_size * masks.unit, Int(masks.field_sizes[column]))
  claim 0 <= start <= start + batch.count * size <= columns.bytes.size
  claim is_pulled(
    before + columns.bytes[start..][..batch.count * size],
    (first + batch.count) * per_window,
    cohort,
    member,
    rides,
    received,
  )

  after = before + columns.bytes[start..][..batch.count * size]
  prove every at in before.size..after.size {
    after[at] == received.get(place_in_rides(cohort, member, rides, at))
  } by {
    byte = at - before.size
    column_follows_rides(shuttle, member, batch, rides, first, masks, column, byte)
  }
}

proof fn column_follows_rides(
  shuttle: Shuttle,
  member: Member,
  batch: Batch,
  rides: [Int],
  first: Size,
  masks: Masks,
  column: Int,
  byte: Int,
) {
  require masks.has_field(column, member, shuttle.cohort), shuttle.is_located(batch, rides, first)

  spec size = Int(masks.field_sizes[column])

  require 0 <= byte < batch.count * size

  claim masks.window_at + shuffles.place_of(masks, batch, column, byte)
    == place_in_rides(shuttle.cohort, member, rides, first * size + byte)

  prove size > 0 and 0 <= byte / size < batch.count
  windows_follow_rides(shuttle, member, rides, first + byte / size, byte % size)
}

spec fn Shuttle.can_push(
  self,
  batch: Batch,
  rides: Rides,
  first: Int,
  readings: [List<u8>],
  ideal: [u8],
) -> Bool {
  @is_located(batch, rides.starts(), first)
    and every member in @cohort.members { rides.should_carry(member, @cohort, readings, ideal) }
}

// Whether the frames have a member's readings in the windows from `first` up to `end`.
spec fn Shuttle.has_pushed(
  self,
  member: Member,
  rides: Rides,
  first: Int,
  end: Int,
  frames: [u8],
  ideal: [u8],
) -> Bool {
  per_window = readings_per_window(@cohort)
  rides.carry(member, @cohort, first * per_window, end * per_window, frames, ideal)
}

// Whether a column has a member's readings, after its `earlier` ones.
spec fn is_loaded(
  columns: Columns,
  masks: Masks,
  batch: Batch,
  column: Int,
  member: Member,
  earlier: Int,
  readings: [List<u8>],
) -> Bool {
  0 <= column < window_size
    and member.sensor < readings.size
    and singly.is_copy(
      columns.bytes,
      column * batch_size * masks.unit,
      readings[member.sensor],
      earlier * member.width,
      batch.count * masks.field_sizes[column],
    )
}

proof fn columns_are_apart(masks: Masks, batch: Batch, column: Int) {
  claim every other in 0..min(column, window_size) {
    other * batch_size * masks.unit + batch.count * masks.field_sizes[other]
      <= column * batch_size * masks.unit
  }
}

proof fn batch_is_wanted(
  shuttle: Shuttle,
  member: Member,
  batch: Batch,
  rides: Rides,
  first: Size,
  readings: [List<u8>],
  ideal: [u8],
  byte: Int,
) {
  spec (cohort, size) = (shuttle.cohort, readings_per_window(shuttle.cohort) * member.width)

  require cohort.members.has(member),
    shuttle.can_push(batch, rides, first, readings, ideal),
    0 <= byte < batch.count * size

  claim member.sensor < readings.size
    and ideal.get(place_in_rides(cohort, member, rides.starts(), first * size + byte))
      == readings[member.sensor].get(rides.earlier * member.width + first * size + byte)

  windows_fill_rides(shuttle, rides.count)
  prove (first + batch.count) * size <= rides.count * shuttle.windows_per_ride() * size
  unfold rides.should_carry(member, cohort, readings, ideal)
}

proof fn copies_are_wanted(
  shuttle: Shuttle,
  member: Member,
  batch: Batch,
  rides: Rides,
  first: Size,
  readings: [List<u8>],
  ideal: [u8],
) {
  require shuttle.cohort.members.has(member), readings_per_window(shuttle.cohort) == 1
  require shuttle.can_push(batch, rides, first, readings, ideal)
  claim singly.is_wanted(member, batch, rides.earlier + first, readings, ideal)

  prove every n in 0..batch.count {
    every at in batch.starts[n] + header_size + member.at
        ..batch.starts[n] + header_size + member.at + member.width {
      ideal.get(at) == readings[member.sensor].get(
        (rides.earlier + first + n) * member.width
          + at
          - (batch.starts[n] + header_size + member.at)
      )
    }
  } by {
    byte = at - (Int(batch.starts[n]) + header_size + member.at)
    windows_follow_rides(shuttle, member, rides.starts(), first + n, byte)
    batch_is_wanted(shuttle, member, batch, rides, first, readings, ideal, n * member.width + byte)
  }
}

proof fn copies_are_pushed(
  shuttle: Shuttle,
  member: Member,
  batch: Batch,
  rides: Rides,
  first: Size,
  frames: [u8],
  ideal: [u8],
) {
  require member.width > 0,
    readings_per_window(shuttle.cohort) == 1,
    shuttle.is_located(batch, rides.starts(), first)
  require every n in 0..batch.count { singly.is_written(member, batch.starts[n], frames, ideal) }
  claim shuttle.has_pushed(member, rides, first, first + batch.count, frames, ideal)

  prove every byte in first * member.width..(first + batch.count) * member.width {
    at = place_in_rides(shuttle.cohort, member, rides.starts(), byte)
    frames.get(at) == ideal.get(at)
  } by {
    prove first <= byte / member.width < first + batch.count
    prove singly.is_written(member, batch.starts[byte / member.width - first], frames, ideal)
    (window, rest) = (byte / member.width, byte % member.width)
    windows_follow_rides(shuttle, member, rides.starts(), window, rest)
    prove place_in_rides(shuttle.cohort, member, rides.starts(), byte)
      == batch.starts[window - first] + header_size + member.at + rest
  }
}

proof fn column_is_wanted(
  shuttle: Shuttle,
  member: Member,
  batch: Batch,
  rides: Rides,
  first: Size,
  readings: [List<u8>],
  ideal: [u8],
  masks: Masks,
  columns: Columns,
  column: Int,
) {
  require shuttle.cohort.members.has(member), shuttle.can_push(batch, rides, first, readings, ideal)
  require masks.has_field(column, member, shuttle.cohort), masks.window_at <= ideal.size
  require is_loaded(
    columns,
    masks,
    batch,
    column,
    member,
    rides.earlier + first * readings_per_window(shuttle.cohort),
    readings,
  )
  claim columns.has(masks, batch, ideal[masks.window_at..], column, batch.count)

  start = column * batch_size * masks.unit
  prove every at in start..start + batch.count * masks.field_sizes[column] {
    place = shuffles.place_of(masks, batch, column, at - start)
    place >= 0 and columns.bytes.get(at) == ideal.get(masks.window_at + place)
  } by {
    column_follows_rides(shuttle, member, batch, rides.starts(), first, masks, column, at - start)
    batch_is_wanted(shuttle, member, batch, rides, first, readings, ideal, at - start)
  }
}

proof fn column_is_pushed(
  shuttle: Shuttle,
  member: Member,
  batch: Batch,
  rides: Rides,
  first: Size,
  frames: [u8],
  ideal: [u8],
  masks: Masks,
  column: Int,
) {
  require masks.can_gather(),
    masks.has_field(column, member, shuttle.cohort),
    shuttle.is_located(batch, rides.starts(), first)
  require every i in 0..batch.count {
    has_window(masks, masks.window_at + batch.starts[i], frames, ideal)
  }

  claim shuttle.has_pushed(member, rides, first, first + batch.count, frames, ideal)

  size = Int(masks.field_sizes[column])
  prove every byte in first * size..(first + batch.count) * size {
    at = place_in_rides(shuttle.cohort, member, rides.starts(), byte)
    frames.get(at) == ideal.get(at)
  } by {
    column_follows_rides(
      shuttle,
      member,
      batch,
      rides.starts(),
      first,
      masks,
      column,
      byte - first * size,
    )

    // A field's bytes are among those that the band writes in each window.
    shuffles.fields_are_owned(masks, batch, column, byte - first * size, frames, ideal)
  }
}
