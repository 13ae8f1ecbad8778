// Compiles slots into the shuffle masks that `shuffles` runs.
//
// A band is a few sensors of one cohort whose slots fit in one vector, called its window. Their
// next readings are in the next window. A sensor's bytes in a window are its field. Every field is
// padded to the same unit, so the windows form a matrix with a column for each sensor, and
// transposing that matrix turns windows into series:
//
//   windows    spread      transposed   squeezed
//   a b B      a . b B     a . c .      a c
//   c d D      c . d D     b B d D      b B d D
//
// Weaving runs the same steps from right to left. If the period is short, a window has several
// readings of each sensor, and its field is all of them.

import ./cohort { Cohort, Member }
import ./frame { checksum_size, header_size }

pub const window_size = 16

// For each byte of a result, the index of the byte that it's taken from.
pub type Mask = [u8; window_size]

pub type FieldSize = Int where 1 <= it <= window_size

pub data Masks {
  window_at: Size,  // Where a frame's first window starts, counted from the start of its header.
  unit: FieldSize,  // A power of two. There's room for `window_size / unit` columns.
  spread: Mask,  // Moves each field of a window to its column.
  gather: Mask,  // Moves them back.
  owned: [u8; window_size],  // 0xff for each byte of a window that's in a field, and otherwise 0.
  field_sizes: [u8; window_size],  // One for each column, or 0 if it has no sensor.
}
  where (unit is 1 | 2 | 4 | 8 | 16)
    and every column in 0..window_size { field_sizes[column] <= unit }

pub data Padding {
  squeeze: Mask,  // Takes the padding out of a column.
  stretch: Mask,  // Puts it back.
}

// These are indexed by the power of two that the unit is, and then by the size of a field.
pub const paddings = List.filled_by(
  5,
  power => List.filled_by((1 << power) + 1, size => padding_for(1 << power, size)),
)

// The build tries the whole table, since a proof can't work it out.
const are_paddings_right: Bool = has_right_paddings(paddings)

fn has_right_paddings(table: [List<Padding>]) -> Bool {
  table.size == 5 and every power in 0..5 {
    table[power].size == (1 << power) + 1
      and every size in 1..table[power].size { table[power][size].is_right(1 << power, size) }
  }
}

pub fn Padding.is_right(self, unit: FieldSize, field_size: FieldSize) -> Bool {
  field_size <= unit and every in_series in 0..window_size / unit * field_size {
    @squeeze[in_series] == in_series / field_size * unit + in_series % field_size
      and @stretch[@squeeze[in_series] % window_size] == in_series
  }
}

pub spec fn padding_of(unit: FieldSize, field_size: Int) -> Padding {
  opaque
  paddings.get(unit.trailing_zeros())?.get(field_size)
    else Padding { squeeze: [0; window_size], stretch: [0; window_size] }
}

pub proof fn padding_is_right(unit: FieldSize, field_size: FieldSize) {
  require unit is 1 | 2 | 4 | 8 | 16, field_size <= unit
  claim unit.trailing_zeros() < paddings.size and paddings[unit.trailing_zeros()].size == unit + 1
  claim padding_of(unit, field_size).is_right(unit, field_size)

  prove are_paddings_right

  cases unit
}

// The members of a cohort from `first` up to `end`. Without masks, their readings are copied.
pub data Band { first: Size, end: Size, masks: Masks? }

// Whether the band takes each member's readings from that member's own bytes of the frame.
pub spec fn Band.suits(self, cohort: Cohort) -> Bool {
  @first < @end <= cohort.members.size and match @masks {
    some(masks) => masks.suit(cohort.members[@first..@end], cohort)
    none => @end == @first + 1 and readings_per_window(cohort) == 1
  }
}

pub spec fn Masks.suit(self, members: [Member], cohort: Cohort) -> Bool {
  members.size <= window_size / @unit
    and @can_gather()
    and (every column in members.size..window_size { @field_sizes[column] == 0 })
    and @window_at + window_size <= header_size + window_stride(cohort) + checksum_size
    and every column, member in members { @has_field(column, member, cohort) }
}

// Whether `gather` undoes `spread` for the bytes of each field, and `owned` marks just those bytes.
pub spec fn Masks.can_gather(self) -> Bool {
  opaque
  undoes(@gather, @spread, @owned, @unit, @field_sizes, window_size)
}

spec fn undoes(
  gather: Mask,
  spread: Mask,
  owned: Mask,
  unit: FieldSize,
  field_sizes: Mask,
  end: Int,
) -> Bool {
  (every k in 0..window_size {
    owned[k] == 0
      or (owned[k] == 0xff
        and gather[k] < min(end, window_size)
        and is_in_field(gather[k], unit, field_sizes)
        and spread[gather[k]] == k)
  })
    and every k in 0..min(end, window_size) {
      if is_in_field(k, unit, field_sizes) { spread[k] < window_size and owned[spread[k]] == 0xff }
    }
}

pub spec fn is_in_field(byte: Int, unit: FieldSize, field_sizes: Mask) -> Bool {
  byte % unit < (field_sizes.get(byte / unit) else 0)
}

pub spec fn Masks.has_field(self, column: Int, member: Member, cohort: Cohort) -> Bool {
  0 <= column < window_size / @unit
    and @field_sizes[column] == readings_per_window(cohort) * member.width
    and spreads(
      @spread,
      column * @unit,
      @field_sizes[column],
      member,
      cohort,
      @window_at - header_size,
    )
}

pub spec fn spreads(
  spread: Mask,
  to: Int,
  size: Int,
  member: Member,
  cohort: Cohort,
  start: Int,
) -> Bool {
  every k in to..to + size {
    0 <= k < window_size
      and spread[k] < window_size
      and start + spread[k] == cohort.place_of(member, k - to)
  }
}

// Whether the bands go through the members from `first` up to `end`, in order.
pub spec fn are_bands_of(bands: [Band], cohort: Cohort, first: Int, end: Int) -> Bool {
  (bands.last()?.end else first) == end and every k, band in bands {
    band.first == (bands.get(k - 1)?.end else first)
      and first <= band.first
      and band.end <= end
      and band.suits(cohort)
  }
}

// How far apart the windows in a frame are.
pub fn window_stride(cohort: Cohort) -> Int {
  min(readings_per_window(cohort) * cohort.lead.period, cohort.payload_size)
}

// This is a power of two that divides the readings in a frame, so no window crosses a frame's end.
pub fn readings_per_window(cohort: Cohort) -> FieldSize {
  claim never panics
  claim terminates
  claim (result is 1 | 2 | 4 | 8 | 16) and result <= cohort.readings_per_ride()
  claim result == 1 or (has_room_for_window(cohort) and result * cohort.lead.period <= window_size)

  if not has_room_for_window(cohort) { return 1 }
  var count = 1
  while 2 * count * cohort.lead.period <= min(window_size, cohort.payload_size) {
    decreases window_size - count

    count *= 2
  }

  count
}

fn has_room_for_window(cohort: Cohort) -> Bool {
  header_size + cohort.payload_size + checksum_size >= window_size
}

// Puts each member in one band.
pub fn bands_of(cohort: Cohort) -> List<Band> {
  claim are_bands_of(result, cohort, 0, cohort.members.size)

  members = cohort.members
  var bands = List<Band>(), first = 0
  while first < members.size {
    invariant 0 <= first <= members.size and are_bands_of(bands, cohort, 0, first)

    band = band_from(cohort, first)
    first = band.end
    bands.push(band)
  }

  bands.shrink_to_fit()
  bands
}

// Returns the longest band that starts with this member.
fn band_from(cohort: Cohort, first: Size) -> Band {
  proved require first < cohort.members.size
  claim result.first == first and result.suits(cohort)

  members = cohort.members
  var end = first + 1
  while end < members.size and can_share(members[first..end + 1], cohort) { end += 1 }

  is_shuffled = has_room_for_window(cohort) and members[first].width <= window_size
  Band { first, end, masks: if is_shuffled { compile(members[first..end], cohort) } else { none } }
}

fn can_share(members: [Member], cohort: Cohort) -> Bool {
  (lead, last) = (members[0], members[members.size - 1])
  has_room_for_window(cohort)
    and last.at + last.width - lead.at <= window_size
    and members.size * unit_for(members, cohort) <= window_size
}

fn unit_for(members: [Member], cohort: Cohort) -> FieldSize {
  claim result is 1 | 2 | 4 | 8 | 16
  claim every member in members { readings_per_window(cohort) * member.width <= result }

  count = readings_per_window(cohort)
  var unit = 1
  for member in members {
    invariant unit > 16 or unit is 1 | 2 | 4 | 8 | 16

    while unit < count * member.width { unit *= 2 }
  }

  unit
}

fn compile(members: [Member], cohort: Cohort) -> Masks {
  proved require every member in members { member.width > 0 }
  claim result.suit(members, cohort)

  (period, count) = (cohort.lead.period, readings_per_window(cohort))
  unit = unit_for(members, cohort)

  // Windows start early if that's what it takes to keep the last one inside its frame.
  start = min(Int(members[0].at), window_stride(cohort) + checksum_size - window_size)

  zeros = [u8(0); window_size]
  var spread = zeros, gather = zeros, owned = zeros, field_sizes = zeros
  for column, Member { at, width, .. } in members {
    invariant column * unit <= window_size
    invariant undoes(gather, spread, owned, unit, field_sizes, column * unit)
    invariant every later in column..window_size { field_sizes[later] == 0 }
    invariant every done in 0..column {
      field_sizes[done] == count * members[done].width
        and spreads(spread, done * unit, field_sizes[done], members[done], cohort, start)
    }

    field_sizes[column] = u8(count * width)

    for byte in 0..count * width {
      invariant spreads(spread, column * unit, byte, members[column], cohort, start)
      invariant undoes(gather, spread, owned, unit, field_sizes, column * unit + byte)

      in_window = at - start + byte / width * period + byte % width
      in_matrix = column * unit + byte
      spread[in_matrix] = u8(in_window)
      gather[in_window] = u8(in_matrix)
      owned[in_window] = 0xff
    }
  }

  Masks { window_at: header_size + start, unit, spread, gather, owned, field_sizes }
}

fn padding_for(unit: FieldSize, field_size: Int) -> Padding {
  var squeeze = [u8(0); window_size], stretch = [u8(0); window_size]
  for in_series in 0..window_size / unit * field_size {
    in_matrix = in_series / field_size * unit + in_series % field_size
    squeeze[in_series] = u8(in_matrix)
    stretch[in_matrix] = u8(in_series)
  }

  Padding { squeeze, stretch }
}
