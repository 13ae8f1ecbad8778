// Compiles slots into the shuffle masks that `shuffles` runs.
//
// A band is a few sensors of one rate whose slots fit in one vector, called its window. Their next
// readings are in the next window, one stride further on. A sensor's bytes in a window are its
// field. Every field is padded to the same unit, so the windows form a matrix with a column for
// each sensor, and transposing that matrix turns windows into series:
//
//   windows    spread      transposed   squeezed
//   a b B      a . b B     a . c .      a c
//   c d D      c . d D     b B d D      b B d D
//
// Weaving runs the same steps from right to left. If the period is short, a window has several
// readings of each sensor, and its field is all of them.

import ./slot { PayloadSize, Slot }

pub const window_size = 16

// For each byte of a result, the index of the byte that it's taken from.
pub type Mask = [u8; window_size]

pub type FieldSize = Int where 1 <= it <= window_size

pub data Column {
  sensor: Size,
  width: FieldSize,
  field_size: FieldSize,
  squeeze: Mask,  // Takes the padding out of a column.
  stretch: Mask,  // Puts it back.
}

pub data Band {
  lead: Slot,  // The first sensor's slot, where the windows start.
  readings_per_window: FieldSize,
  unit: FieldSize,  // A power of two. There's room for `window_size / unit` columns.
  columns: List<Column>,
  spread: Mask,              // Moves each field of a window to its column.
  gather: Mask,              // Moves them back.
  owned: [u8; window_size],  // 0xff for each byte of a window that's in a field, and otherwise 0.
}

// Puts each sensor that's no wider than a window in one band.
pub fn bands_of(slots: [Slot], payload_size: PayloadSize) -> List<Band> {
  var order = slots.sorted_indexes((a, b) => (a.period, a.offset) < (b.period, b.offset))
  order.retain(sensor => slots[sensor].width <= window_size)

  var bands = List<Band>(), first = 0
  while first < order.size {
    var end = first + 1
    while end < order.size and can_share(order[first..end + 1].map(i => slots[i]), payload_size) {
      end += 1
    }

    bands.push(compile(order[first..end], slots))
    first = end
  }

  bands
}

// The slots are sorted by period and then by offset. They have to be in the same frames, so that
// any block has equally many readings of each.
fn can_share(slots: [Slot], payload_size: PayloadSize) -> Bool {
  (lead, last) = (slots[0], slots[slots.size - 1])
  last.period == lead.period
    and last.offset / payload_size == lead.offset / payload_size
    and last.offset + last.width - lead.offset <= window_size
    and slots.size * unit_for(slots) <= window_size
}

fn readings_per_window(own: Slot) -> FieldSize { max(window_size / own.period, 1) }

fn unit_for(slots: [Slot]) -> FieldSize {
  var unit = 1
  for own in slots {
    while unit < own.width * readings_per_window(own) { unit *= 2 }
  }

  unit
}

fn compile(sensors: [Int], slots: [Slot]) -> Band {
  lead = slots[sensors[0]]
  count = readings_per_window(lead)
  unit = unit_for(sensors.map(sensor => slots[sensor]))
  var columns = List<Column>()
  var spread = [u8(0); window_size], gather = [u8(0); window_size], owned = [u8(0); window_size]
  for position, sensor in sensors {
    Slot { offset, width, period } = slots[sensor]
    columns.push(column_for(sensor, width, count * width, unit))
    for byte in 0..count * width {
      in_window = offset - lead.offset + byte / width * period + byte % width
      in_matrix = position * unit + byte
      spread[in_matrix] = u8(in_window)
      gather[in_window] = u8(in_matrix)
      owned[in_window] = 0xff
    }
  }

  Band { lead, readings_per_window: count, unit, columns, spread, gather, owned }
}

fn column_for(sensor: Size, width: FieldSize, field_size: FieldSize, unit: FieldSize) -> Column {
  var squeeze = [u8(0); window_size], stretch = [u8(0); window_size]
  for in_series in 0..window_size / unit * field_size {
    in_matrix = in_series / field_size * unit + in_series % field_size
    squeeze[in_series] = u8(in_matrix)
    stretch[in_matrix] = u8(in_series)
  }

  Column { sensor, width, field_size, squeeze, stretch }
}
