part of shuffles

// Whether half of a vector has a column's padded fields, from the `first` window on.
spec fn is_padded(
  masks: Masks,
  batch: Batch,
  source: [u8],
  column: Int,
  first: Int,
  row: Vector,
  half: Int,
) -> Bool {
  every k in 0..window_size {
    row.get(half + k) == source.get(
      Int(batch.starts.get(first + k / masks.unit) else 0)
        + (masks.spread.get(column * masks.unit + k % masks.unit) else 0) % window_size
    )
  }
}

proof fn squeezing_packs(
  masks: Masks,
  batch: Batch,
  source: [u8],
  column: Int,
  first: Int,
  row: Vector,
  packed: Vector,
  half: Int,
) {
  require 0 <= column < window_size, first >= 0, half == 0 or half == window_size

  spec size = Int(masks.field_sizes[column])

  require size > 0, is_padded(masks, batch, source, column, first, row, half)
  require every k in 0..window_size {
    packed[half + k]
      == row[
        half
          + if masks.unit == 1 { k } else { padding_of(masks.unit, size).squeeze[k] % window_size }
      ]
  }

  claim window_size / masks.unit * size <= window_size
  claim every k in 0..window_size / masks.unit * size {
    packed[half + k] == source.get(place_of(masks, batch, column, first * size + k))
  } by {
    padded_place(masks.unit, size, first, k)
    unfold place_of(masks, batch, column, first * size + k)
  }

  padding_is_right(masks.unit, size)
}

proof fn padded_place(unit: band.FieldSize, size: band.FieldSize, first: Int, k: Int) {
  require size <= unit, first >= 0, 0 <= k < window_size / unit * size

  spec padded = k / size * unit + k % size
  claim 0 <= padded < window_size, padded / unit == k / size, padded % unit == k % size
  claim (first * size + k) / size == first + k / size, (first * size + k) % size == k % size
}

// Whether half of a vector has a column's fields, from the `first` window on, with any padding.
spec fn is_stretched(
  masks: Masks,
  batch: Batch,
  ideal: [u8],
  column: Int,
  first: Int,
  row: Vector,
  half: Int,
) -> Bool {
  opaque
  every k in 0..window_size {
    (window, byte) = (first + k / masks.unit, k % masks.unit)
    if 0 <= window < batch.count and byte < (masks.field_sizes.get(column) else 0) {
      row.get(half + k) == ideal.get(
        Int(batch.starts[window])
          + (masks.spread.get(column * masks.unit + byte) else 0) % window_size
      )
    }
  }
}

// Whether half of a vector has a window's fields, each in its column.
spec fn is_spread(
  masks: Masks,
  batch: Batch,
  ideal: [u8],
  window: Int,
  row: Vector,
  half: Int,
) -> Bool {
  opaque
  every k in 0..window_size {
    if 0 <= window < batch.count and is_in_field(k, masks.unit, masks.field_sizes) {
      row.get(half + k) == ideal.get(Int(batch.starts[window]) + masks.spread[k] % window_size)
    }
  }
}

// Whether half of a vector has a band's own bytes of a window, and 0 for the others.
spec fn is_window(masks: Masks, ideal: [u8], start: Int, vector: Vector, half: Int) -> Bool {
  opaque
  every k in 0..window_size {
    vector.get(half + k) == if masks.owned[k] == 0 { some(u8(0)) } else { ideal.get(start + k) }
  }
}

proof fn stretching_pads(
  masks: Masks,
  batch: Batch,
  ideal: [u8],
  columns: Columns,
  column: Int,
  first: Int,
  at: Int,
  packed: Vector,
  row: Vector,
  half: Int,
) {
  require 0 <= column < window_size, first >= 0, half == 0 or half == window_size

  spec (unit, size) = (masks.unit, Int(masks.field_sizes[column]))

  require size > 0, columns.has(masks, batch, ideal, column, batch.count)
  require at == column * batch_size * unit + first * size
  require every k in 0..window_size { packed[half + k] == columns.bytes.get(at + k) }
  require every k in 0..window_size {
    row[half + k]
      == packed[half + if unit == 1 { k } else { padding_of(unit, size).stretch[k] % window_size }]
  }

  claim is_stretched(masks, batch, ideal, column, first, row, half)

  prove every k in 0..window_size {
    if first + k / unit < batch.count and k % unit < size {
      row[half + k] == ideal.get(
        Int(batch.starts[first + k / unit])
          + (masks.spread.get(column * unit + k % unit) else 0) % window_size
      )
    }
  } by {
    unpadded = k / unit * size + k % unit
    unpadded_place(unit, size, first, k)
    prove first * size + unpadded < batch.count * size
  }
}

proof fn unpadded_place(unit: band.FieldSize, size: band.FieldSize, first: Int, k: Int) {
  require unit is 1 | 2 | 4 | 8 | 16,
    size <= unit,
    first >= 0,
    0 <= k < window_size,
    k % unit < size

  spec unpadded = k / unit * size + k % unit
  claim 0 <= unpadded < window_size and padding_of(unit, size).stretch[k] == unpadded
  claim (first * size + unpadded) / size == first + k / unit
    and (first * size + unpadded) % size == k % unit

  padding_is_right(unit, size)
  prove unpadded / size == k / unit and unpadded % size == k % unit
  prove unpadded < window_size / unit * size <= window_size
  prove padding_of(unit, size).squeeze[unpadded] == k
}

proof fn transposing_spreads(
  masks: Masks,
  batch: Batch,
  ideal: [u8],
  first: Int,
  stretched: [Vector],
  r: Int,
  row: Vector,
  half: Int,
) {
  spec unit = masks.unit

  require stretched.size == window_size / unit,
    0 <= r < stretched.size,
    half == 0 or half == window_size
  require every column in 0..stretched.size {
    is_stretched(masks, batch, ideal, column, first, stretched[column], half)
  }

  require every k in 0..window_size {
    row[half + k] == stretched.get(k / unit)?.get(half + r * unit + k % unit)
  }

  claim is_spread(masks, batch, ideal, first + r, row, half)

  prove every k in 0..window_size {
    if 0 <= first + r < batch.count and is_in_field(k, unit, masks.field_sizes) {
      row[half + k] == ideal.get(Int(batch.starts[first + r]) + masks.spread[k] % window_size)
    }
  } by {
    from = r * unit + k % unit
    prove k / unit < stretched.size
      and 0 <= from < window_size
      and from / unit == r
      and from % unit == k % unit
  }
}

proof fn gathering_gives_the_window(
  masks: Masks,
  batch: Batch,
  ideal: [u8],
  window: Int,
  row: Vector,
  ours: Vector,
  half: Int,
) {
  require masks.can_gather(), 0 <= window < batch.count, half == 0 or half == window_size
  require is_spread(masks, batch, ideal, window, row, half)
  require every k in 0..window_size {
    ours[half + k] == row[half + masks.gather[k] % window_size] & masks.owned[k]
  }

  claim is_window(masks, ideal, batch.starts[window], ours, half)
}

pub proof fn fields_are_owned(
  masks: Masks,
  batch: Batch,
  column: Int,
  byte: Int,
  frames: [u8],
  ideal: [u8],
) {
  require masks.can_gather(),
    0 <= column < window_size / masks.unit,
    0 <= byte < batch.count * masks.field_sizes[column]
  require every i in 0..batch.count {
    has_window(masks, masks.window_at + batch.starts[i], frames, ideal)
  }

  spec at = masks.window_at + place_of(masks, batch, column, byte)
  claim frames.get(at) == ideal.get(at)
}
