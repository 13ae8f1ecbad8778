part of shuffles

// Whether half of a vector has a column's padded fields, from the `first` window on.
spec fn is_padded(
  masks: Masks,
  batch: Batch,
  source: [u8],
  column: Int,
  first: Int,
  row: Vector,
  half: Int,
) -> Bool {
  every k in 0..window_size {
    row.get(half + k) == source.get(
      Int(batch.starts.get(first + k / masks.unit) else 0)
        + (masks.spread.get(column * masks.unit + k % masks.unit) else 0) % window_size
    )
  }
}

proof fn squeezing_packs(
  masks: Masks,
  batch: Batch,
  source: [u8],
  column: Int,
  first: Int,
  row: Vector,
  packed: Vector,
  half: Int,
) {
  require 0 <= column < window_size, first >= 0, half == 0 or half == window_size

  spec size = Int(masks.field_sizes[column])

  require size > 0, is_padded(masks, batch, source, column, first, row, half)
  require every k in 0..window_size {
    packed[half + k]
      == row[
        half
          + if masks.unit == 1 { k } else { padding_of(masks.unit, size).squeeze[k] % window_size }
      ]
  }

  claim window_size / masks.unit * size <= window_size
  claim every k in 0..window_size / masks.unit * size {
    packed[half + k] == source.get(place_of(masks, batch, column, first * size + k))
  } by {
    padded_place(masks.unit, size, first, k)
    unfold place_of(masks, batch, column, first * size + k)
  }

  padding_is_right(masks.unit, size)
}

proof fn padded_place(unit: band.FieldSize, size: band.FieldSize, first: Int, k: Int) {
  require size <= unit, first >= 0, 0 <= k < window_size / unit * size

  spec padded = k / size * unit + k % size
  claim 0 <= padded < window_size, padded / unit == k / size, padded % unit == k % size
  claim (first * size + k) / size == first + k / size, (first * size + k) % size == k % size
}
