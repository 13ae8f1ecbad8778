// The vector code that runs a band's masks. `band` explains the steps.
//
// It moves a batch of windows between frames and a small buffer of columns. A tile is two square
// matrices, one in each half of a 32-byte vector, since byte shuffles don't cross the halves.

import ./band {
  Mask, Masks, Padding, is_in_field, padding_is_right, padding_of, paddings, window_size,
}

part proofs/shuffles

const vector_size = 2 * window_size

// This is a whole number of tiles, and few enough windows that their cache lines fit in L1.
pub const batch_size = 256

// A band fetches the bytes this far beyond its windows, for the bands that come after it.
const prefetch_distance = 64

type Vector = [u8; vector_size]

// Where the windows would start if a band's `window_at` were 0. Only whole tiles are read, so the
// starts beyond `count` have to be inside the frames too.
pub data Batch { starts: [u64; batch_size] = [0; batch_size], count: Size = 0 }
  where count <= batch_size

// A batch of fields for each of a band's sensors.
pub type Columns { pub readonly bytes: [u8; batch_size * window_size] }

pub inline fn Columns.new() -> Columns { Columns { bytes: [0; batch_size * window_size] } }

// Returns one sensor's readings in a batch, end to end.
pub fn Columns.column(self, masks: Masks, index: Int, batch: Batch) -> edit [u8] {
  @bytes[index * batch_size * masks.unit..][..batch.count * masks.field_sizes[index]]
}

// Whether each window is inside some bytes, including those beyond `count`.
pub spec fn Batch.fits_in(self, size: Int) -> Bool {
  size >= window_size and every i in 0..batch_size { @starts[i] + window_size <= size }
}

// Where a byte of a column lies in the frames, if the band's `window_at` is 0.
pub spec fn place_of(masks: Masks, batch: Batch, column: Int, byte: Int) -> Int {
  opaque
  size = max(Int(masks.field_sizes.get(column) else 0), 1)
  Int(batch.starts.get(byte / size) else 0)
    + (masks.spread.get(column * masks.unit + byte % size) else 0) % window_size
}

// Whether a column has its fields from the first `count` windows.
pub spec fn Columns.has(
  self,
  masks: Masks,
  batch: Batch,
  source: [u8],
  column: Int,
  count: Int,
) -> Bool {
  require 0 <= column < window_size

  start = column * batch_size * masks.unit
  every at in start..start + count * masks.field_sizes[column] {
    @bytes.get(at) == source.get(place_of(masks, batch, column, at - start))
  }
}

// Copies a band's readings from the frames.
pub fn Columns.pull(edit self, masks: Masks, batch: Batch, frames: [u8]) {
  proved require batch.fits_in(frames.size - masks.window_at)
  claim never panics
  claim every column in 0..window_size / masks.unit {
    @has(masks, batch, frames[masks.window_at..], column, batch.count)
  }

  source = frames[masks.window_at..]
  match masks.unit {
    1 => pull_tiles<16>(masks, batch, source, edit self)
    2 => pull_tiles<8>(masks, batch, source, edit self)
    4 => pull_tiles<4>(masks, batch, source, edit self)
    8 => pull_tiles<2>(masks, batch, source, edit self)
    else => pull_tiles<1>(masks, batch, source, edit self)
  }
}

simd fn pull_tiles<n>(masks: Masks, batch: Batch, source: [u8], edit columns: Columns) {
  require source.size >= window_size
  proved require masks.unit == window_size / n, batch.fits_in(source.size)
  claim never panics
  claim every column in 0..n { columns.has(masks, batch, source, column, batch.count) }

  (spread, squeezes) = (doubled(masks.spread), column_masks<n>(masks, padding => padding.squeeze))
  for tile in 0..batch.count.ceil_div(2 * n) {
    starts = batch.starts.chunk(tile, 2 * n)
    var rows = [[u8(0); vector_size]; n]
    for r in 0..n {
      invariant every done in 0..r {
        every k in 0..vector_size {
          at = Int(batch.starts[2 * n * tile + k / window_size * n + done])
            + masks.spread[k % window_size] % window_size
          at < source.size and rows[done][k] == source[at]
        }
      }

      rows[r] =
        shuffled(load(source, visit(starts[r], source), visit(starts[n + r], source)), spread)
    }

    transpose<n>(edit rows)
    for r in 0..n {
      invariant every column in 0..r {
        columns.has(masks, batch, source, column, 2 * n * (tile + 1))
      }

      invariant every column in r..n { columns.has(masks, batch, source, column, 2 * n * tile) }

      if masks.field_sizes[r] == 0 { continue }
      (low, high) = halves_at<n>(masks, r, tile)
      packed = if n < window_size { shuffled(rows[r], squeezes[r]) } else { rows[r] }
      proof {
        prove is_padded(masks, batch, source, r, 2 * n * tile, rows[r], 0)
        squeezing_packs(masks, batch, source, r, 2 * n * tile, rows[r], packed, 0)
        squeezing_packs(masks, batch, source, r, 2 * n * tile + n, rows[r], packed, window_size)
      }

      store_half(edit columns.bytes, low, packed, 0)
      store_half(edit columns.bytes, high, packed, window_size)
    }
  }
}

// Whether each byte of the frames is either still 0, or as it should end up.
pub spec fn is_draft_of(frames: [u8], ideal: [u8]) -> Bool {
  frames.size == ideal.size and every at, byte in frames { byte == 0 or byte == ideal[at] }
}

// Whether each byte that has changed is now as it should end up.
pub spec fn grows_toward(ideal: [u8], now: [u8], before: [u8]) -> Bool {
  now.size == ideal.size
    and before.size == ideal.size
    and every at, byte in now { byte == before[at] or byte == ideal[at] }
}

// Whether the band's own bytes of a window are as they should end up.
pub spec fn has_window(masks: Masks, start: Int, frames: [u8], ideal: [u8]) -> Bool {
  every at in start..start + window_size {
    masks.owned[at - start] == 0 or frames.get(at) == ideal.get(at)
  }
}

// Copies a band's readings to the frames. `ideal` is how the frames should end up.
pub fn Columns.push(
  self,
  masks: Masks,
  batch: Batch,
  ideal: ProofOnly<List<u8>>,
  edit frames: [u8],
) {
  proved require masks.can_gather(), is_draft_of(frames, ideal), masks.window_at <= frames.size
  proved require every column in 0..window_size / masks.unit {
    @has(masks, batch, ideal[masks.window_at..], column, batch.count)
  }

  claim grows_toward(ideal, frames, old frames)
  claim every i in 0..batch.count {
    has_window(masks, masks.window_at + batch.starts[i], frames, ideal)
  }

  wanted: ProofOnly<List<u8>> = proof_only(ideal[masks.window_at..])
  edit target = frames[masks.window_at..]
  match masks.unit {
    1 => push_tiles<16>(masks, batch, self, wanted, edit target)
    2 => push_tiles<8>(masks, batch, self, wanted, edit target)
    4 => push_tiles<4>(masks, batch, self, wanted, edit target)
    8 => push_tiles<2>(masks, batch, self, wanted, edit target)
    else => push_tiles<1>(masks, batch, self, wanted, edit target)
  }
}

simd fn push_tiles<n>(
  masks: Masks,
  batch: Batch,
  columns: Columns,
  ideal: ProofOnly<List<u8>>,
  edit target: [u8],
) {
  require target.size >= window_size
  proved require masks.unit == window_size / n, masks.can_gather(), is_draft_of(target, ideal)
  proved require every column in 0..n { columns.has(masks, batch, ideal, column, batch.count) }
  claim grows_toward(ideal, target, old target)
  claim every i in 0..batch.count { has_window(masks, batch.starts[i], target, ideal) }

  (gather, owned) = (doubled(masks.gather), doubled(masks.owned))
  stretches = column_masks<n>(masks, padding => padding.stretch)
  for tile in 0..batch.count.ceil_div(2 * n) {
    spec first = 2 * n * tile
    var rows = [[u8(0); vector_size]; n]
    for r in 0..n {
      if masks.field_sizes[r] == 0 { continue }
      (low, high) = halves_at<n>(masks, r, tile)
      packed = load(columns.bytes, low, high)
      rows[r] = if n < window_size { shuffled(packed, stretches[r]) } else { packed }
      proof {
        stretching_pads(masks, batch, ideal, columns, r, first, low, packed, rows[r], 0)
        stretching_pads(
          masks,
          batch,
          ideal,
          columns,
          r,
          first + n,
          high,
          packed,
          rows[r],
          window_size,
        )
      }
    }

    spec stretched = rows
    transpose<n>(edit rows)
    prove every r in 0..n {
      is_spread(masks, batch, ideal, first + r, rows[r], 0)
        and is_spread(masks, batch, ideal, first + n + r, rows[r], window_size)
    } by {
      transposing_spreads(masks, batch, ideal, first, stretched, r, rows[r], 0)
      transposing_spreads(masks, batch, ideal, first + n, stretched, r, rows[r], window_size)
    }

    (starts, left) = (batch.starts.chunk(tile, 2 * n), batch.count - 2 * n * tile)
    for r in 0..n {
      invariant every i in 0..batch.count {
        if i < first + r or first + n <= i < first + n + r {
          has_window(masks, batch.starts[i], target, ideal)
        }
      }

      ours = masked(shuffled(rows[r], gather), owned)
      if r < left {
        proof gathering_gives_the_window(masks, batch, ideal, first + r, rows[r], ours, 0)
        merge_half(edit target, visit(starts[r], target), ours, 0, proof_only(masks), ideal)
      }

      if n + r < left {
        proof gathering_gives_the_window(
          masks,
          batch,
          ideal,
          first + n + r,
          rows[r],
          ours,
          window_size,
        )
        merge_half(
          edit target,
          visit(starts[n + r], target),
          ours,
          window_size,
          proof_only(masks),
          ideal,
        )
      }
    }
  }
}

// Checks that a window is in the frames, which takes one test if it's unsigned, and fetches ahead.
inline fn visit(start: u64, frames: [u8]) -> Int {
  require frames.size >= window_size, start <= u64(frames.size - window_size)

  frames.prefetch(Int(start) + prefetch_distance)
  Int(start)
}

inline fn column_masks<n>(masks: Masks, pick: fn(Padding) -> Mask) -> [Vector; n] {
  proved require masks.unit == window_size / n

  claim if n < window_size {
    every r in 0..n {
      every k in 0..vector_size {
        result[r][k] == pick(padding_of(masks.unit, masks.field_sizes[r]))[k % window_size]
      }
    }
  }

  var picked = [[u8(0); vector_size]; n]
  by_size = paddings[(window_size / n).trailing_zeros()]
  if n < window_size {  // A unit of one byte has no padding.
    for r in 0..n { picked[r] = doubled(pick(by_size[masks.field_sizes[r]])) }
  }

  picked
}

// Returns where the two halves of a tile start in one of the `Columns`.
inline fn halves_at<n>(masks: Masks, column: Int, tile: Int) -> (Int, Int) {
  half = if n < window_size { n * masks.field_sizes[column] } else { window_size }
  low = column * (batch_size * window_size / n) + 2 * half * tile
  (low, low + half)
}

// Zipping the first half of the rows with the second, log n times, transposes the matrix.
inline fn transpose<n>(edit rows: [Vector; n]) {
  spec unit = window_size / n
  claim every r in 0..n {
    every k in 0..vector_size {
      rows[r][k]
        == (old rows)[k % window_size / unit][k / window_size * window_size + r * unit + k % unit]
    }
  }

  for round in 0..4 {
    if 1 << round < n {
      before = copy rows
      for r in 0..n / 2 {
        rows[2 * r] = zipped<n>(before[r], before[r + n / 2], 0)
        rows[2 * r + 1] = zipped<n>(before[r], before[r + n / 2], window_size / 2)
      }
    }
  }
}

// In each half, takes units from `a` and `b` in turn, starting at byte `from` of both.
inline fn zipped<n>(a: Vector, b: Vector, from: Int) -> Vector {
  require 0 <= from <= window_size / 2
  spec size = window_size / n
  claim every k in 0..vector_size {
    result[k]
      == (if k / size % 2 == 0 { a } else { b })[
        k / window_size * window_size + from + k % window_size / (2 * size) * size + k % size
      ]
  }

  unit = window_size / n
  var out = [u8(0); vector_size]
  for k in 0..vector_size {
    source = (k & window_size) + from + k % window_size / (2 * unit) * unit + k % unit
    out[k] = if k / unit % 2 == 0 { a[source] } else { b[source] }
  }

  out
}

inline fn shuffled(bytes: Vector, mask: Vector) -> Vector {
  claim every k in 0..vector_size {
    result[k] == bytes[k / window_size * window_size + mask[k] % window_size]
  }

  var out = [u8(0); vector_size]
  for k in 0..vector_size { out[k] = bytes[(k & window_size) + Int(mask[k] & 15)] }
  out
}

inline fn masked(bytes: Vector, mask: Vector) -> Vector {
  claim every k in 0..vector_size { result[k] == bytes[k] & mask[k] }

  var out = copy bytes
  for k in 0..vector_size { out[k] &= mask[k] }
  out
}

inline fn doubled(mask: Mask) -> Vector { load(mask, 0, 0) }

inline fn load(bytes: [u8], low: Int, high: Int) -> Vector {
  require 0 <= low <= bytes.size - window_size, 0 <= high <= bytes.size - window_size
  claim every k in 0..vector_size {
    result[k] == bytes[if k < window_size { low + k } else { high + k - window_size }]
  }

  var out = [u8(0); vector_size]
  for k in 0..window_size { out[k] = bytes[low + k] }
  for k in 0..window_size { out[window_size + k] = bytes[high + k] }
  out
}

inline fn store_half(edit bytes: [u8], at: Int, vector: Vector, from: Int) {
  require 0 <= at <= bytes.size - window_size, 0 <= from <= window_size
  claim every i in 0..bytes.size {
    bytes[i] == if at <= i < at + window_size { vector[from + i - at] } else { (old bytes)[i] }
  }

  for k in 0..window_size { bytes[at + k] = vector[from + k] }
}

inline fn merge_half(
  edit bytes: [u8],
  at: Int,
  vector: Vector,
  from: Int,
  masks: ProofOnly<Masks>,
  ideal: ProofOnly<List<u8>>,
) {
  require 0 <= at <= bytes.size - window_size, 0 <= from <= window_size
  proved require is_draft_of(bytes, ideal), is_window(masks, ideal, at, vector, from)
  claim grows_toward(ideal, bytes, old bytes) and has_window(masks, at, bytes, ideal)

  for k in 0..window_size {
    invariant grows_toward(ideal, bytes, old bytes)

    bytes[at + k] |= vector[from + k]
  }
}
