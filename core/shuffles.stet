// The vector code that runs a band's masks. `band` explains the steps.
//
// A tile is two square matrices, one in each half of a 32-byte vector, since byte shuffles don't
// cross the halves. Only whole tiles are moved. So a block has a spare window after its payloads,
// which stands in for every window beyond them, and a series has spare bytes at its end.

import ./band { Band, Mask, window_size }

const vector_size = 2 * window_size

// A tile touches no more than this many bytes of a series.
pub const series_slack = vector_size

// There are more series than the processor's own prefetcher can follow.
const prefetch_distance = 128

type Vector = [u8; vector_size]

// A block is far smaller than this. The range lets the compiler drop the guards on addresses.
pub type Offset = Int where 0 <= it < 1 << 28

// Some tiles of one band. They begin at byte `start` of a block, and at `reading` of each series.
pub data Tiles { start: Offset, stride: Offset, count: Offset, reading: Size }

pub fn readings_per_tile(band: Band) -> Int { vector_size / band.unit * band.readings_per_window }

// Copies the band's readings from the block to their series.
pub fn pull(band: Band, tiles: Tiles, block: [u8], edit series: [List<u8>]) {
  match band.unit {
    1 => pull_tiles<16>(band, tiles, block, edit series)
    2 => pull_tiles<8>(band, tiles, block, edit series)
    4 => pull_tiles<4>(band, tiles, block, edit series)
    8 => pull_tiles<2>(band, tiles, block, edit series)
    else => pull_tiles<1>(band, tiles, block, edit series)
  }
}

simd fn pull_tiles<n>(band: Band, tiles: Tiles, block: [u8], edit series: [List<u8>]) {
  require block.size >= window_size

  spread = doubled(band.spread)
  for tile in 0..tiles.count {
    var rows = [[u8(0); vector_size]; n]
    for r in 0..n {
      low = window_at(tiles, 2 * n * tile + r, block.size)
      high = window_at(tiles, 2 * n * tile + n + r, block.size)
      rows[r] = shuffled(load(block, low, high), spread)
    }

    transpose<n>(edit rows)
    for r in 0..n {
      if band.columns.get(r) is some(column) {
        half = n * column.field_size
        at = tiles.reading * column.width + 2 * half * tile
        series[column.sensor].prefetch(at + prefetch_distance)
        edit target = series[column.sensor][at..at + series_slack]
        packed = shuffled(rows[r], doubled(column.squeeze))
        store_half(edit target, 0, packed, 0)
        store_half(edit target, half, packed, window_size)
      }
    }
  }
}

// Copies the band's readings from their series to the block, where their slots have to be 0.
pub fn push(band: Band, tiles: Tiles, series: [List<u8>], edit block: [u8]) {
  match band.unit {
    1 => push_tiles<16>(band, tiles, series, edit block)
    2 => push_tiles<8>(band, tiles, series, edit block)
    4 => push_tiles<4>(band, tiles, series, edit block)
    8 => push_tiles<2>(band, tiles, series, edit block)
    else => push_tiles<1>(band, tiles, series, edit block)
  }
}

simd fn push_tiles<n>(band: Band, tiles: Tiles, series: [List<u8>], edit block: [u8]) {
  require block.size >= window_size

  (gather, owned) = (doubled(band.gather), doubled(band.owned))
  for tile in 0..tiles.count {
    var rows = [[u8(0); vector_size]; n]
    for r in 0..n {
      if band.columns.get(r) is some(column) {
        half = n * column.field_size
        at = tiles.reading * column.width + 2 * half * tile
        series[column.sensor].prefetch(at + prefetch_distance)
        source = series[column.sensor][at..at + series_slack]
        rows[r] = shuffled(load(source, 0, half), doubled(column.stretch))
      }
    }

    transpose<n>(edit rows)
    for r in 0..n {
      low = window_at(tiles, 2 * n * tile + r, block.size)
      high = window_at(tiles, 2 * n * tile + n + r, block.size)
      (others, ours) = (load(block, low, high), shuffled(rows[r], gather))
      for k in 0..vector_size { rows[r][k] = others[k] | (ours[k] & owned[k]) }
    }

    // A window can reach into the next, with stale bytes. Storing them in order mends that.
    for r in 0..n {
      store_half(edit block, window_at(tiles, 2 * n * tile + r, block.size), rows[r], 0)
    }

    for r in 0..n {
      store_half(
        edit block,
        window_at(tiles, 2 * n * tile + n + r, block.size),
        rows[r],
        window_size,
      )
    }
  }
}

// Returns where a window starts, or where the spare one does if it's beyond the payloads.
inline fn window_at(tiles: Tiles, window: Int, block_size: Size) -> Int {
  min(tiles.start + window * tiles.stride, block_size - window_size)
}

// Zipping the first half of the rows with the second, log n times, transposes the matrix.
inline fn transpose<n>(edit rows: [Vector; n]) {
  for round in 0..4 {
    if 1 << round < n {
      before = copy rows
      for r in 0..n / 2 {
        rows[2 * r] = zipped<n>(before[r], before[r + n / 2], 0)
        rows[2 * r + 1] = zipped<n>(before[r], before[r + n / 2], window_size / 2)
      }
    }
  }
}

// In each half, takes units from `a` and `b` in turn, starting at byte `from` of both.
inline fn zipped<n>(a: Vector, b: Vector, from: Int) -> Vector {
  unit = window_size / n
  var out = [u8(0); vector_size]
  for k in 0..vector_size {
    source = (k & window_size) + from + k % window_size / (2 * unit) * unit + k % unit
    out[k] = if k / unit % 2 == 0 { a[source] } else { b[source] }
  }

  out
}

inline fn shuffled(bytes: Vector, mask: Vector) -> Vector {
  var out = [u8(0); vector_size]
  for k in 0..vector_size { out[k] = bytes[(k & window_size) + Int(mask[k] & 15)] }
  out
}

inline fn doubled(mask: Mask) -> Vector { load(mask, 0, 0) }

inline fn load(bytes: [u8], low: Int, high: Int) -> Vector {
  require 0 <= low <= bytes.size - window_size, 0 <= high <= bytes.size - window_size

  var out = [u8(0); vector_size]
  for k in 0..window_size { out[k] = bytes[low + k] }
  for k in 0..window_size { out[window_size + k] = bytes[high + k] }
  out
}

inline fn store_half(edit bytes: [u8], at: Int, vector: Vector, from: Int) {
  require 0 <= at <= bytes.size - window_size

  for k in 0..window_size { bytes[at + k] = vector[from + k] }
}
