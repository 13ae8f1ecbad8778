import random
import weaver { Cause, Layout, Part, Rate, Sensor, Shortfall, Span }
import ./model
import ./plan { shortfall_of }
import ./samples { link_of, once_in, star_sensors }

fn expect_refused(
  payload_size: Int,
  sensors: [Sensor],
  cause: Cause,
  enough: Int,
  left_out: [Text],
) {
  expect shortfall_of(payload_size, sensors)
    == Shortfall { cause, payload_size, left_out, payload_size_that_fits: enough }
}

fn frame_count(layout: Layout, sensor: Int) -> Int {
  size = layout.schedule.link.payload_size
  layout.schedule.parts[sensor].chunks_by(part => part.slot.offset / size).size
}

test "a tracker and a fix are split between the wheels, and the fix keeps to one frame" {
  layout = weaver.plan(link_of(1024), star_sensors())
  expect layout.schedule.parts.map(parts => parts.size) == [1, 1, 1, 1, 4, 6]
  expect frame_count(layout, 5) == 1
  expect shortfall_of(576, star_sensors()) is none
  expect_refused(512, star_sensors(), :too_many_bytes(44.0), 576, ["tracker", "fix"])
}

test "a reading that isn't marked still has to be whole" {
  expect_refused(1024, star_sensors(false), :fragmented, 3584, ["fix"])

  gyro = Sensor { name: "gyro", width: 2, rate: Rate.hz(2), may_split: true }
  clock = Sensor { name: "clock", width: 4, rate: Rate.hz(1) }
  expect_refused(8, [gyro, clock], :fragmented, 12, ["clock"])
  expect shortfall_of(8, [gyro, Sensor { ..clock, may_split: true }]) is none
}

test "of one rate, a sensor that may be split is the one that's left out" {
  marked = Sensor { name: "marked", width: 7, rate: Rate.hz(1), may_split: true }
  plain = Sensor { name: "plain", width: 2, rate: Rate.hz(1) }
  expect_refused(8, [marked, plain], :too_many_bytes(1.0), 9, ["marked"])
}

test "the rules on names, rates and uneven payloads stand" {
  marked = Sensor { name: "a", width: 1, rate: Rate.hz(4), may_split: true }
  expect weaver.plan(link_of(8), [marked, marked]) fails :duplicate_name("a")
  expect weaver.plan(link_of(8), [Sensor { ..marked, rate: Rate.hz(3) }]) fails :unrelated_rate(_)
  expect weaver.plan(link_of(6), [marked]) fails :uneven_payload(_)
}

// Plans the sensors, and expects all that this many frames carry to come back.
fn expect_round_trip(payload_size: Int, count: Int, sensors: [Sensor]) {
  (layout, frames) = (weaver.plan(link_of(payload_size), sensors), Span { first: 0, end: count })
  readings = model.true_readings(layout, frames)
  capture = layout.separate(layout.weave(frames, readings), frames)
  for i, series in capture.series { expect series.count() > 0 and series.bytes == readings[i] }
}

test "five sensors that use a third of the link are placed" {
  expect_round_trip(1024, 4096, [
    once_in(2s, "heat", 1),
    once_in(2s, "spectrum", 512, may_split: true),
    once_in(64s, "status", 800),
    once_in(2048s, "image", 131_072, may_split: true),
    once_in(4096s, "log", 1024),
  ])
}

test "four sensors that use a quarter of the link are placed" {
  set_time_limit(120s)
  expect_round_trip(262_144, 128, [
    once_in(2s, "heat", 1),
    once_in(2s, "spectrum", 131_072, may_split: true),
    once_in(64s, "status", 200_000),
    once_in(128s, "log", 262_144),
  ])
}

// Each is read from once in 8 frames to 4 times a frame.
fn any_sensors(edit rng: random.Rng, odds_of_whole: Int) -> List<Sensor> {
  List.filled_by(1 + rng.below(6), i => {
    (rate, may_split) = (Rate { count: 1 << rng.below(6), per: 8s }, rng.below(4) >= odds_of_whole)
    Sensor { name: "s{i}", width: 1 + rng.below(if may_split { 12 } else { 4 }), rate, may_split }
  })
}

fn in_bytes(sensors: [Sensor]) -> List<Sensor> {
  sensors.flat_map(one => {
    if not one.may_split { return [one] }
    List.filled_by(one.width, n => Sensor { name: "{one.name}.{n}", width: 1, rate: one.rate })
  })
}

test "a set fits just when it would if each marked byte were a sensor" (seed: u32) {
  var rng = random.new(seed)
  (sensors, size) = (any_sensors(edit rng, 2), 4 * (1 + rng.below(5)))
  (told, plain) = (shortfall_of(size, sensors), shortfall_of(size, in_bytes(sensors)))
  expect (told is none) == (plain is none)
  expect told?.payload_size_that_fits == plain?.payload_size_that_fits
  if plain?.cause is not :search_limit(_) { expect told?.cause == plain?.cause }
}

// Their widths are whole eighths of the payload, so the first choice of slots often fails.
fn any_bulky_sensors(edit rng: random.Rng, payload_size: Int) -> List<Sensor> {
  List.filled_by(3 + rng.below(6), i => {
    once_in(2s * (1 << rng.below(4)), "s{i}", payload_size / 8 * (1 + rng.below(8)))
  })
}

test "sensors that are placed with no marks are placed with any" (seed: u32) {
  var rng = random.new(seed)
  for _ in 0..50 {
    size = [8, 16, 1 << 20][rng.below(3)]
    plain = any_bulky_sensors(edit rng, size)
    if shortfall_of(size, plain) is not none { continue }
    for _ in 0..4 {
      marked = plain.map(one => Sensor { ..one, may_split: rng.below(3) == 0 })
      expect shortfall_of(size, marked) is none
    }
  }
}

test "a higher limit finds the same layout, on either side of the default" {
  set_time_limit(120s)
  var rng = random.new(0), needed_the_default = 0
  for _ in 0..2000 {
    size = [8, 1 << 20][rng.below(2)]
    sensors =
      any_bulky_sensors(edit rng, size).map(one => Sensor { ..one, may_split: rng.below(3) == 0 })
    var found: List<List<Part>>? = none
    for limit in [0, 10, 99_999, 100_000, 100_001, 140_000] {
      layout = weaver.plan(link_of(size), sensors, limit) catch :no_room(_) {
        expect found is none
        continue
      }

      if found is none and limit == 100_000 { needed_the_default += 1 }
      expect found is none or found == layout.schedule.parts
      found = layout.schedule.parts
    }
  }

  expect needed_the_default > 0
}

test "if every sensor may be split, only too many bytes are refused" (seed: u32) {
  var rng = random.new(seed)
  (sensors, size) = (any_sensors(edit rng, 0), 4 * (1 + rng.below(8)))
  excess = sensors.sum(one => one.width * one.rate.count) - 8 * size
  wanted: Cause? = if excess > 0 { Cause.too_many_bytes(F64(excess) / 8.0) } else { none }
  expect shortfall_of(size, sensors, 0)?.cause == wanted
}

// Says which bytes of one period none of the other sensors ever uses. It counts on 8 frames being
// a whole number of every period.
fn free_bytes(layout: Layout, period: Int, except: Int?) -> List<Bool> {
  var is_free = List.filled(period, true)
  for i, parts in layout.schedule.parts {
    if i == except { continue }
    for part in parts {
      for start in part.slot.offset..8 * layout.schedule.link.payload_size by part.slot.period {
        for at in start..start + part.slot.width { is_free[at % period] = false }
      }
    }
  }

  is_free
}

test "a reading stays in one frame whenever one has enough bytes for it" (seed: u32) {
  var rng = random.new(seed)
  sensors = any_sensors(edit rng, 1).filter(one => one.rate.count <= 8 or one.width <= 2)
  size = shortfall_of(4, sensors)?.payload_size_that_fits else 4
  layout = weaver.plan(link_of(size), sensors)
  for i, sensor in sensors {
    if frame_count(layout, i) == 1 { continue }
    for frame in free_bytes(layout, layout.schedule.slots[i].period, i).chunks(size) {
      expect frame.count(is_free => is_free) < sensor.width
    }
  }
}

test "the others fit at once, and no sensor that's left out has room beside them" (seed: u32) {
  var rng = random.new(seed)
  (sensors, size) = (any_sensors(edit rng, 2), 4 * (1 + rng.below(4)))
  Shortfall { left_out, .. } = shortfall_of(size, sensors) else return
  others = weaver.plan(link_of(size), sensors.filter(one => not left_out.has(one.name)), 0)
  for named in sensors.filter(one => left_out.has(one.name)) {
    free = free_bytes(others, size * 8 / named.rate.count, none)
    if named.may_split {
      expect free.count(is_free => is_free) < named.width
    } else {
      for frame in free.chunks(size) {
        expect frame.split_where(is_free => not is_free).all(run => run.size < named.width)
      }
    }
  }
}
