// The grids of random missions are compared with the model's in `model.expect_capture`.

import codec
import weaver {
  Capture, Grid, GridError, Link, Rate, Receiver, Sensor, Series, Span, TooManyMissing, WrongFiller,
}
import ./feeding { Call, feed_and_visit }
import ./model { true_frames }
import ./samples { small_layout, span, spectrum_layout }

fn hex(text: Str) -> List<u8> {
  codec.from_hex(text.replace(" ", "")) else panic("it isn't hex")
}

// A row is + if it was received, and - if it's filler.
fn flags(rows: Str) -> List<Bool> { rows.bytes.map(row => row == '+') }

// Wheel reading n is n + 1, and heat reading n is 0x14 + n.
fn frame(counter: Int) -> List<u8> {
  wheel: List<u8> = [0, u8(2 * counter + 1), 0, u8(2 * counter + 2)]
  heat: List<u8> = if counter % 2 == 0 { [u8(0x14 + counter / 2)] } else { [] }
  small_layout().weave(span(counter, counter + 1), [wheel, heat])
}

fn capture_of(counters: [Int], expected: Span? = none) -> Capture {
  small_layout().separate(counters.flat_map(frame), expected)
}

test "a lost frame's rows are filler, and the later rows stay in their places" {
  capture = capture_of([0, 2], span(0, 3))
  expect capture.series[0].grid(hex("7FFF"))
    == Grid { first: 0, bytes: hex("0001 0002 7FFF 7FFF 0005 0006"), received: flags("++--++") }
  expect capture.series[1].grid(hex("FF"))
    == Grid { first: 0, bytes: hex("14 15"), received: flags("++") }
}

test "a reading that equals the filler is still received, and asking changes nothing" {
  wheel = capture_of([0, 2], span(0, 3)).series[0]
  _ = wheel.grid(hex("7FFF"))
  expect wheel.grid(hex("0002"))
    == Grid { first: 0, bytes: hex("0001 0002 0002 0002 0005 0006"), received: flags("++--++") }
  expect wheel.count() == 4 and wheel.bytes == hex("0001 0002 0005 0006")
  expect wheel.gaps().map(gap => gap.readings) == [span(2, 4)]
}

test "gaps at either end of an expected span are filled" {
  capture = capture_of([11], span(10, 14))
  rows = hex("7FFF 7FFF 0017 0018 7FFF 7FFF 7FFF 7FFF")
  expect capture.series[0].grid(hex("7FFF"))
    == Grid { first: 20, bytes: rows, received: flags("--++----") }
  expect capture.series[1].grid(hex("FF"))
    == Grid { first: 5, bytes: hex("FF FF"), received: flags("--") }
}

test "with no span expected, a grid has just the rows that its series covers, if any" {
  capture = capture_of([11])
  expect capture.series[0].grid(hex("7FFF"))
    == Grid { first: 22, bytes: hex("0017 0018"), received: flags("++") }
  expect capture.series[1].grid(hex("FF")) == Grid { first: 6, bytes: [], received: [] }
}

fn refusal_of(series: Series, filler: [u8]) -> GridError {
  _ = series.grid(filler) catch refusal { return refusal }
  panic("the grid wasn't refused")
}

test "a filler of the wrong size is refused, with the sensor's name and both sizes" {
  (wheel, given) = (capture_of([0, 2], span(0, 3)).series[0], each(0, 1, 4))
  expect refusal_of(wheel, List.filled(given, u8(0)))
    == :wrong_filler(WrongFiller { sensor: "wheel", width: 2, given })
}

test "a filler of the wrong size is refused even if there's no gap, or no row" {
  heat = each(capture_of([0, 2], span(0, 3)), capture_of([11])).series[1]
  refusal = refusal_of(heat, hex("7FFF"))
  expect refusal == :wrong_filler(WrongFiller { sensor: "heat", width: 1, given: 2 })
  expect "{refusal}" == "a reading of heat has 1 byte, but the filler has 2"
}

fn wheel_grid(capture: Capture) -> Grid { capture.series[0].grid(hex("7FFF")) }

test "a receiver's grids join up into the grid of the whole pass, whether owned or lent" {
  var receiver = Receiver(small_layout())
  call = each(Call.all)
  var grids =
    [0, 1, 4].map(counter => feed_and_visit(edit receiver, call, frame(counter), wheel_grid))
  grids.push(wheel_grid(receiver.finish(6)))
  expect grids.map(grid => grid.first) == [0, 2, 4, 10]
  expect grids.map(grid => grid.received.size) == [2, 2, 6, 2]

  whole = wheel_grid(capture_of([0, 1, 4], span(0, 6)))
  expect whole.bytes == hex("0001 0002 0003 0004 7FFF 7FFF 7FFF 7FFF 0009 000A 7FFF 7FFF")
  expect whole.received == flags("++++----++--")
  expect grids.flat_map(grid => grid.bytes) == whole.bytes
  expect grids.flat_map(grid => grid.received) == whole.received
}

test "a split reading is one row, which is all filler if any part was lost" {
  layout = spectrum_layout()
  spectra = concat(["infrared", "lost one", "daylight"])
  var signal = layout.weave(span(0, 12), [List.filled(24, u8(0)), spectra])
  signal.remove_range(5 * layout.frame_size(), 6 * layout.frame_size())
  grid = layout.separate(signal, span(0, 12)).series[1].grid("????????")
  expect grid.first == 0 and grid.received == flags("+-+")
  expect grid.bytes == "infrared????????daylight".bytes
}

test "an hour's grid has filler for just the ten minutes that were lost" {
  layout = weaver.plan(Link { payload_size: 32, frame_rate: Rate.hz(8) }, [
    Sensor { name: "wheel", width: 2, rate: Rate.hz(128) },
  ])

  sent = List.filled_by(2 * 460_800, i => u8(i % 251))
  var signal = layout.weave(span(0, 28_800), [sent])
  signal.remove_range(9600 * layout.frame_size(), 14_400 * layout.frame_size())
  grid = wheel_grid(layout.separate(signal, span(0, 28_800)))
  expect grid.first == 0
  expect grid.received == List.filled_by(460_800, row => not (153_600 <= row <= 230_399))
  expect grid.bytes
    == concat([sent[..2 * 153_600], hex("7FFF").repeat(76_800), sent[2 * 230_400..]])
}

test "the gap that a wild counter makes is refused, and not filled" {
  wild = each(1 << 30, small_layout().frame_limit() - 1)
  signal = frame(0) + true_frames(small_layout(), wild, wild + 1)
  var receiver = Receiver(small_layout())
  wheel = each(small_layout().separate(signal), receiver.receive(signal)).series[0]
  refusal = refusal_of(wheel, hex("7FFF"))
  missing = 2 * (wild - 1)
  expect refusal
    == :too_many_missing(TooManyMissing { sensor: "wheel", missing, fill_limit: 256 << 20 })
  expect "{refusal}"
    == "wheel is missing {missing.with_commas()} readings, "
      + "whose rows would take more than the fill_limit of 268,435,456 bytes"
  expect wheel.grid(hex("FF")) fails :wrong_filler(_)
}

test "the limit counts the filler rows and their flags, and not what was received" {
  capture = capture_of([0, 2], span(0, 3))
  expect capture.series[0].grid(hex("7FFF"), fill_limit: 6) == wheel_grid(capture)
  expect capture.series[0].grid(hex("7FFF"), fill_limit: 5) fails :too_many_missing(_)
  expect capture.series[1].grid(hex("FF"), fill_limit: 0).bytes == hex("14 15")
}
