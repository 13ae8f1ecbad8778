// Shapes that the random layouts are too small for, or could miss.

import weaver { Layout, Rate, Sensor, Span }
import ./model
import ./samples { link_of }

fn layout_of(payload_size: Int, groups: [(Int, Int, Rate)]) -> Layout {
  var sensors = List<Sensor>()
  for (count, width, rate) in groups {
    for _ in 0..count {
      sensors.push(Sensor { name: "s{sensors.size}", width, rate })
    }
  }

  weaver.plan(link_of(payload_size), sensors)
}

// Compares the frames with the model's, and then loses the second frame and separates the rest.
fn expect_round_trip(layout: Layout, first: Int, count: Int) {
  var sent = model.true_frames(layout, first, first + count), arrived = Set<Int>()
  for i in 0..count {
    frame = sent.chunk(i, layout.frame_size())
    expect frame[8..frame.size - 4] == model.true_payload(layout, first + i)
    if i != 1 { arrived.add(first + i) }
  }

  sent.remove_range(layout.frame_size(), 2 * layout.frame_size())
  capture = layout.separate(sent)
  expect capture.frames == Span { first, end: first + count }
  model.expect_capture(layout, capture, arrived)
}

test "every width, with a row that's full of it and with a byte to spare" {
  (width, count, spare) = (each(1..=17), each(1, 2, 3, 17), each(0, 1))
  expect_round_trip(layout_of(2 * (count * width + spare), [(count, width, Rate.hz(2))]), 3, 45)
}

test "a pass that takes several blocks" {
  groups = [
    (2, 3, Rate.hz(8)),
    (9, 2, Rate.hz(1)),
    (1, 40, Rate.hz(1)),
    (20, 1, Rate.once_in(4s)),
    (3, 4, Rate.once_in(512s)),
  ]

  expect_round_trip(layout_of(4096, groups), 500, 600)
}

test "the largest payload, with the slowest sensor, at the last counters" {
  groups = [(2, 2, Rate.hz(64)), (1, 10_000, Rate.hz(1)), (3, 1, Rate.once_in(1s * (1 << 39)))]
  expect_round_trip(layout_of(1 << 20, groups), each(0, (1 << 39) - 2, (1 << 40) - 4), 4)
}
