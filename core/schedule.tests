import random
import ../tests/samples { link_of }

fn sensor(name: Str, width: Int, rate: Rate) -> Sensor { Sensor { name, width, rate } }

fn refusal_text(link: Link, sensors: [Sensor], search_limit: Size = 1000) -> Text {
  _ = Schedule.new(link, sensors, search_limit) catch e { return "{e}" }
  "placed"
}

fn orbiter() -> List<Sensor> {
  [
    sensor("battery", 3, Rate.once_in(2s)),
    sensor("wheel", 2, Rate.hz(16)),
    sensor("bus", 1, Rate.hz(4)),
  ]
}

test "each sensor's period follows from its rate" {
  expect Schedule.new(link_of(20, hz: 4), orbiter(), 0).slots == [
    Slot { offset: 12, width: 3, period: 160 },
    Slot { offset: 0, width: 2, period: 5 },
    Slot { offset: 2, width: 1, period: 20 },
  ]
}

test "a payload can be filled to its last byte, or left empty" {
  expect refusal_text(link_of(8, hz: 4), [sensor("a", 2, Rate.hz(16))]) == "placed"
  expect refusal_text(link_of(8, hz: 4), []) == "placed"
}

test "too many bytes are counted, with two ways out" {
  expect refusal_text(link_of(8, hz: 4), orbiter())
    == "a payload of 8 bytes is 1.375 short of what the sensors need per frame; "
      + "use a payload of 20 bytes, or leave out battery, bus"
}

test "a reading that's wider than the space between fast ones is explained" {
  expect refusal_text(link_of(16, hz: 4), orbiter())
    == "a payload of 16 bytes has enough bytes, but not next to each other where they're needed; "
      + "use a payload of 20 bytes, or leave out battery"
}

test "a search that gave up doesn't say that there's no way" {
  sensors = List.filled_by(6, i => sensor("s{i}", if i < 2 { 3 } else { 2 }, Rate.hz(2)))
  expect refusal_text(link_of(7, hz: 4), sensors) == "placed"
  expect refusal_text(link_of(7, hz: 4), sensors, 0)
    == "no way to fill a payload of 7 bytes was found within a search_limit of 0; "
      + "use a payload of 8 bytes, or leave out s5"
}

test "a long list of sensors to leave out is cut short in the message" {
  expect refusal_text(link_of(2, hz: 4), List.filled_by(9, i => sensor("s{i}", 1, Rate.hz(4))))
    == "a payload of 2 bytes is 7 short of what the sensors need per frame; "
      + "use a payload of 9 bytes, or leave out s2, s3, s4, s5, s6 and 2 more"
}

test "a fast sensor that fits nowhere doesn't take the others out with it" {
  sensors = [
    sensor("gyro", 3, Rate.hz(32)),
    sensor("bus", 4, Rate.hz(4)),
    sensor("heat", 4, Rate.hz(4)),
  ]

  expect refusal_text(link_of(16, hz: 4), sensors)
    == "a payload of 16 bytes is 16 short of what the sensors need per frame; "
      + "use a payload of 56 bytes, or leave out gyro"
}

test "a set can be too large for any payload" {
  sensors = [sensor("camera", max_payload_size, Rate.hz(4)), sensor("bus", 1, Rate.hz(4))]
  expect refusal_text(link_of(8, hz: 4), sensors)
    == "a payload of 8 bytes is 1048569 short of what the sensors need per frame; "
      + "leave out camera, since no payload of up to 1048576 bytes was found to fit"
}

test "the slightest excess is refused as one" {
  rare = sensor("rare", 1, Rate.once_in(250ms * (1 << 39)))
  sensors = [sensor("all", 1, Rate.hz(4 << 20)), rare]
  expect Schedule.new(link_of(max_payload_size, hz: 4), sensors, 0) fails :no_room(Shortfall {
    cause: :too_many_bytes(_),
    ..,
  })
}

test "sensors that no arrangement could help are named" {
  expect refusal_text(link_of(8, hz: 4), [sensor("a", 1, Rate.hz(4)), sensor("a", 1, Rate.hz(8))])
    == "two sensors are named a"
  expect refusal_text(link_of(8, hz: 4), [sensor("a", 1, Rate.hz(12))])
    == "the rate of a, 12 Hz, isn't the frame rate of 4 Hz times or divided by a power of two"
  expect refusal_text(link_of(8, hz: 4), [sensor("a", 1, Rate.once_in(250ms * (1 << 40)))])
    == "the frame counter would run out before a is read twice"
  expect refusal_text(link_of(20, hz: 4), [sensor("a", 1, Rate.hz(32))])
    == "a is read 8 times a frame, so even spacing needs a payload that's a multiple of 8 bytes, "
      + "and 20 isn't"
}

fn gyro_and_wheel() -> List<Sensor> {
  [sensor("gyro", 1, Rate.hz(4)), sensor("wheel", 1, Rate.hz(16))]
}

test "an uneven payload is blamed on the first of the fastest sensors" {
  told = "wheel is read 16 times a frame, so even spacing needs a payload that's a multiple of "
    + "16 bytes, and 18 isn't"
  expect refusal_text(link_of(18), gyro_and_wheel()) == told
  expect refusal_text(link_of(18), gyro_and_wheel() + [sensor("flag", 1, Rate.hz(16))]) == told
  expect refusal_text(link_of(32), gyro_and_wheel()) == "placed"
}

test "a sensor that's too fast for the largest payload is told that none will do" {
  wheel = sensor("wheel", 1, Rate.hz(2_097_152))
  size = each(8, 1_048_576)
  expect refusal_text(link_of(size), [wheel])
    == "wheel is read 2097152 times a frame, so no payload of up to 1048576 bytes will do"

  // It has an uneven payload's place among the refusals.
  expect refusal_text(link_of(size), [wheel, wheel]) == "two sensors are named wheel"
  expect refusal_text(link_of(size), [wheel, sensor("sun", 1, Rate.hz(3))])
    .starts_with("the rate of sun")
}

test "a sensor that just suits the largest payload is told to use it" {
  wheel = sensor("wheel", 1, Rate.hz(1_048_576))
  expect refusal_text(link_of(8), [wheel])
    == "wheel is read 1048576 times a frame, so even spacing needs a payload that's a multiple of "
      + "1048576 bytes, and 8 isn't"
  expect refusal_text(link_of(1_048_576), [wheel]) == "placed"
}

test "an unrelated rate is reported ahead of an uneven payload" {
  expect refusal_text(link_of(18), gyro_and_wheel() + [sensor("sun", 1, Rate.hz(3))])
    == "the rate of sun, 3 Hz, isn't the frame rate of 1 Hz times or divided by a power of two"
}

// Each is read from once in four frames to 32 times a frame.
fn any_related_sensors(edit rng: random.Rng) -> List<Sensor> {
  List.filled_by(1 + rng.below(8), i => sensor("s{i}", 1, Rate.hz(1 << rng.below(8))))
}

test "any multiple of the number that a refusal names suits every sensor" (seed: u32) {
  var rng = random.new(seed)
  sensors = any_related_sensors(edit rng)
  _ = Schedule.new(link_of(1 + rng.below(64), hz: 4), sensors, 0) catch refusal {
    :uneven_payload(told) = refusal else return
    most = max_payload_size / told.readings_per_frame
    for times in [1, 2, 3, 1 + rng.below(most), most] {
      expect not refusal_text(link_of(times * told.readings_per_frame, hz: 4), sensors)
        .contains("even spacing")
    }

    expect told.sensor == sensors.sorted_by(one => -one.rate.count)[0].name
  }
}

test "a refusal names no payload that can't exist, and says so if none will do" (seed: u32) {
  var rng = random.new(seed)
  frame_rate = Rate.once_in(1s * (1 << rng.below(32)))
  link = Link { payload_size: 1 + rng.below(1 << rng.below(21)), frame_rate }
  sensors = List.filled_by(1 + rng.below(3), i => {
    per = frame_rate.per / [1, frame_rate.per.seconds()][rng.below(2)]
    sensor("s{i}", 1 + rng.below(1 << rng.below(21)), Rate { count: 1 << rng.below(32), per })
  })

  _ = Schedule.new(link, sensors, 0) catch refusal {
    text = "{refusal}"
    words = text.words().list()
    for i in 1..words.size {
      if words[i].starts_with("bytes") and words[i - 1].to_int() is some(size) {
        expect PayloadSize.of(size) is not none
      }
    }

    if refusal is :uneven_payload(told) {
      expect text.contains("no payload") == (PayloadSize.of(told.readings_per_frame) is none)
      expect text.starts_with("{told.sensor} is read {told.readings_per_frame} times a frame")
    }
  }
}

test "the first sensor that no payload could help is reported, whatever the payload" (seed: u32) {
  var rng = random.new(seed), sensors = any_related_sensors(edit rng)
  var faults: List<(List<Sensor>, Text)> = [
    (List.filled(2, sensor("twin", 1, Rate.hz(8))), "two sensors are named twin"),
    ([sensor("odd", 1, Rate.hz(12))], "the rate of odd"),
    ([sensor("slow", 1, Rate.once_in(250ms * (1 << 40)))], "before slow is read twice"),
  ]

  rng.shuffle(edit faults)
  var at = 0
  for (culprits, _) in faults[..1 + rng.below(3)] {
    for culprit in culprits {
      at += rng.below(sensors.size - at + 1)
      sensors.insert(at, culprit)
      at += 1
    }
  }

  expect refusal_text(link_of(1 + rng.below(64), hz: 4), sensors).contains(faults[0].1)
}

test "both remedies work, and no smaller payload would" (shapes: List<(u8, u8)>, rows: u8) {
  sensors = List.filled_by(min(shapes.size, 10), i => {
    sensor("s{i}", 1 + shapes[i].0 % 6, Rate.hz(1 << (shapes[i].1 % 5)))
  })

  payload_size = 4 * (1 + Int(rows % 8))
  _ = Schedule.new(link_of(payload_size, hz: 4), sensors, 100_000) catch :no_room(shortfall) {
    enough = shortfall.payload_size_that_fits else panic("ten small sensors fit in some payload")
    expect refusal_text(link_of(enough, hz: 4), sensors, 100_000) == "placed"
    expect refusal_text(link_of(enough - 1, hz: 4), sensors, 100_000) != "placed"

    others = sensors.filter(each => not shortfall.left_out.has(each.name))
    expect refusal_text(link_of(payload_size, hz: 4), others, 100_000) == "placed"
  }
}

fn are_sound_slots(link: Link, sensors: [Sensor], slots: [Slot]) -> Bool {
  is_sound(link, sensors, slots.map(own => [Part { first_byte: 0, slot: own }]))
}

test "no sensor is left out that has room beside the others" (seed: u32) {
  var rng = random.new(seed)
  link = link_of(8 * (1 + rng.below(3)), hz: 4)
  sensors = List.filled_by(1 + rng.below(12), i => {
    sensor("s{i}", 1 + rng.below([3, 8, 26][rng.below(3)]), Rate.hz(1 << rng.below(6)))
  })

  _ = Schedule.new(link, sensors, 100_000) catch :no_room(shortfall) {
    // The others are placed again without taking a choice back, so no limit can refuse them.
    others = Schedule.new(link, sensors.filter(one => not shortfall.left_out.has(one.name)), 0)
    for named in sensors.filter(one => shortfall.left_out.has(one.name)) {
      period = link.payload_size * link.frame_rate.count / named.rate.count
      for offset in 0..period - named.width + 1 {
        slots = others.slots + [Slot { offset, width: named.width, period }]
        expect not are_sound_slots(link, others.sensors + [named], slots)
      }
    }
  }
}

test "the final check rejects slots that break any rule" {
  link = link_of(8, hz: 4)
  sensors = [sensor("a", 2, Rate.hz(4)), sensor("b", 2, Rate.hz(2))]
  first = Slot { offset: 0, width: 2, period: 8 }
  expect are_sound_slots(link, sensors, [first, Slot { offset: 10, width: 2, period: 16 }])
  expect not are_sound_slots(link, sensors, [first])
  expect not are_sound_slots(link, sensors, [first, Slot { offset: 9, width: 2, period: 16 }])
  expect not are_sound_slots(link, sensors, [first, Slot { offset: 2, width: 1, period: 16 }])
  expect not are_sound_slots(link, sensors, [first, Slot { offset: 2, width: 2, period: 32 }])
  expect not are_sound_slots(link, sensors[1..], [Slot { offset: 7, width: 2, period: 16 }])
}

test "the final check rejects parts that break any rule" {
  link = link_of(8, hz: 4)
  marked = Sensor { name: "a", width: 4, rate: Rate.hz(2), may_split: true }
  first = Part { first_byte: 0, slot: Slot { offset: 1, width: 2, period: 16 } }
  last = Part { first_byte: 2, slot: Slot { offset: 9, width: 2, period: 16 } }
  expect is_sound(link, [marked], [[first, last]])
  expect not is_sound(link, [Sensor { ..marked, may_split: false }], [[first, last]])
  for parts in [
    List<Part>(),
    [first],
    [last],
    [last, first],
    [first, Part { ..last, first_byte: 1 }],
  ] {
    expect not is_sound(link, [marked], [parts])
  }

  for (offset, width, period) in [(2, 2, 16), (7, 2, 16), (9, 3, 16), (9, 2, 32)] {
    wrong = Part { ..last, slot: Slot { offset, width, period } }
    expect not is_sound(link, [marked], [[first, wrong]])
  }

  // Here the second sensor shares a byte with the first part only.
  other = Part { first_byte: 0, slot: Slot { offset: 18, width: 1, period: 32 } }
  expect not is_sound(link, [marked, sensor("b", 1, Rate.hz(1))], [[first, last], [other]])
}
