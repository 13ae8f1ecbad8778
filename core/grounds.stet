// Says what has to be true of the sensors when they're refused. Nothing here runs.

import ./parts { Part, are_parts_of, share_no_byte }
import ./rate { Rate }
import ./refusal { Cause, Refusal, Shortfall }
import ./schedule { Link, Sensor, has_rate }
import ./slot { PayloadSize, max_frames }

// Whether each sensor's parts keep the rules, in the spec's own terms. It knows nothing of the
// search.
pub spec fn is_arrangement(parts: [List<Part>], link: Link, sensors: [Sensor]) -> Bool {
  parts.size == sensors.size and share_no_byte(parts) and every i, own in parts {
    are_parts_of(own, sensors[i].width)
      and (sensors[i].may_split or own.size == 1)
      and every part in own {
        has_rate(part.slot, sensors[i].rate, link) and part.slot.is_never_cut(link.payload_size)
      }
  }
}

pub spec fn can_be_placed(link: Link, sensors: [Sensor]) -> Bool {
  opaque
  any parts: List<List<Part>> { is_arrangement(parts, link, sensors) }
}

pub spec fn is_justified(refusal: Refusal, link: Link, sensors: [Sensor]) -> Bool {
  match refusal {
    :duplicate_name(name) => any i in 0..sensors.size {
      sensors[i].name == name and any j in 0..i { sensors[j].name == name }
    }
    :no_room(shortfall) => shortfall.payload_size == link.payload_size
      and is_cause(shortfall.cause, link, sensors)
      and has_remedies(shortfall, link, sensors)
    :uneven_payload(_) => have_good_names_and_rates(sensors, link.frame_rate)
      and any i, sensor in sensors {
        is_at_fault(sensor, refusal, link) and is_fastest(sensors, i)
      }
    else => any sensor in sensors { is_at_fault(sensor, refusal, link) }
  }
}

pub spec fn have_good_names_and_rates(sensors: [Sensor], frame_rate: Rate) -> Bool {
  every i, sensor in sensors {
    sensor.rate.is_related_to(frame_rate)
      and not is_too_slow(sensor.rate, frame_rate)
      and every j in 0..i { sensors[j].name != sensor.name }
  }
}

spec fn is_too_slow(rate: Rate, frame_rate: Rate) -> Bool {
  any frames: Int {
    frames >= max_frames and rate.has_cadence(frame_rate, 1, frames)
  }
}

// Whether this is the index of the fastest sensor, or of the first listed among equals.
pub spec fn is_fastest(sensors: [Sensor], index: Int) -> Bool {
  sensors.get(index) is some(own) and every i, other in sensors {
    if i < index {
      own.rate.is_faster_than(other.rate)
    } else {
      not other.rate.is_faster_than(own.rate)
    }
  }
}

pub spec fn is_at_fault(sensor: Sensor, refusal: Refusal, link: Link) -> Bool {
  Link { payload_size, frame_rate } = link
  match refusal {
    :unrelated_rate(told) => told.sensor == sensor.name
      and told.rate == sensor.rate
      and told.frame_rate == frame_rate
      and not sensor.rate.is_related_to(frame_rate)
    :too_slow(name) => name == sensor.name and is_too_slow(sensor.rate, frame_rate)
    :uneven_payload(told) => told.sensor == sensor.name
      and told.payload_size == payload_size
      and told.readings_per_frame > 0
      and sensor.rate.has_cadence(frame_rate, told.readings_per_frame, 1)
      and payload_size % told.readings_per_frame != 0
    :duplicate_name(_) | :no_room(_) => false
  }
}

pub spec fn is_cause(cause: Cause, link: Link, sensors: [Sensor]) -> Bool {
  excess = sensors.sum(sensor => bytes_wanted(sensor, link)) - link.payload_size * max_frames
  match cause {
    :too_many_bytes(per_frame) => excess > 0
      and not can_be_placed(link, sensors)
      and any exact: i128 {
        exact == excess and identical(per_frame, F64(exact) / F64(max_frames))
      }
    :fragmented => excess <= 0 and not can_be_placed(link, sensors)
    :search_limit(_) => true
  }
}

// How many bytes a sensor sends in `max_frames` frames, which is a whole number of its periods.
pub spec fn bytes_wanted(sensor: Sensor, link: Link) -> Int {
  (rate, frame_rate) = (sensor.rate, link.frame_rate)
  readings =
    max_frames * rate.count * frame_rate.per.micros() / (frame_rate.count * rate.per.micros())
  sensor.width * readings
}

pub spec fn has_remedies(shortfall: Shortfall, link: Link, sensors: [Sensor]) -> Bool {
  can_be_placed(link, without(sensors, shortfall.left_out))
    and if shortfall.payload_size_that_fits is some(size) { is_enough(size, link, sensors) }
}

pub spec fn without(sensors: [Sensor], names: [Text]) -> List<Sensor> {
  sensors.filter(sensor => not names.has(sensor.name))
}

pub spec fn is_enough(size: Int, link: Link, sensors: [Sensor]) -> Bool {
  PayloadSize.of(size) is some(larger)
    and larger > link.payload_size
    and can_be_placed(Link { ..link, payload_size: larger }, sensors)
}

// A multiple of the fastest sensor's readings per frame is a multiple of every sensor's.
pub proof fn named_multiples_are_even(
  number: Int,
  link: Link,
  sensors: [Sensor],
  payload_size: PayloadSize,
) {
  require number > 0,
    payload_size % number == 0,
    have_good_names_and_rates(sensors, link.frame_rate)
  require any i, sensor in sensors {
    sensor.rate.has_cadence(link.frame_rate, number, 1) and is_fastest(sensors, i)
  }

  claim every sensor in sensors {
    every readings: Int {
      if readings > 0 and sensor.rate.has_cadence(link.frame_rate, readings, 1) {
        payload_size % readings == 0
      }
    }
  } by {
    // The smaller of two powers of two divides the larger.
    prove number.is_power_of_two() and readings.is_power_of_two()
  }
}
