// Gives each sensor a slot, or explains why it can't. The rules about slots are claims on Schedule.

import ./arithmetic { smaller_power_divides }
import ./bulk {
  a_stretch_has_its_first_reading, parts_share_the_stream, used_by, whole_periods_use_the_width,
}
import ./grounds {
  bytes_wanted, can_be_placed, have_good_names_and_rates, is_arrangement, is_at_fault, is_cause,
  is_enough, is_fastest, is_justified, without,
}
import ./packing { Packing, Spot, are_side_by_side, can_be_packed }
import ./parts { Part, are_kept_apart, are_parts_of, keep_apart, make_up_a_reading, share_no_byte }
import ./placement { Need }
import ./pouring
import ./rate { Cadence, Rate, cadence_of }
import ./refusal { Cause, Refusal, Shortfall, UnevenPayload, UnrelatedRate }
import ./slot {
  PayloadSize, Position, Slot, Width, apart_slots_never_overlap, are_apart, max_frames,
  max_payload_size, no_reading_is_cut,
}
import ./split_plan {
  Atom, are_atoms_of, are_hopeless, demands_of, is_atom_of, overflow, share_of, whole_slots,
}

part proofs/rows, proofs/schedule

// `width` is the size of one reading in bytes. With `may_split`, a reading can travel in several
// parts, in one frame or several.
pub data Sensor { name: Text, width: Width, rate: Rate, may_split: Bool = false }

// `payload_size` is how many bytes of each frame the sensors can use.
pub data Link { payload_size: PayloadSize, frame_rate: Rate }

pub type Schedule {
  pub readonly link: Link,
  pub readonly sensors: List<Sensor>,
  pub readonly parts: List<List<Part>>,  // Each sensor's, in the same order.
  pub readonly slots: List<Slot>,        // Each sensor's only slot, or that of its last part.
}
  claim @slots.size == @sensors.size and @parts.size == @sensors.size
  claim every i in 0..@slots.size { @is_split(i) or @slots[i].width == @sensors[i].width }
  claim every i in 0..@slots.size { has_rate(@slots[i], @sensors[i].rate, @link) }
  claim every i in 0..@slots.size { @slots[i].stays_in_frames(@link.payload_size) }
  claim every i in 0..@slots.size { @slots[i].keeps_step_with(@link.payload_size) }
  claim every i in 0..@slots.size { @parts[i].last()?.slot == @slots[i] }
  claim is_sound_plan(@link, @sensors, @parts)

// Whether the readings of the sensor at this index travel in more than one part.
pub fn Schedule.is_split(self, sensor: Size) -> Bool {
  require sensor < @parts.size

  @parts[sensor].size > 1
}

// All that's checked of the search's answers.
pub spec fn is_sound_plan(link: Link, sensors: [Sensor], parts: [List<Part>]) -> Bool {
  opaque
  parts.size == sensors.size
    and (every i, own in parts { are_sound_parts(own, sensors[i], link) })
    and keep_apart(parts)
}

pub spec fn are_sound_parts(parts: [Part], sensor: Sensor, link: Link) -> Bool {
  are_parts_of(parts, sensor.width)
    and (sensor.may_split or parts.size == 1)
    and has_rate(parts[0].slot, sensor.rate, link)
    and parts[0].slot.keeps_step_with(link.payload_size)
    and every part in parts { part.slot.stays_in_frames(link.payload_size) }
}

// The slot's period times the readings in a second is the payload bytes in a second.
pub spec fn has_rate(slot: Slot, rate: Rate, link: Link) -> Bool {
  slot.period * rate.count * link.frame_rate.per.micros()
    == link.payload_size * link.frame_rate.count * rate.per.micros()
}

pub fn Schedule.new(link: Link, sensors: [Sensor], search_limit: Size) -> Schedule fails Refusal {
  claim if succeeds { result.link == link and result.sensors == sensors }
  claim if succeeds { is_arrangement(result.parts, link, sensors) }
  claim if fails refusal { is_justified(refusal, link, sensors) }

  cadences = checked_cadences(sensors, link)
  check_even_spacing(link, sensors, cadences)
  parts = find_parts(link, sensors, cadences, search_limit)
  check_parts(link, sensors, parts)
  Schedule { link, sensors, slots: parts.map(own => own[own.size - 1].slot), parts }
}

spec fn are_cadences_of(cadences: [Cadence], sensors: [Sensor], link: Link) -> Bool {
  cadences.size == sensors.size
    and every i, sensor in sensors { is_cadence_of(cadences[i], sensor, link) }
}

spec fn is_cadence_of(cadence: Cadence, sensor: Sensor, link: Link) -> Bool {
  gives_rate(cadence, sensor.rate, link.frame_rate) and link.payload_size % cadence.readings == 0
}

spec fn gives_rate(cadence: Cadence, rate: Rate, frame_rate: Rate) -> Bool {
  rate.has_cadence(frame_rate, cadence.readings, cadence.frames)
    and cadence.is_power_of_two()
    and cadence.frames < max_frames
}

fn checked_cadences(sensors: [Sensor], link: Link) -> List<Cadence> fails Refusal {
  claim if succeeds {
    have_good_names_and_rates(sensors, link.frame_rate)
      and result.size == sensors.size
      and every i, sensor in sensors { gives_rate(result[i], sensor.rate, link.frame_rate) }
  }

  claim if fails refusal { is_justified(refusal, link, sensors) }

  var names = Set<Text>(), cadences = List<Cadence>()
  for i, sensor in sensors {
    invariant every name in names {
      any j in 0..i { sensors[j].name == name }
    }

    if names.has(sensor.name) { fail :duplicate_name(sensor.name) }
    names.add(sensor.name)
    cadences.push(checked_cadence(sensor, link))
  }

  cadences
}

fn checked_cadence(sensor: Sensor, link: Link) -> Cadence fails Refusal {
  claim if succeeds { gives_rate(result, sensor.rate, link.frame_rate) }
  claim if fails refusal { is_at_fault(sensor, refusal, link) }

  frame_rate = link.frame_rate
  cadence = cadence_of(sensor.rate, frame_rate)
    else fail :unrelated_rate(UnrelatedRate { sensor: sensor.name, rate: sensor.rate, frame_rate })
  if cadence.frames >= max_frames { fail :too_slow(sensor.name) }
  cadence
}

// Readings per frame are powers of two, so a payload that suits the fastest sensor suits them all.
fn check_even_spacing(link: Link, sensors: [Sensor], cadences: [Cadence]) fails Refusal {
  proved require cadences.size == sensors.size,
    every i, sensor in sensors { gives_rate(cadences[i], sensor.rate, link.frame_rate) }
  proved require have_good_names_and_rates(sensors, link.frame_rate)
  claim if succeeds { are_cadences_of(cadences, sensors, link) }
  claim if fails refusal { is_justified(refusal, link, sensors) }

  fastest = cadences.find_max_by(cadence => cadence.readings) else return
  (readings_per_frame, payload_size) = (cadences[fastest].readings, link.payload_size)
  if payload_size % readings_per_frame != 0 {
    proof most_readings_is_fastest(link, sensors, cadences, fastest)
    sensor = sensors[fastest].name
    fail :uneven_payload(UnevenPayload { sensor, readings_per_frame, payload_size })
  }
}

fn find_parts(
  link: Link,
  sensors: [Sensor],
  cadences: [Cadence],
  search_limit: Size,
) -> List<List<Part>> fails Refusal {
  proved require are_cadences_of(cadences, sensors, link)
  claim if fails refusal {
    refusal is :no_room(_) and is_justified(refusal, link, sensors)
  }

  (needs, rows_per_frame) = in_rows(sensors, cadences)
  row_size = link.payload_size / rows_per_frame
  proof arrangements_give_hope(link, sensors, cadences, needs, rows_per_frame)
  cause: Cause = match split_plan.find_slots(needs, row_size, search_limit) {
    :placed(slots) => return parts_around(slots, needs, row_size, link.payload_size)
    :gave_up => :search_limit(search_limit)
    :impossible => shortage(link, sensors, cadences)
  }

  fail :no_room(Shortfall {
    cause,
    payload_size: link.payload_size,
    left_out: names_to_leave_out(link, sensors, cadences),
    payload_size_that_fits: larger_payload(link, sensors, needs, rows_per_frame, search_limit),
  })
}

// Returns each need's parts, given the slots of those that have to be whole.
fn parts_around(
  slots: [Slot],
  needs: [Need],
  row_size: Int,
  payload_size: PayloadSize,
) -> List<List<Part>> {
  var poured = pouring.pour(slots, demands_of(needs, row_size), payload_size)
  var parts = List<List<Part>>(), whole_count = 0
  for i, need in needs {
    if need.may_split {
      parts.push(poured[i - whole_count].take())
    } else {
      parts.push([Part { first_byte: 0, slot: slots[whole_count] }])
      whole_count += 1
    }
  }

  parts
}

// Returns what each sensor needs, and how many rows a frame has. A row is as long as the fastest
// sensor's period, or a whole payload if that's shorter.
inline fn in_rows(sensors: [Sensor], cadences: [Cadence]) -> (List<Need>, Int) {
  rows_per_frame = cadences.map(cadence => cadence.readings).max() else 1
  needs = List.filled_by(sensors.size, i => {
    Need {
      width: sensors[i].width,
      rows: rows_per_frame / cadences[i].readings * cadences[i].frames,
      may_split: sensors[i].may_split,
    }
  })

  (needs, rows_per_frame)
}

// Says why sensors that have no arrangement have none.
fn shortage(link: Link, sensors: [Sensor], cadences: [Cadence]) -> Cause {
  proved require are_cadences_of(cadences, sensors, link)
  proved require not can_be_placed(link, sensors)
  claim is_cause(result, link, sensors)

  // This is over `max_frames` frames, and is exact, so even a tiny excess has the right sign.
  var excess = -i128(link.payload_size) * max_frames
  for i, sensor in sensors {
    invariant excess
      == sensors[..i].sum(each => bytes_wanted(each, link)) - link.payload_size * max_frames

    readings = i128(cadences[i].readings) * i128(max_frames / cadences[i].frames)
    proof cadence_gives_the_bytes(cadences[i], sensor, link)
    excess += i128(sensor.width) * readings
  }

  if excess > 0 { :too_many_bytes(F64(excess) / F64(max_frames)) } else { :fragmented }
}

fn names_to_leave_out(link: Link, sensors: [Sensor], cadences: [Cadence]) -> List<Text> {
  claim can_be_placed(link, without(sensors, result))

  found = parts_that_fit(link, sensors, cadences)
  var names = List<Text>()
  for i, own in found {
    if own is none { names.push(sensors[i].name) }
  }

  unplaced = Set.of(names)
  others = sensors.filter(sensor => not unplaced.has(sensor.name))
  check_parts(link, others, found.filter_map(own => own))
  names
}

// Returns the parts of each sensor that finds room, when the fastest and widest choose first.
fn parts_that_fit(link: Link, sensors: [Sensor], cadences: [Cadence]) -> List<List<Part>?> {
  // A sensor that doesn't fit even alone mustn't cut the others' rows short.
  indexes = List.filled_by(sensors.size, i => i)
  candidates = indexes.filter(i => fits_alone(sensors[i], cadences[i], link.payload_size))
  (needs, rows_per_frame) =
    in_rows(candidates.map(i => sensors[i]), candidates.map(i => cadences[i]))

  row_size = link.payload_size / rows_per_frame
  fits = placement.place_what_fits(needs, row_size)
  kept = indexes[..fits.size].filter(k => fits[k] is not :left_out)
  var parts = List<List<Part>?>.filled(sensors.size, none)
  for n, own in take parts_around(
    whole_slots(fits),
    kept.map(k => needs[k]),
    row_size,
    link.payload_size,
  ) {
    parts[candidates[kept[n]]] = own
  }

  parts
}

fn fits_alone(sensor: Sensor, cadence: Cadence, payload_size: PayloadSize) -> Bool {
  frames = if sensor.may_split { cadence.frames } else { 1 }
  sensor.width <= payload_size * frames / cadence.readings
}

// Bisects on the row's size, since whatever fits in a row fits in a longer one.
fn larger_payload(
  link: Link,
  sensors: [Sensor],
  needs: [Need],
  rows_per_frame: Int,
  search_limit: Size,
) -> Int? {
  require rows_per_frame > 0
  claim if result is some(size) { is_enough(size, link, sensors) }

  var low = link.payload_size / rows_per_frame, high = max_payload_size / rows_per_frame + 1
  var best: List<Slot>? = none
  while high - low > 1 {
    middle = (low + high) / 2
    if split_plan.find_slots(needs, middle, search_limit) is :placed(slots) {
      (high, best) = (middle, slots)
    } else {
      low = middle
    }
  }

  slots = try best
  larger = Link { ..link, payload_size: high * rows_per_frame }
  check_parts(larger, sensors, parts_around(slots, needs, high, larger.payload_size))
  high * rows_per_frame
}

// Every answer of the search goes through here, even one that's only the reason for a remedy.
fn check_parts(link: Link, sensors: [Sensor], parts: [List<Part>]) {
  claim is_sound_plan(link, sensors, parts)
  claim is_arrangement(parts, link, sensors) and can_be_placed(link, sensors)

  if not is_sound(link, sensors, parts) { panic("the search returned slots that break the rules") }
  proof sound_for_all_time(link, sensors, parts)
}

// Tests all that Schedule claims, so that the slots that the search finds need no proof.
fn is_sound(link: Link, sensors: [Sensor], parts: [List<Part>]) -> Bool {
  claim if result { is_sound_plan(link, sensors, parts) }

  if parts.size != sensors.size { return false }
  for i, own in parts {
    sensor = sensors[i]
    if not make_up_a_reading(own, sensor.width) or (own.size > 1 and not sensor.may_split) {
      return false
    }

    if not keeps_rate(own[0].slot, sensor.rate, link) { return false }
    if not own.all(part => part.slot.stays_in_frames(link.payload_size)) { return false }
  }

  are_kept_apart(parts)
}

fn keeps_rate(slot: Slot, rate: Rate, link: Link) -> Bool {
  claim if result {
    has_rate(slot, rate, link) and slot.keeps_step_with(link.payload_size)
  }

  cadence = cadence_of(rate, link.frame_rate) else return false
  i128(slot.period) * i128(cadence.readings) == i128(link.payload_size) * i128(cadence.frames)
}
