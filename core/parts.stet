// A reading travels in one part, or in several if it's split.

import ./slot { Slot, Width, are_all_apart, are_apart }

// The slot carries each reading's bytes from `first_byte` on.
pub data Part { first_byte: Size, slot: Slot }

pub fn Part.end_byte(self) -> Int { @first_byte + @slot.width }

// Whether the parts have each byte of a reading once, in order, and within one period.
pub spec fn are_parts_of(parts: [Part], width: Int) -> Bool {
  parts.size > 0 and parts[parts.size - 1].end_byte() == width and every k, part in parts {
    part.first_byte == (if k == 0 { 0 } else { parts[k - 1].end_byte() })
      and part.slot.period == parts[0].slot.period
      and every j in 0..k {
        parts[j].end_byte() <= part.first_byte
          and parts[j].slot.offset + parts[j].slot.width <= part.slot.offset
      }
  }
}

pub fn make_up_a_reading(parts: [Part], width: Width) -> Bool {
  claim if result { are_parts_of(parts, width) }

  if parts.is_empty() or parts[0].first_byte != 0 { return false }
  for k in 1..parts.size {
    invariant are_parts_of(parts[..k], parts[k - 1].end_byte())

    (before, part) = (parts[k - 1], parts[k])
    if part.first_byte != before.end_byte()
        or part.slot.period != before.slot.period
        or part.slot.offset < before.slot.offset + before.slot.width {
      return false
    }
  }

  parts[parts.size - 1].end_byte() == width
}

// Whether every two parts are apart, of one sensor or of two.
pub spec fn keep_apart(parts: [List<Part>]) -> Bool {
  every i, own in parts {
    every k, part in own {
      (every j in 0..k { are_apart(part.slot, own[j].slot) }) and every j in 0..i {
        every other in parts[j] { are_apart(part.slot, other.slot) }
      }
    }
  }
}

pub fn are_kept_apart(parts: [List<Part>]) -> Bool {
  claim if result { keep_apart(parts) }

  var slots = List<Slot>()
  for own in parts {
    for part in own { slots.push(part.slot) }
  }

  are_all_apart(slots)
}
