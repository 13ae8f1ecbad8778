// Why a set of sensors can't be placed.

import ./rate { Rate }
import ./slot { max_payload_size }

const names_shown = 5

pub type Refusal =
  | duplicate_name(Text)
  | unrelated_rate(UnrelatedRate)
  | too_slow(Text)  // The counter would run out before this sensor's second reading.
  | uneven_payload(UnevenPayload)
  | no_room(Shortfall)

// The sensor's rate isn't the frame rate times or divided by a power of two.
pub data UnrelatedRate { sensor: Text, rate: Rate, frame_rate: Rate }

// The payload can't be cut into one equal part for each of the sensor's readings. If there are more
// of those than the largest payload has bytes, no other can either.
pub data UnevenPayload { sensor: Text, readings_per_frame: Int, payload_size: Int }

pub type Cause =
  | too_many_bytes(F64)  // How many bytes too many there are for an average frame.
  | fragmented  // There are enough bytes, but no arrangement leaves them next to each other.
  | search_limit(Int)  // The search stopped at this limit, so there may still be an arrangement.

pub data Shortfall {
  cause: Cause,
  payload_size: Int,
  left_out: List<Text>,          // Without these sensors, the others fit.
  payload_size_that_fits: Int?,  // The smallest that was found to hold them all.
}

Refusal is Shown {
  fn text(self) -> Text {
    match self {
      :duplicate_name(name) => "two sensors are named {name}"
      :unrelated_rate(r) =>
        "the rate of {r.sensor}, {r.rate}, isn't the frame rate of {r.frame_rate} "
          + "times or divided by a power of two"
      :too_slow(name) => "the frame counter would run out before {name} is read twice"
      :uneven_payload(u) if u.readings_per_frame > max_payload_size =>
        "{u.sensor} is read {u.readings_per_frame} times a frame, so no payload of up to "
          + "{max_payload_size} bytes will do"
      :uneven_payload(u) =>
        "{u.sensor} is read {u.readings_per_frame} times a frame, so even spacing needs a payload "
          + "that's a multiple of {u.readings_per_frame} bytes, and {u.payload_size} isn't"
      :no_room(shortfall) => "{shortfall.cause_text()}; {shortfall.remedy_text()}"
    }
  }
}

fn Shortfall.cause_text(self) -> Text {
  payload = "a payload of {@payload_size} bytes"
  match @cause {
    :too_many_bytes(excess) => "{payload} is {excess} short of what the sensors need per frame"
    :fragmented => "{payload} has enough bytes, but not next to each other where they're needed"
    :search_limit(limit) => "no way to fill {payload} was found within a search_limit of {limit}"
  }
}

fn Shortfall.remedy_text(self) -> Text {
  var names = @left_out.first_items(names_shown).join(", ")
  if @left_out.size > names_shown { names.add(" and {@left_out.size - names_shown} more") }
  match @payload_size_that_fits {
    some(size) => "use a payload of {size} bytes, or leave out {names}"
    none => "leave out {names}, since no payload of up to {max_payload_size} bytes was found to fit"
  }
}
