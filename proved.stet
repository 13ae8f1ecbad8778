// Claims about the package that need a caller.

import ./core/grounds { named_multiples_are_even }
import ./weaver { Link, PayloadSize, Receiver, Sensor }

// `receive_with` can't claim this itself, since a caller's own closure may panic.
pub fn lending_never_panics(edit receiver: Receiver, piece: [u8]) -> Int {
  claim never panics

  receiver.receive_with(piece, capture => capture.lost_frames)
}

// A payload that's any multiple of the number that a refusal names isn't refused as uneven.
pub fn one_uneven_refusal_is_enough(
  link: Link,
  sensors: [Sensor],
  search_limit: Size,
  payload_size: PayloadSize,
) -> Bool {
  claim result

  number = multiple_asked_for(link, sensors, search_limit) else return true
  if payload_size % number != 0 { return true }
  proof named_multiples_are_even(number, link, sensors, payload_size)
  multiple_asked_for(Link { ..link, payload_size }, sensors, search_limit) is none
}

inline fn multiple_asked_for(link: Link, sensors: [Sensor], search_limit: Size) -> Int? {
  _ = weaver.plan(link, sensors, search_limit) catch refusal {
    if refusal is :uneven_payload(told) { return told.readings_per_frame }
  }

  none
}
