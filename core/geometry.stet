// Says where the stream's bytes lie in a block, which is the frames from `first` on, end to end.
// `at` is an index in the block, and `position` is one in the stream. Nothing here runs, and the
// code works these out for itself, so that one slip can't change both.

import ./frame { checksum_size, header_size }
import ./slot { PayloadSize, Slot, Span }

pub spec fn frame_size_for(payload_size: PayloadSize) -> Int {
  header_size + payload_size + checksum_size
}

// How far a byte is from the start of its frame's payload. In a header, that's negative.
spec fn offset_in_payload(payload_size: PayloadSize, at: Int) -> Int {
  at % frame_size_for(payload_size) - header_size
}

pub spec fn is_in_payload(payload_size: PayloadSize, at: Int) -> Bool {
  0 <= offset_in_payload(payload_size, at) < payload_size
}

// Where a byte of a payload lies in the stream.
pub spec fn position_of(payload_size: PayloadSize, first: Int, at: Int) -> Int {
  (first + at / frame_size_for(payload_size)) * payload_size + offset_in_payload(payload_size, at)
}

// Where a byte of the stream lies in the block.
pub spec fn place_in_frames(position: Int, first: Int, payload_size: PayloadSize) -> Int {
  opaque
  (position / payload_size - first) * frame_size_for(payload_size)
    + header_size
    + position % payload_size
}

pub spec fn is_in_slot(own: Slot, payload_size: PayloadSize, first: Int, at: Int) -> Bool {
  opaque
  is_in_payload(payload_size, at) and own.uses(position_of(payload_size, first, at))
}

pub proof fn payload_byte_has_a_position(size: PayloadSize, frames: Span, at: Int) {
  require 0 <= at < frames.size() * frame_size_for(size), is_in_payload(size, at)

  spec position = position_of(size, frames.first, at)
  claim frames.first * size <= position < frames.end * size
  claim place_in_frames(position, frames.first, size) == at
}
