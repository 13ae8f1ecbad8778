// Claims about the package that need a caller.

import ./weaver { Receiver }

// `receive_with` can't claim this itself, since a caller's own closure may panic.
pub fn lending_never_panics(edit receiver: Receiver, piece: [u8]) -> Int {
  claim never panics

  receiver.receive_with(piece, capture => capture.lost_frames)
}
