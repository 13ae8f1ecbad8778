// The two ways to give a receiver a piece of its stream.

import weaver { Capture, Receiver }

pub type Call = receive | receive_with

// Returns what `visit` makes of the piece's capture, which with `receive_with` is only lent.
pub fn feed_and_visit<R: Owned, E>(
  edit receiver: Receiver,
  call: Call,
  piece: [u8],
  visit: fn(Capture) -> R fails E,
) -> R fails E {
  match call {
    :receive => visit(receiver.receive(piece))
    :receive_with => receiver.receive_with(piece, visit)
  }
}

pub fn feed(edit receiver: Receiver, call: Call, piece: [u8]) -> Capture {
  feed_and_visit(edit receiver, call, piece, capture => capture)
}

type Full {}

// Lends the piece's capture to a visit that fails, and expects to be given that failure.
pub fn expect_failed_visit(edit receiver: Receiver, piece: [u8]) {
  expect receiver.receive_with(piece, capture => {
    if capture.frames.size() > 0 { fail Full {} }
  }) fails Full {}
}
