# Notes

## Open questions about the spec
- **Is "even spacing" measured with or without the frame's header?** Here it's measured in the payloads laid end to end, so the header and the checksum don't count. Counting them would rule out every sensor whose readings are closer together than the header is long.
- **When is a reading taken?** Here reading `n` of a sensor is taken `n / rate` after frame 0 begins, wherever its slot lies. So sensors of one rate share their times, and no reading is sent before it's taken.
- **May a reading be split?** Here it may not: its bytes are adjacent, and in one frame. So a set can be refused although its bytes add up to less than the link carries.

## Rules that must always hold
1. Each sensor gets exactly the rate that I asked for, at even spacing.
2. No two readings ever share a byte, and no reading is cut by the end of a frame.
3. If my sensors can't be placed, I'm told what's short. I'm never told that they can't be when they can.
4. Every reading in a frame that arrived comes back unchanged, under its own sensor and time, whatever happened to other frames.
5. A reading that didn't arrive is marked as a gap, and is never made up.
6. No received bytes can crash the ground station or fill its memory.

## Other rules
- Sensors need distinct names, and a sensor has to be read more often than once in 2^40 frames.
- Rates that differ by 2^63 times or more are refused as unrelated, even by a power of two.
- A payload's size has to be a multiple of the fastest sensor's readings per frame. Otherwise its slots couldn't be evenly spaced.
- The sensors that a refusal says to leave out are those that find no room when the fastest, and then the widest, choose first. One that doesn't fit even alone has no effect on the others.
- A payload size, a width or a rate outside its type's range is the caller's mistake, and panics where it's written. For numbers from outside, use `PayloadSize.of`, `Width.of`, `Count.of` and `Interval.of`.
- If one counter comes with two different payloads in one call, neither is believed. It's a gap, and is listed in `conflicts`.
- A `Receiver` never revises a capture. A frame that comes after its counter was covered is dropped and counted in `stray_frames`, and so is a frame outside the span that `separate` was told to expect.
- If the function that's passed to `receive_with` fails, its piece still counts as received. Between calls the receiver holds on to the series that it lent, and their memory, but lets them go after each 4 MB or so of input, and at any call of `receive`. It also keeps room to copy a piece of up to 4 MB.
- With frames more than about a second apart, `frame_limit` is below 2^40, so that every reading's time fits in a Duration.
- Which slots the search picks is part of the wire format. If a change moves them, the two ends' fingerprints differ, and each rejects the other's frames.
