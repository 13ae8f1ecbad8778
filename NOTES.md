# Notes

## Open questions about the spec
None.

## Rules that must always hold
1. Each sensor gets exactly the rate that I asked for, at even spacing, whether or not its readings are split. Spacing is measured over the payloads laid end to end, so the header and the checksum don't count.
2. No two parts or readings ever share a byte, and no part is cut by the end of a frame. A reading is one part, unless I marked its sensor `may_split`.
3. If my sensors can't be placed, I'm told what's short. I'm never told that they can't be when they can.
4. If I change my payload to any allowed multiple of the number that a refusal names, the same sensors aren't refused as uneven again.
5. At the default search limit, marks never cost me a plan that I'd get with none.
6. A sender never sends parts of different readings as one, whatever I pass it.
7. Every reading whose frames all arrived comes back unchanged, under its own sensor and time, whatever happened to other frames. Any other is marked as a gap, and is never made up, whether of parts of different readings or of bytes that didn't arrive. In a stream, a frame counts as arrived if it's below the ceiling, and no earlier piece has covered its counter.
8. A frame at or above the ceiling never costs me a reading that lies in other frames, and never makes a gap.
9. Row `k` of a grid always stands for the reading numbered `first + k`, and is flagged as received just when that reading came back. So a lost frame never moves a row to another time, and I can always tell filler from data.
10. No received bytes can crash the ground station or fill its memory.
11. A program that adds the package as README.md says can be released.

## Other rules
These are the ones that neither SPEC.md nor README.md gives.

**Planning**
- Sensors need distinct names, and a sensor has to be read more often than once in 2^40 frames. Rates that differ by 2^63 times or more are refused as unrelated, even by a power of two.
- A payload's size has to be a multiple of the fastest sensor's readings per frame, or its slots couldn't be evenly spaced. Above 1,048,576 readings a frame the refusal is still `:uneven_payload`, but says that no payload will do.
- A duplicate name, an unrelated rate or a rate that's too slow is reported ahead of an uneven payload. The first sensor listed with any of those is reported, and for its name before its rate.
- Of the readings that may be split, the fastest, and then the widest, choose their frames first. One that needs several frames takes the roomiest, and the earliest among equals.
- If the search gives up at the default limit, it's tried again with the marks taken off all the readings that are no wider than a payload or the fastest sensor's period. Those may still end up split. A lower limit never gets that second try, and a higher one gets it before it searches further.
- A higher limit may not help. The search gives up on 32 sensors of 3 bytes and 16 of 2 bytes, each read once in 8 frames of 16 bytes, even at 100 million, though they fit.
- The sensors that a refusal says to leave out are those that find no room when the fastest, and then the widest, choose first. Among sensors of one rate, those that may be split choose last, and a sensor is left out entirely or not at all. One that doesn't fit even alone has no effect on the others. This can name 20 or more where one would do, but naming the fewest could give up a wheel to save two thermometers.
- Which slots and parts the search picks is part of the wire format, and the default `search_limit` has a say in them. If a change moves them, the two ends' fingerprints differ, and each rejects the other's frames. Marking a sensor only does that if it changes some slot or part.

**Receiving**
- If one counter comes with two different payloads in one call, it's listed in `conflicts`.
- A `Receiver` never revises a capture, so a counter that restarts needs a new receiver.
- A frame outside the span that `separate` was told to expect is counted in `stray_frames`.
- If the function that's passed to `receive_with` fails, its piece still counts as received. Between calls the receiver holds on to the series that it lent, and their memory, but lets them go after each 4 MB or so of input, and at any call of `receive`. It also keeps room to copy a piece of up to 4 MB.
- A filler of the wrong size is reported ahead of gaps that are over `fill_limit`.

**Ranges**
- A payload size, a width or a rate outside its type's range is the caller's mistake, and panics where it's written. For numbers from outside, use `PayloadSize.of`, `Width.of`, `Count.of` and `Interval.of`.
- With frames more than about a second apart, `frame_limit` is below 2^40, so that every reading's time fits in a Duration.
- A receiver's first frame or ceiling above `frame_limit` is the caller's mistake, and panics. A `Sender` can start there, and each call then fails with `:out_of_counters`, as weaving does.
