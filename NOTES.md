# Notes

## Open questions about the spec
None.

## Rules that must always hold
1. Each sensor gets exactly the rate that I asked for, at even spacing, whether or not its readings are split.
2. No two parts or readings ever share a byte, and no part is cut by the end of a frame. A reading is one part, unless I marked its sensor `may_split`.
3. If my sensors can't be placed, I'm told what's short. I'm never told that they can't be when they can.
4. Every reading whose frames all arrived comes back unchanged, under its own sensor and time, whatever happened to other frames.
5. A reading that didn't arrive is marked as a gap, and is never made up.
6. No received bytes can crash the ground station or fill its memory.
7. A frame at or above the ceiling never costs me a reading that lies in other frames, and never makes a gap.
8. If I change my payload to any allowed multiple of the number that a refusal names, the same sensors aren't refused as uneven again.
9. A split reading comes back exactly as it was sent, under its own sensor and time, or is a gap. It's never made of parts of different readings, or of bytes that didn't arrive.
10. Row `k` of a grid always stands for the reading numbered `first + k`, so a lost frame never moves a row to another time.
11. A row is flagged as received just when that reading came back, so I can always tell filler from data.
12. A program that adds the package as README.md says can be released.
13. At the default search limit, marks never cost me a plan that I'd get with none.
14. A sender never sends parts of different readings as one, whatever I pass it.

## Other rules
- Even spacing is measured over the payloads laid end to end, so the header and the checksum don't count.
- Reading `n` of a sensor has the time `n / rate`, wherever its slot lies. So sensors of one rate share their times.
- A reading is at most 1,048,576 bytes, split or not.
- Unless it may be split, a reading's bytes are adjacent, and in one frame. So a set can be refused although its bytes add up to less than the link carries.
- A reading that may be split can have several parts, in one frame or several. They lie within its own period, in the order of its bytes, and each repeats at the sensor's rate.
- A set fits just when it would if each byte of the readings that may be split were a sensor of its own. The search never gives up if every sensor may be split.
- A reading that may be split stays in one frame whenever some frame of its period has enough bytes for it beside the other sensors' slots. The fastest, and then the widest, choose first. One that needs several frames takes the roomiest, and the earliest among equals.
- `search_limit` also limits how many marked bytes the search will place one at a time, which it only tries once the quicker ways have failed.
- Marking a sensor only makes its frames those of another layout if it changes some slot or part.
- If the search gives up at the default limit, it's tried again with the marks taken off all the readings that are no wider than a payload or the fastest sensor's period. Those may still end up split. A lower limit never gets that second try, and a higher one gets it before it searches further, so the limit never changes which layout is found.
- The search may give up on a set that fits, so long as it says so, and that doesn't take a nearly full link. It does on README.md's unmarked set that uses 73%. It also does on 32 sensors of 3 bytes and 16 of 2 bytes, each read once in 8 frames of 16 bytes, though they fit, and a `search_limit` of 100 million doesn't help.
- Sensors need distinct names, and a sensor has to be read more often than once in 2^40 frames.
- Rates that differ by 2^63 times or more are refused as unrelated, even by a power of two.
- A payload's size has to be a multiple of the fastest sensor's readings per frame. Otherwise its slots couldn't be evenly spaced, and the refusal names that sensor, or the first listed among equals. Above 1,048,576 readings a frame it's still `:uneven_payload`, but says that no payload will do.
- A duplicate name, an unrelated rate or a rate that's too slow is reported ahead of an uneven payload. The first sensor listed with any of those is reported, and for its name before its rate.
- The sensors that a refusal says to leave out are those that find no room when the fastest, and then the widest, choose first. Among sensors of one rate, those that may be split choose last, and a sensor is left out entirely or not at all. One that doesn't fit even alone has no effect on the others. This can name 20 or more where one would do, but naming the fewest could give up a wheel to save two thermometers.
- A payload size, a width or a rate outside its type's range is the caller's mistake, and panics where it's written. For numbers from outside, use `PayloadSize.of`, `Width.of`, `Count.of` and `Interval.of`.
- A span of frames calls for each reading that has a part in it, and that reading is given whole. So neighboring spans can call for the same one.
- A split reading belongs to the capture that covers the frame of its last part. It's a gap if any frame with one of its parts was lost, damaged, disputed or stray. For `separate`, that includes a frame before the span.
- A `Receiver` keeps at most one unfinished reading for each sensor. `finish` marks it as a gap if the frame of its last part was expected, and otherwise doesn't cover it.
- If one counter comes with two different payloads in one call, neither is believed. It's a gap, and is listed in `conflicts`.
- A `Receiver` never revises a capture. A frame that comes after its counter was covered is dropped and counted in `stray_frames`, and so is a frame outside the span that `separate` was told to expect.
- A `Receiver` doesn't wait for late frames, and a counter that restarts needs a new receiver. So in a stream, rule 4 holds for the frames below the ceiling, while their counters rise from piece to piece.
- A receiver's first frame or ceiling above `frame_limit` is the caller's mistake, and panics. A `Sender` can start there, and each call then fails with `:out_of_counters`, as weaving does.
- If the function that's passed to `receive_with` fails, its piece still counts as received. Between calls the receiver holds on to the series that it lent, and their memory, but lets them go after each 4 MB or so of input, and at any call of `receive`. It also keeps room to copy a piece of up to 4 MB.
- A grid starts where its series does, even if it has no rows.
- A filler of the wrong size is reported ahead of gaps that are over `fill_limit`.
- With frames more than about a second apart, `frame_limit` is below 2^40, so that every reading's time fits in a Duration.
- Which slots and parts the search picks is part of the wire format, and the default `search_limit` has a say in them. If a change moves them, the two ends' fingerprints differ, and each rejects the other's frames.
