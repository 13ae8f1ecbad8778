# Notes

## Open questions about the spec
- **Is "even spacing" measured with or without the frame's header?** Here it's measured in the payloads laid end to end, so the header and the checksum don't count. Counting them would rule out every sensor whose readings are closer together than the header is long.
- **When is a reading taken?** Here reading `n` of a sensor is taken `n / rate` after frame 0 begins, wherever its slot lies. So sensors of one rate share their times, and no reading is sent before it's taken.
- **May a reading be split?** Here it may not: its bytes are adjacent, and in one frame. So a set can be refused although its bytes add up to less than the link carries.

## Rules that must always hold
1. Each sensor gets exactly the rate that I asked for, at even spacing.
2. No two readings ever share a byte, and no reading is cut by the end of a frame.
3. If my sensors can't be placed, I'm told what's short. I'm never told that they can't be when they can.
4. Every reading in a frame that arrived comes back unchanged, under its own sensor and time, whatever happened to other frames.
5. A reading that didn't arrive is marked as a gap, and is never made up.
6. No received bytes can crash the ground station or fill its memory.
