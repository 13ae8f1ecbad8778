# Reviews

## 2027-01-08, at 8efb2d5
**No bug found.** All of this ran in a built program that added the package as a user would.

- **Planning:** 1.3 million random sets of up to 30 sensors, at or near a full link, with and without `may_split`, and with periods of up to 2^37 frames. None panicked. Every remedy could be planned, none of the three sizes just below an offered payload fit, and `search_limit` never changed a layout. A reading stayed in one frame whenever one had room, which I checked for periods of up to 64 frames. I also planned sets of up to 400 sensors with large marked images, and none took over 3 s.
- **Receiving:** over 20,000 random missions with known readings, of up to 4 MB, on one core and on four, at both ends of the counter's range. Frames were lost, cut short, damaged, repeated and wild. `separate` and a `Receiver`, with random cuts and both calls, gave the right bytes, times, grids and counts.
- **Edges:** no sensors, the widest reading and payload, a reading in 1,048,576 parts, 2^20 readings a frame, one in 2^39 frames, and the fastest and slowest frame rates. README.md's three full examples print what it shows.

### For the owner to decide
Each of these is deliberate or already named in README.md or NOTES.md, but could hurt a user. I saw each one happen.

1. **A split reading can come back as a mixture, with no warning.** With README.md's spectrum layout, weave frames 0 and 1 with `infrared`, and frames 2 and 3 with `daylight`. The ground gets `infright` as a good reading. A sender that passes its latest sample on each call would do this. Should there be a sender that holds the reading between calls?
2. **Without a ceiling, one wild counter ends a live pass.** A `Receiver` that gets frames 0, 1, 1,000,000, 2 and 3, one to a piece, reports 999,998 lost, and drops 2 and 3 as stray. No ceiling is the default. Even with true counters, frames 0, 2 and 1 lose frame 1.
3. **The grids of several sensors can fill the memory.** Take 16 wheels of 2 bytes at 128 Hz, in frames at 8 Hz. Frames 0 and 5,000,000, which are 1,048 bytes, give 3.8 GB of grids, since each is just under its own `fill_limit`. This bears on rule 6 and on the open question in NOTES.md.
4. **A pass that's lost entirely can show no loss.** `Receiver(layout).finish(100)`, with nothing received, has no gap and 0 `lost_frames`. `Receiver(layout, 0)` gives the 100. README.md's examples all leave the first frame out, and it says that `finish` "marks the gap that you ask for".
5. **`plan` can give up on eight sensors that fit, even in a smaller payload.** At 1 frame a second, take whole readings of 33 bytes every 4 s, 25, 31 and 15 every 8 s, and 33 every 32 s, and marked ones of 49 every 2 s, 20 every 4 s and 13 every 16 s. They're placed in 54 or 56 bytes, but refused at the default `search_limit` in 55. The refusal says that it gave up, and a limit of 100 million places them. This is rare: about 1 small set in 7,000 gave up, and a brute-force search placed no other of those that it could try.
6. **`separate` loses the split reading at a join.** Separating the spectrum layout's frames 0 to 7 as the spans 0 to 1 and 2 to 7 gives the first spectrum in neither, though all its bytes were passed both times.
7. **Many split sensors are slow on a live link.** With 10,000 of 3 bytes, an hour in pieces of 4,096 bytes takes 6.6 s by `receive_with`, where README.md gives 0.18 s for 10,000 that aren't split. That's still far faster than the link.
