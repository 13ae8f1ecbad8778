# Reviews

## 2027-01-08, at 8efb2d5
**No bug found.** All of this ran in a built program that added the package as a user would.

- **Planning:** 1.3 million random sets of up to 30 sensors, at or near a full link, with and without `may_split`, and with periods of up to 2^37 frames. None panicked. Every remedy could be planned, none of the three sizes just below an offered payload fit, and `search_limit` never changed a layout. A reading stayed in one frame whenever one had room, which I checked for periods of up to 64 frames. I also planned sets of up to 400 sensors with large marked images, and none took over 3 s.
- **Receiving:** over 20,000 random missions with known readings, of up to 4 MB, on one core and on four, at both ends of the counter's range. Frames were lost, cut short, damaged, repeated and wild. `separate` and a `Receiver`, with random cuts and both calls, gave the right bytes, times, grids and counts.
- **Edges:** no sensors, the widest reading and payload, a reading in 1,048,576 parts, 2^20 readings a frame, one in 2^39 frames, and the fastest and slowest frame rates. README.md's three full examples print what it shows.

### For the owner to decide
Each of these is deliberate or already named in README.md or NOTES.md, but could hurt a user. I saw each one happen.

1. **A split reading can come back as a mixture, with no warning.** With README.md's spectrum layout, weave frames 0 and 1 with `infrared`, and frames 2 and 3 with `daylight`. The ground gets `infright` as a good reading. A sender that passes its latest sample on each call would do this. Should there be a sender that holds the reading between calls?
2. **Without a ceiling, one wild counter ends a live pass.** A `Receiver` that gets frames 0, 1, 1,000,000, 2 and 3, one to a piece, reports 999,998 lost, and drops 2 and 3 as stray. No ceiling is the default. Even with true counters, frames 0, 2 and 1 lose frame 1.
3. **The grids of several sensors can fill the memory.** Take 16 wheels of 2 bytes at 128 Hz, in frames at 8 Hz. Frames 0 and 5,000,000, which are 1,048 bytes, give 3.8 GB of grids, since each is just under its own `fill_limit`. This bears on rule 6 and on the open question in NOTES.md.
4. **A pass that's lost entirely can show no loss.** `Receiver(layout).finish(100)`, with nothing received, has no gap and 0 `lost_frames`. `Receiver(layout, 0)` gives the 100. README.md's examples all leave the first frame out, and it says that `finish` "marks the gap that you ask for".
5. **`plan` can give up on eight sensors that fit, even in a smaller payload.** At 1 frame a second, take whole readings of 33 bytes every 4 s, 25, 31 and 15 every 8 s, and 33 every 32 s, and marked ones of 49 every 2 s, 20 every 4 s and 13 every 16 s. They're placed in 54 or 56 bytes, but refused at the default `search_limit` in 55. The refusal says that it gave up, and a limit of 100 million places them. This is rare: about 1 small set in 7,000 gave up, and a brute-force search placed no other of those that it could try.
6. **`separate` loses the split reading at a join.** Separating the spectrum layout's frames 0 to 7 as the spans 0 to 1 and 2 to 7 gives the first spectrum in neither, though all its bytes were passed both times.
7. **Many split sensors are slow on a live link.** With 10,000 of 3 bytes, an hour in pieces of 4,096 bytes takes 6.6 s by `receive_with`, where README.md gives 0.18 s for 10,000 that aren't split. That's still far faster than the link.

## 2027-01-08, a second review, at d37ddfa
**Two bugs.** I looked where the first review didn't, through programs that use the package.

### 1. A program that adds the package can't be released
**Input.** Run `stet new app tool`, and in it `stet add PATH/TO/THIS/FOLDER orbiter/weaver`, as README.md says. Put README.md's first example in src/main.stet, delete the starter's tests, and run `stet release`.

**The right answer** is a released program, since SPEC.md asks for "a package that other programs import", and `stet build` isn't for shipping.

**What it did.** After about 80 s it stopped, and built nothing:

```text
release: FAILED: 4 claims aren't proved (deps/orbiter.weaver/core/loom.stet:136, deps/orbiter.weaver/core/proofs/cohort.stet:42, deps/orbiter.weaver/core/proofs/loom.stet:77 and 1 more).
```

The fourth is core/proofs/weaving.stet:245, and for each "the search reached its limit". This was with Stet 55.
- All three of README.md's full examples fail on the same four claims, and `stet prove` of the first does too. A program that never weaves failed on two of them.
- Nothing that I tried got around it: running it again, an empty `STET_CACHE`, `--no-tests`, proving `deps` first, or copying this project's proofs/ into the program.
- The gate doesn't see it. Here `stet prove --thorough`, `stet release` and `stet release demo/main.stet` pass. In the user's project, so do `stet prove deps` and `stet build`.

### 2. `plan` gives up on five sensors that use a third of the link
**Input.** Plan these for payloads of 1,024 bytes at 1 Hz, with the default `search_limit`:

| Sensor | Width | Once in | `may_split` |
|-|-|-|-|
| heat | 1 | 2 s | |
| spectrum | 512 | 2 s | yes |
| status | 800 | 64 s | |
| image | 131,072 | 2,048 s | yes |
| log | 1,024 | 4,096 s | |

**The right answer** is a layout. The sensors use 33% of the link, and NOTES.md and README.md only let the search give up on one that's nearly full. If the spectrum isn't marked, they're placed in under a millisecond and make the round trip, and marking a sensor only permits more.

**What it did.** It refused them, with "no way to fill a payload of 1024 bytes was found within a search_limit of 100000; use a payload of 1025 bytes, or leave out log". A limit of 200,000 places them. The refusal does say that it gave up, so rule 3 holds.
- Four sensors can do it, on a link that's 26% full. For payloads of 262,144 bytes at 1 Hz, take 1 byte every 2 s, a marked 131,072 every 2 s, 200,000 every 64 s and 262,144 every 128 s. They too are placed without the mark.
- Of 600,000 random sets that were placed unmarked in payloads of 128 KB, about 1 in 1,000 was refused once some were marked, on links as little as 16% full.
- It happens with no marks too, at 73%. For payloads of 100 bytes at 1 Hz, take 40 sensors of 1 byte every 8 s, and 8 of 67 bytes and 16 of 34 every 16 s. A limit of 100 million places them.

### What else I tried, and found right
- **Receiving:** 47,000 missions against a model in Python that builds its own frames and checksums, a fifth of them in a release build made inside this project. Every byte, time and count matched, piece by piece, while the ceiling moved, visits failed, lent captures were kept, and receivers were copied and wound back. Frames of another layout were mixed in.
- **Size:** 4.5 GB woven and separated in one call each, and then received in pieces of up to 64 MB.
- **Refusals:** in 450,000, checked against a map of every byte, no sensor that was left out had room, and the others were placed with a `search_limit` of 0. No reading took several frames when one had room, for periods of up to 512 frames. The search never gave up when every sensor was marked.
- **Planning time:** 228,000 sets with groups of up to 4,096 like sensors each took under 2 s. Refusing 10,000 sensors of 400 widths took 5 s.

### For the owner to decide
1. **A receiver's first captures don't join up with the later ones.** README.md says that each capture starts where the last one ended. But give `Receiver(layout)` frames 10 and 11 of its first example in pieces of 15 bytes, and the captures' spans run from 0 to 0, 10 to 11 and 11 to 12. The wheel's grids start at 0, 20 and 22. Someone who joins them, and takes `first` from the first, is 10 s early with no warning. `Receiver(layout, 10)` says where to start.
2. **A refusal can take gigabytes.** Fill payloads of 2,048 bytes at 1 Hz with a 2-byte wheel at 1,024 Hz, and add marked images of 1 MB, each once in 65,536 s. Refusing 16 of them takes 1.4 GB, and 64 take 5.7 GB and 10 s. README.md only gives the memory for a layout.
