# Timings
Build the benchmark from the project's top with `stet build bench/main.stet -o tmp/bench`, and run `tmp/bench`. The slow cases that a user should know of are in [README.md](../README.md#time-and-memory).

bench/main.stet sends a day at 8 frames a second, an hour at a time, with 1 frame in 100 lost or damaged. It then sends an hour live, woven 8 frames at a time and received in pieces of 4,096 bytes. These are its median seconds on four cores of a shared Intel Xeon, where runs differ by a quarter or more. The figures in brackets are for one core.

| | 550 sensors, 0.7 GB | 10,000 sensors, 1.4 GB |
|-|-|-|
| `plan`, at both ends | under 0.001 | 0.006 |
| `weave` | 0.14 (0.53) | 0.32 (1.0) |
| `separate` | 0.14 (0.69) | 0.30 (0.83) |
| Going through every entry | 0.43 | 1.2 |
| Live: `weave` | 0.03 | 0.12 |
| Live: `receive_with` | 0.03 | 0.18 |
| Live: `receive`, in place of that | 0.12 | 3.6 |
| Live: going through every entry | 0.04 | 0.60 |
| Peak memory | 83 MB | 188 MB |

About nine tenths of that memory is what the caller holds: an hour's readings, its frames and its series. `receive` is slower because each capture that you own has its own copy of every sensor.

Split readings are copied part by part, and a call pays only for the parts in its own frames. They're woven on all cores, and separated on one. A marked sensor whose reading needs only one part is as fast as any other. The first two columns are the same benchmark, run with `spectra` or `crumbs`, and the others are test/images.sh. All are in seconds.

| | Parts of up to 120 bytes, 0.7 GB | Parts of 1 byte, among wheels, 0.4 GB | Four images of 1 MB, in 8,739 parts each | One image in 1,048,576 parts |
|-|-|-|-|-|
| `plan` | under 0.001 | under 0.001 | 0.002 | 0.3 |
| `weave` | 0.14 | 0.27 | 0.003 | 0.007 |
| `separate` | 0.67 | 0.63 | 0.006 | 0.09 |
| Live: `weave`, or for images a `Sender` a frame at a time | 0.01 | 0.04 | 0.008 | 0.4 |
| Live: `receive_with`, or for images `receive` a frame at a time | 0.02 | 0.03 | 0.016 | 0.5 |

A hundred of those images are planned in 0.2 s, and 100,000 small marked sensors in about the same.

A day's grid of a 2-byte wheel at 128 Hz, which is 11 million rows, takes under 0.01 s. The longest gap that's filled by default has 134 million rows, and takes 0.2 s.
