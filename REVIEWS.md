# Reviews

## 2027-01-09, of 8fce43d

Two bugs were found, both in what `rays` lists. Neither affects restoring.

This script, field.py, makes the input for both. It writes 30 reads of a faint 128 × 128 field. It takes the read noise, how many rows at the bottom always read 0, and the size of 100 rays that it plants well away from those rows.

```python
import random, struct, sys
noise, dead, step = map(int, sys.argv[1:])
rng = random.Random(1)
for read in range(30):
    for y in range(128):
        for x in range(128):
            ray = step if x == y and 20 <= y < 120 and read >= 10 + y % 15 else 0
            count = round(10000 + 10 * read + ray + rng.gauss(0, noise))
            sys.stdout.buffer.write(struct.pack("<H", 0 if y >= 128 - dead else count))
```

### Bug 1: a few dead or saturated rows hide every ray in the other rows

    python3 field.py 30 4 5000 | tmp/main pack - - --width 128 --height 128 | tmp/main rays -

**Right answer:** the 100 rays, at (20, 20) to (119, 119). Each is a lone step of 5,000 counts, over 160 times the noise, in a steady pixel that's far from full, in read 10 or later. No read is garbled, and none of README.md's reasons for a miss applies. With no dead rows (`30 0 5000`), all 100 are listed.

**What it did:** it listed **none of them**, gave no warning and exited with 0. The list doesn't look empty, since it has the false rays of bug 2.

- It also lists none with steps of 40,000, with three dead rows, or with a noise of 25. It lists 9 with a noise of 22, and 77 with two dead rows. With a noise of 20, a like field had all 100 listed.
- The rows needn't be dead. With the last eight rows bright enough to stop at a 14-bit converter's 16,383, it listed 0 of 100 rays of 3,000 counts.
- At 2048 × 128 in 32 channels, with four dead rows, it listed 46 of 100.

### Bug 2: such rows also make hundreds of false rays in healthy rows

    python3 field.py 7 4 0 | tmp/main pack - - --width 128 --height 128 | tmp/main rays -

**Right answer:** no rays, or next to none. None was planted, and with no dead rows (`7 0 0`) none is listed. README.md asks for more than five standard deviations, and rule 7 says "whatever other pixels do". Both allow for noise, but the noise in these pixels is the same in both runs.

**What it did:** it listed **1,209 rays**, 1,190 of them in rows 0 to 5. Of the steps, 291 are under twice the read noise, and the smallest is 2 counts.

- One dead row (`7 1 0`) gives 101.
- Four dead rows at the top or in the middle gave about 1,300, mostly in the rows just below them.
- The last four rows saturating at 65,535 gave 87, where the same field without them gave 2.

### Known gaps that could hurt, for the owner to decide

README.md or NOTES.md allows each of these.

1. **A write through a memory map can go unseen.** A writer that already had the raw file mapped and written overwrote it during `pack`. The size and time stayed, `pack` and `unpack` both exited with 0, and the result was neither the old file nor the new.
2. **A camera that crashes leaves a file that passes for whole.** If it dies between reads, both commands exit with 0 and say nothing. With `--reads` or `--fits`, `pack` warns, but still exits with 0, and so does `unpack`.
3. **A small cube in front of the real one is taken in its place, with no warning.** Behind a 256 × 256 × 1 primary cube, a cube of 20 reads packed to 98% of the file's size and listed no rays. Without it, that was 36% and 131 rays.
4. **`--reads` on `< file` drops the rest with no warning.** Two reads of five were packed, with exit code 0. Someone who then deletes the raw file loses three.
5. **Stopping can lose tiny reads that `pack` has already taken from the pipe.** It was sent 12 MB of 2 × 2 reads, and SIGTERM after a second. The sender finished without error, but `pack` ran into its minute's limit with 10.5 MB saved. At 8 × 8 it saved them all in 4 s. A disk that syncs more slowly would lose larger reads.
6. **Tiny reads are slow to pack to a named file, even from a finished one.** 300,000 reads of 8 × 8 took 18 s, against 0.8 s through standard output. On a busy machine, 20,000 took 9.5 s.
7. **`rays` misses long tracks, and some rays in bright pixels.** It missed all of a track of 35 pixels in a channel of 64, and a step of 1,400 in a lone bright pixel in row 48, which it found in row 49.

Two more are already before the owner. A file that only grows past read N fails (NOTES.md's open question), and three 8192 × 8192 reads of zeros, packed to 11 MB, take 792 MiB to unpack (accepted).

### Tried, with no fault found

- About 25,000 drawn exposures, raw and as FITS cubes behind drawn tables, random groups and data that looks like headers. Each was restored, cut, damaged and packed with `--reads`, and its rays were checked against README.md's rule and between raw and FITS.
- Arrays from 1 × 65535 to 65535 × 64 and 4096 × 4096, 65,535 channels, 200,000 reads in steady memory, both sides of the 16 MiB limit, a header of 205,000 cards, and forged record sizes.
- 2,000 signals to a camera and `pack` together, idle and busy, on four cores and on one. Every file counted as stopping early, and had every read that was sent. So the race in the last ticket's closing note, between a signal and the pipe's end, didn't show.
- Links, odd names, sockets, terminals, a reset connection, closed and full outputs, piping into itself, odd values of `--reads`, and an input that grows, is cut or is replaced.

### What's called proved

Each of these slips, planted in a scratch copy, still passed `stet prove`. The program has none of them, and README.md now calls those parts only tested.

- `Packing.finish` drops the bytes that it's given, which loses a partial last read or a FITS file's tail.
- `RawInput.fill` takes a pause in the input for its end.
- `pack --reads` drains the pipe before it exits.
- `Output.create` ignores the name, so nothing is synced.
- `Pixel.step` is halved.
- Slopes are forgotten even while the forecasts are good, and a pixel with no slope lists no ray.
