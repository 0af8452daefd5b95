# Reviews

Bugs 1 to 5 have since been fixed, and so has the first review's fifth gap. The other gaps stay, as the owner decided.

## 2027-01-09, of 8fce43d

Two bugs were found, both in what `rays` lists. Neither affects restoring.

This script, field.py, makes the input for both. It writes 30 reads of a faint 128 × 128 field. It takes the read noise, how many rows at the bottom always read 0, and the size of 100 rays that it plants well away from those rows.

```python
import random, struct, sys
noise, dead, step = map(int, sys.argv[1:])
rng = random.Random(1)
for read in range(30):
    for y in range(128):
        for x in range(128):
            ray = step if x == y and 20 <= y < 120 and read >= 10 + y % 15 else 0
            count = round(10000 + 10 * read + ray + rng.gauss(0, noise))
            sys.stdout.buffer.write(struct.pack("<H", 0 if y >= 128 - dead else count))
```

### Bug 1: a few dead or saturated rows hide every ray in the other rows

    python3 field.py 30 4 5000 | tmp/main pack - - --width 128 --height 128 | tmp/main rays -

**Right answer:** the 100 rays, at (20, 20) to (119, 119). Each is a lone step of 5,000 counts, over 160 times the noise, in a steady pixel that's far from full, in read 10 or later. No read is garbled, and none of README.md's reasons for a miss applies. With no dead rows (`30 0 5000`), all 100 are listed.

**What it did:** it listed **none of them**, gave no warning and exited with 0. The list doesn't look empty, since it has the false rays of bug 2.

- It also lists none with steps of 40,000, with three dead rows, or with a noise of 25. It lists 9 with a noise of 22, and 77 with two dead rows. With a noise of 20, a like field had all 100 listed.
- The rows needn't be dead. With the last eight rows bright enough to stop at a 14-bit converter's 16,383, it listed 0 of 100 rays of 3,000 counts.
- At 2048 × 128 in 32 channels, with four dead rows, it listed 46 of 100.

### Bug 2: such rows also make hundreds of false rays in healthy rows

    python3 field.py 7 4 0 | tmp/main pack - - --width 128 --height 128 | tmp/main rays -

**Right answer:** no rays, or next to none. None was planted, and with no dead rows (`7 0 0`) none is listed. README.md asks for more than five standard deviations, and rule 7 says "whatever other pixels do". Both allow for noise, but the noise in these pixels is the same in both runs.

**What it did:** it listed **1,209 rays**, 1,190 of them in rows 0 to 5. Of the steps, 291 are under twice the read noise, and the smallest is 2 counts.

- One dead row (`7 1 0`) gives 101.
- Four dead rows at the top or in the middle gave about 1,300, mostly in the rows just below them.
- The last four rows saturating at 65,535 gave 87, where the same field without them gave 2.

### Known gaps that could hurt, for the owner to decide

README.md or NOTES.md allows each of these.

1. **A write through a memory map can go unseen.** A writer that already had the raw file mapped and written overwrote it during `pack`. The size and time stayed, `pack` and `unpack` both exited with 0, and the result was neither the old file nor the new.
2. **A camera that crashes leaves a file that passes for whole.** If it dies between reads, both commands exit with 0 and say nothing. With `--reads` or `--fits`, `pack` warns, but still exits with 0, and so does `unpack`.
3. **A small cube in front of the real one is taken in its place, with no warning.** Behind a 256 × 256 × 1 primary cube, a cube of 20 reads packed to 98% of the file's size and listed no rays. Without it, that was 36% and 131 rays.
4. **`--reads` on `< file` drops the rest with no warning.** Two reads of five were packed, with exit code 0. Someone who then deletes the raw file loses three.
5. **Stopping can lose tiny reads that `pack` has already taken from the pipe.** It was sent 12 MB of 2 × 2 reads, and SIGTERM after a second. The sender finished without error, but `pack` ran into its minute's limit with 10.5 MB saved. At 8 × 8 it saved them all in 4 s. A disk that syncs more slowly would lose larger reads.
6. **Tiny reads are slow to pack to a named file, even from a finished one.** 300,000 reads of 8 × 8 took 18 s, against 0.8 s through standard output. On a busy machine, 20,000 took 9.5 s.
7. **`rays` misses long tracks, and some rays in bright pixels.** It missed all of a track of 35 pixels in a channel of 64, and a step of 1,400 in a lone bright pixel in row 48, which it found in row 49.

Two more are already before the owner. A file that only grows past read N fails (NOTES.md's open question), and three 8192 × 8192 reads of zeros, packed to 11 MB, take 792 MiB to unpack (accepted).

### Tried, with no fault found

- About 25,000 drawn exposures, raw and as FITS cubes behind drawn tables, random groups and data that looks like headers. Each was restored, cut, damaged and packed with `--reads`, and its rays were checked against README.md's rule and between raw and FITS.
- Arrays from 1 × 65535 to 65535 × 64 and 4096 × 4096, 65,535 channels, 200,000 reads in steady memory, both sides of the 16 MiB limit, a header of 205,000 cards, and forged record sizes.
- 2,000 signals to a camera and `pack` together, idle and busy, on four cores and on one. Every file counted as stopping early, and had every read that was sent. So the race in the last ticket's closing note, between a signal and the pipe's end, didn't show.
- Links, odd names, sockets, terminals, a reset connection, closed and full outputs, piping into itself, odd values of `--reads`, and an input that grows, is cut or is replaced.

### What's called proved

Each of these slips, planted in a scratch copy, still passed `stet prove`. The program has none of them, and README.md now calls those parts only tested.

- `Packing.finish` drops the bytes that it's given, which loses a partial last read or a FITS file's tail.
- `RawInput.fill` takes a pause in the input for its end.
- `pack --reads` drains the pipe before it exits.
- `Output.create` ignores the name, so nothing is synced.
- `Pixel.step` is halved.
- Slopes are forgotten even while the forecasts are good, and a pixel with no slope lists no ray.

## 2027-01-09, second review, of 787cc45

Three more bugs were found, again in what `rays` lists. None affects restoring, and none needs a dead row. The code hasn't changed, so bugs 1 and 2 are still open.

This script, sky.py, makes the input for bugs 3 and 5. It writes 60 reads of a 128 × 128 field that gains 100 counts in each. It takes a defect, the read noise, and the size of 896 rays that it plants from read 30 on.

```python
import random, struct, sys
defect, noise, step = sys.argv[1], int(sys.argv[2]), int(sys.argv[3])
rng = random.Random(1)
bias = [rng.gauss(10000, 300) for _ in range(128 * 128)]
for read in range(60):
    for y in range(128):
        for x in range(128):
            ray = step if y >= 16 and x % 16 == y % 16 and read >= 30 + (x + 7 * y) % 29 else 0
            count = bias[128 * y + x] + 100 * read + ray + rng.gauss(0, noise)
            if defect == "pixel" and (x, y) == (5, 8): count = 10000 + min(1000 * read, 4000)
            if defect == "quarter" and x < 32 or defect == "half" and x < 64: count = 0
            sys.stdout.buffer.write(struct.pack("<H", round(count)))
```

    list() { python3 sky.py "$@" | tmp/main pack - - --width 128 --height 128 --channels 4 | tmp/main rays -; }

### Bug 3: one hot pixel that fills early hides real rays, and makes false ones, all over the array

    list pixel 0 5000
    list pixel 10 0

The pixel at (5, 8) gains 1,000 counts in a read, and is full at 14,000 from read 4 on. All the others are healthy.

**Right answer:** what the same field gives without that pixel. With no noise (`none 0 5000`), that's all 896 rays, each with a step of exactly 5,000. With noise and no rays (`none 10 0`), it's 13 lines. Rule 7 says "whatever other pixels do", and the noise is the same in both runs.

**What it did:** with no noise, it **missed 86 of the 896 rays**, gave no warning and exited with 0. One is at (26, 122), whose counts in reads 37 to 42 are 14336, 14436, 14536, 19636, 19736 and 19836. The steps that it did list ran from 4,925 to 5,090. With noise and no rays, it listed **374**, in 116 rows, nearly all in reads 38 to 41.

- README.md's reasons for a miss don't fit. A bend in the curve can cost "about half a read's gain", and these rays are 50 times the gain. The missed pixels' own counts have no other jump.
- With the hot pixel at (5, 9), the answers are 896 and 13 again.
- With both noise and rays (`pixel 10 5000`), it missed 6 and listed 386 false ones.
- It grows with the array. In a like field of 2048 × 1024, one such pixel took the false rays from 1,705 to 29,351, and the missed ones from 0 to 85.
- The packed file grows too, by 9% with noise, and ninefold without.

### Bug 4: a healthy field under a bright sky lists thousands of false rays in its third read

    shape='--width 2048 --height 2048 --channels 32'
    tmp/main simulate - $shape --reads 4 --sky 200 | tmp/main pack - - $shape | tmp/main rays -

**Right answer:** about 450 rays in read 2, as in read 3, which has 445. `simulate` plants about 420 in each read, at random places, and each is 200 counts or more.

**What it did:** it listed **4,838 in read 2**, of which 4,385 have a step under 100. Of the 4,838, 4,142 are in rows 0, 64, 128 and so on, with 81 to 172 in each of those rows and a median step of 37. They aren't rare tails of the noise, since the other rows have the same noise and few of them.

- Read 2 has 2,317 with `--sky 100`, 5,711 with 400, and 2,842 with 1200. The default of 12 gives 536.

### Bug 5: a dead readout channel makes false rays in the healthy ones, in every read

    list quarter 10 0
    list half 10 0

**Right answer:** about 13 or fewer, as with no dead channel, for the reasons given under bug 2. That bug is about rows, so a cure for it may leave this one.

**What it did:** it listed **218** with one of the four channels at 0, and **7,345** with two. With rays planted (`half 10 5000`), it also missed 30 of the 448 in the healthy channels.

- In a like field of 256 × 256, with three of four channels dead, it found 3 of 46 rays and listed 16,987 false ones.
- The columns needn't be dead. With the left half stopped at a 14-bit converter's 16,383, it listed 20,899 false ones, against 6 when that half stopped at 65,535.

### More known gaps that could hurt, for the owner to decide

README.md or NOTES.md allows each of these.

1. **Damage in one ramp loses all the later ramps too,** though each starts afresh. One flipped bit in the first read of a cube of ten ramps left only the header. `unpack` exits with 1.
2. **Some FITS files list no rays, with no warning.** That's so for rays in a second cube, as from a second detector, for reads that run along the fourth axis with NAXIS3 = 1, and for reads past a stale NAXIS3. Each file was restored exactly.
3. **With `--fits`, a mistyped output folder is only reported once the camera has sent its header.** `pack` waits as if all were well, and then exits with 1 as the exposure begins.
4. **The noise that `rays` expects is slow to fit a noisy pixel or a small window.** With one channel of four five times as noisy as the rest, it listed 5,991 false rays in 40 reads of 256 × 256. In a 16 × 16 window with a noise of 7, it missed half of the rays of 1,000 counts that came in read 2.
5. **A reset inside a raw file is followed by false rays.** Two bright exposures of ten reads, one after the other, listed 586 in read 11, against about 7 in most others.

### Tried, with no fault found in restoring

- About 130 made-up scenes, each restored exactly. They had reference pixels, spectra, gradients, hot and noisy pixels, interleaved channels, coarse converters, falling ramps, clouds, a repeated read, and noise from 0 to 1,000 counts.
- 1,500 drawn exposures whose curve changes wildly in each read, each packed, packed again, restored and listed.
- A read of over 2 GiB, by file and by pipe, and a FITS stream of 5 GB with 3,000 ramps, in 18 MiB of memory.
- The same packed bytes on one core. Under Valgrind, which has no AVX-512, the same packed bytes, reads and rays.
- `nohup`, stopping and resuming, non-blocking pipes, a live `pack | unpack`, a pipe whose writer has already gone, a partly read standard input, files in /proc, closed standard streams, limits on file size and open files, and appending to the input.
- FITS headers with signs and leading zeros, Latin-1 text, cards that look like END, END at either edge of a block, a cube inside another extension's data, and axes of 2^63 - 1.
- README.md's figures for the field of stars (size, time and memory), and its count of the flat field's rays.
