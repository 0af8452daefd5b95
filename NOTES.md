# Notes

## Rules that must always hold
1. Every read of every pixel comes back exactly as it went in, whatever the counts were.
2. However an exposure stops or `pack` fails, every complete read that was saved can be unpacked, behind its headers if it's FITS. After one request to stop, `pack` saves every whole read that it has taken, provided that the output can be written. It never gives up on a stuck output by itself.
3. A damaged file never gives a wrong read, and never passes for a whole one.
4. If an input file's size or modification time changes while it's being read, `pack` doesn't succeed, and its output never passes for a whole exposure.
5. What `unpack` writes of a FITS file is always the beginning of the original, and when it exits with 0, all of it. The exception is a file that was written over while it was being packed. Then it may mix old bytes with new, as for a raw file, and both commands fail.
6. `pack --reads N` never waits for more input once N reads have arrived. When it succeeds, the packed file is byte for byte the one that the input's first N reads, or all of a shorter input, would give without the option.
7. No file that already exists is overwritten, and no file is deleted.
8. Only a few bytes are kept for each pixel, however many reads there are. A packed file only gets memory for the pixels that it really holds, and for 16 bands more, whatever its header claims.
9. A step that's judged to be a cosmic ray moves the pixel's expected level by that step, and leaves its slope alone.
10. A ramp that only climbs steadily, flattens or stops is never listed as a cosmic ray, noise aside, whatever other pixels do.
11. Each ramp of a cube lists exactly the rays that it would as a raw file of its own.
12. Dead, saturated or lone hot pixels hardly ever hide a large ray in a healthy pixel, or fill the list with false ones. README.md gives the limits and the bounds. Even within those limits, about one drawn field in 5,000 breaks the bounds, mostly by a few false rays.

## Other rules

### Inputs and outputs
- The width, the height and the number of channels are each from 1 to 65,535, and the width is a multiple of the channels.
- The channels are all of one width. An array with another layout is still restored exactly, but packs less well.
- A last read that was only partly sent is kept as it is, unless the raw file changed. `pack` warns and exits with 0, and `unpack` writes it after the complete reads. A wrong `--width` or `--height` usually shows up as this warning.
- `--reads` takes any number up to 2^63 - 1. If the input ends sooner and partway through a read, `pack` gives both warnings.
- After a request to stop, `pack` reads on from a pipe for up to half a second or 16 MiB.
- `pack` looks for a change once it has read the raw file, or as much as `--reads` asks for, so it still saves every whole read of that, up to the size at the start. But if the file is on standard input, and is partly read or open for writing too, it stops as soon as it sees one. On a system with no /dev/stdin, such a file is taken for a pipe.
- A folder as the input, named or on standard input, is refused before any output is created or written. On a system with no /dev/stdin, one on standard input is only refused at its first read.
- An output that already exists is refused, even a named pipe or a device, without waiting for the camera's header or first read. For those, use `-` and redirect.
- If `pack` fails after creating its output, that file stays.
- `unpack` and `simulate` don't sync what they write.
- Bytes after the end of a packed exposure are damage.
- `unpack` and `rays` have no limit on memory, so a valid file is always restored.

### Forecasts
- Every lone jump, up or down, moves the level and keeps the slope, even one that isn't listed as a ray. A jump right after another is taken for a new slope, as when a pixel fills, unless it's upward and over four times as large.
- The curve of how ramps flatten only applies to pixels that gain 128 counts a read or more.
- A channel of fewer than nine columns has no offset removed.
- A band of rows that coding wouldn't shrink is kept raw.

### FITS files
- A FITS file begins with `SIMPLE = T`. A header ends with the last byte of the block that holds its END card, and that's what has to be within 16 MiB.
- A size keyword may be anywhere in its header, in fixed or free format, and its first card counts. An extension with no PCOUNT or GCOUNT has 0 and 1. A unit with NAXIS = 0 has no data.
- A size is unusable if it's missing, negative, not an integer or 2^63 or more, if BITPIX isn't one of the standard's six, or if NAXIS is over 999.
- The search for the cube ends at the first block after a unit that doesn't begin an extension. A first cube that's too wide or too high is refused, even if a later one would do.
- The output is only created once the cube's header has arrived. So a signal or a changed file before then leaves none, and an output that can't be created is only found out then.
- The headers up to the cube's are unpacked whole or not at all.
- What follows the cube is saved a MiB at a time. A signal also saves as much of it as has arrived.
