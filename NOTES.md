# Notes

## Open questions
None.

## Rules that must always hold
1. Every read of every pixel comes back exactly as it went in, whatever the counts were.
2. A step that's judged to be a cosmic ray moves the pixel's expected level by that step, and leaves its slope alone.
3. However an exposure is stopped, every read that was completed can be unpacked. If the packer itself is killed outright or loses power, a read is complete once it has been saved.
4. A damaged file never gives a wrong read, and never passes for a whole one.
5. Only a few bytes are kept for each pixel, however many reads there are.
6. No file that already exists is overwritten, and no file is deleted.
7. A ramp that only climbs steadily, flattens or stops is never listed as a cosmic ray, noise aside, whatever other pixels do.
8. A packed file only gets memory for the pixels that it really holds, and for 16 bands more, whatever its header claims.
9. If a raw file's size or modification time changes while it's being read, `pack` doesn't succeed, and its output never passes for a whole exposure.
10. Every complete read that was saved before such a failure can be unpacked.

## Other rules
- A raw file has no header, and FITS isn't read.
- The channels are all of one width. An array with another layout is still restored exactly, but packs less well.
- A last read that was only partly sent is kept as it is, unless the raw file changed. `pack` warns and exits with 0, and `unpack` writes it after the complete reads. A wrong `--width` or `--height` usually shows up as this warning.
- The width, the height and the number of channels are each from 1 to 65,535, and the width is a multiple of the channels.
- After Ctrl-C, SIGTERM or SIGHUP, `pack` reads on from a pipe for up to half a second or 16 MiB, and saves every whole read that it has. The file then counts as one that stops early. A second Ctrl-C, or a minute's wait, kills it outright.
- `pack` looks for a change once it has read the raw file, so it still saves every whole read up to the size at the start. But if the file is on standard input, and is partly read or open for writing too, it stops as soon as it sees one.
- On a system with no /dev/stdin, such a file is taken for a pipe, and a folder on standard input is only refused at its first read.
- An output that already exists is refused, even a named pipe or a device, without waiting for the camera's first read. For those, use `-` and redirect.
- Each read is forecast from those before it, so none after a damaged one can be restored.
- Bytes after the end of a packed exposure are damage.
- Every lone jump, up or down, moves the level and keeps the slope, even one that isn't listed as a ray. A jump right after another is taken for a new slope, as when a pixel fills.
- `unpack` and `rays` have no limit on memory, so a valid file is always restored.
- `rays` counts reads, columns and rows from 0.
- A channel of fewer than nine columns has no offset removed.
- A band of rows that coding wouldn't shrink is kept raw.
- `unpack` and `simulate` don't sync what they write.
- A folder as the raw input, named or on standard input, is refused before any output is created or written. If `pack` fails after creating its output, that file stays.
