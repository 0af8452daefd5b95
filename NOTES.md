# Notes

## Open questions
- **What does the camera send?** SPEC.md names no format. We take raw reads, one after another: rows of unsigned 16-bit little-endian counts, with no header. FITS isn't read.
- **Which pixels share a readout channel?** We take a channel to be a strip of adjacent columns, all of one width, as on the HAWAII arrays. Another layout is still restored exactly, but packs less well.
- **What about a read that was only partly sent?** We keep its bytes as they are, so that nothing is lost. `pack` warns and exits with 0, and `unpack` writes them after the complete reads. A wrong `--width` or `--height` usually shows up as this warning.

## Rules that must always hold
1. Every read of every pixel comes back exactly as it went in, whatever the counts were.
2. A step that's judged to be a cosmic ray moves the pixel's expected level by that step, and leaves its slope alone.
3. However an exposure is stopped, every read that was completed can be unpacked. If the packer itself is killed outright or loses power, a read is complete once it has been saved.
4. A damaged file never gives a wrong read, and never passes for a whole one.
5. Only a few bytes are kept for each pixel, however many reads there are.
6. No file that already exists is overwritten.

## Other rules
- The width, the height and the number of channels are each from 1 to 65,535, and the width is a multiple of the channels.
- Ctrl-C, SIGTERM and SIGHUP wait up to a minute for `pack` to save the read in hand. The file then counts as one that stops early.
- `pack` reads a file only as far as its size at the start. An exposure that's still being taken has to come through a pipe.
- An output that already exists is refused, even a named pipe or a device. For those, use `-` and redirect.
- Each read is forecast from those before it, so none after a damaged one can be restored.
- Bytes after the end of a packed exposure are damage.
- A lone jump downward also moves the level and keeps the slope, but isn't listed as a ray. A jump right after another is taken for a new slope, as when a pixel fills.
- No ray is judged in the first two reads, or while a whole band's forecasts are far off, as after a garbled read.
- `rays` counts reads, columns and rows from 0. It lists what the packer judged, which includes a few noise spikes and pixels near full.
- A channel of fewer than nine columns has no offset removed.
- A band of rows that coding wouldn't shrink is kept raw.
- `unpack` and `simulate` don't sync what they write.
