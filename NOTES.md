# Notes

## Open questions
- **What does the camera send?** SPEC.md names no format. We take raw reads, one after another: rows of unsigned 16-bit little-endian counts, with no header. FITS isn't read.
- **Which pixels share a readout channel?** We take a channel to be a strip of adjacent columns, all of one width, as on the HAWAII arrays. Another layout is still restored exactly, but packs less well.

## Rules that must always hold
1. Every read of every pixel comes back exactly as it went in, whatever the counts were.
2. A step that's judged to be a cosmic ray moves the pixel's expected level by that step, and leaves its slope alone.
3. However an exposure is stopped, every read that was completed can be unpacked.
4. A damaged file never gives a wrong read, and never passes for a whole one.
5. Only a few bytes are kept for each pixel, however many reads there are.
6. No file that already exists is overwritten.
