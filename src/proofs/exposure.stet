// What a packed read holds.

part of exposure

// Whether these are the first of the layout's bands.
spec fn Layout.has_bands(self, bands: [Band]) -> Bool {
  bands.size <= @band_count()
    and every i in 0..bands.size { bands[i].ramps.detector == @band_shape(i) }
}

// Whether these are the first bands of the raw read.
spec fn Layout.begins_with(self, raw: [u8], bands: [List<u8>]) -> Bool {
  raw.size == @detector.read_bytes()
    and bands.size <= @band_count()
    and every i in 0..bands.size { bands[i] == @band_of(raw, i) }
}

// Band i, even if it hasn't been made yet.
spec fn Exposure.band_at(self, i: Int) -> Band? {
  if not (0 <= i < @layout.band_count()) { return none }
  if i < @bands.size {
    @bands[i]
  } else {
    Band(@layout.band_shape(i), @lists_rays, @layout.edition)
  }
}

spec fn Exposure.ramps_of(self, i: Int) -> Ramps? { @band_at(i)?.ramps }

// Whether packing the read gives these bytes, and leaves `after`.
pub spec fn Exposure.packs(self, raw: [u8], packed: [u8], after: Exposure) -> Bool {
  opaque

  any parts: List<List<u8>> { @packs_as(raw, packed, parts, after) }
}

spec fn Exposure.packs_as(
  self,
  raw: [u8],
  packed: [u8],
  parts: [List<u8>],
  after: Exposure,
) -> Bool {
  parts.size == 1 + @layout.band_count()
    and has_parts(packed, parts)
    and @curve.is_written(parts[0], after.curve)
    and @packs_bands(raw, parts[1..], after)
    and packed.le32(0) == crc.crc32c(0, raw)
}

spec fn Exposure.packs_bands(self, raw: [u8], parts: [[u8]], after: Exposure) -> Bool {
  after.layout == @layout
    and raw.size == @layout.detector.read_bytes()
    and parts.size == @layout.band_count()
    and after.bands.size == parts.size
    and every i in 0..parts.size {
      @ramps_of(i) is some(before)
        and is_packed(before, @layout.band_of(raw, i), after.curve, parts[i], after.bands[i].ramps)
    }
}

// Whether the first bands of the read have been restored, and have learned what the packer's did.
spec fn Exposure.has_unpacked(self, bands: [List<u8>], raw: [u8], packer: Exposure) -> Bool {
  @layout.begins_with(raw, bands)
    and every i in 0..bands.size { @ramps_of(i) == packer.ramps_of(i) }
}

pub proof fn packing_needs_only_what_was_learned(
  packer: Exposure,
  other: Exposure,
  raw: [u8],
  packed: [u8],
  after: Exposure,
) {
  about packer.is_in_step_with(other), packer.packs(raw, packed, after)

  require packer.is_in_step_with(other), packer.packs(raw, packed, after)

  claim other.packs(raw, packed, after)

  prove every parts: List<List<u8>> {
    if packer.packs_as(raw, packed, parts, after) { other.packs_as(raw, packed, parts, after) }
  }
}

// The layout that the top of exposure.stet gives.
spec fn has_parts(packed: [u8], parts: [List<u8>]) -> Bool {
  packed.size == part_start(parts, parts.size)
    and has_sizes(packed, parts, parts.size - 1)
    and every i in 0..parts.size { has_part(packed, parts, i) }
}

spec fn part_start(parts: [List<u8>], i: Int) -> Int {
  claim result >= 4 * parts.size

  if i <= 0 { 4 * parts.size } else { part_start(parts, i - 1) + (parts.get(i - 1)?.size else 0) }
}

spec fn has_sizes(packed: [u8], parts: [List<u8>], count: Int) -> Bool {
  count <= parts.size and every i in 0..count {
    packed.le32(4 + 4 * i) is some(size) and size == parts[i].size
  }
}

spec fn has_part(packed: [u8], parts: [List<u8>], i: Int) -> Bool {
  start = part_start(parts, i)
  0 <= i < parts.size
    and start + parts[i].size <= packed.size
    and packed[start..start + parts[i].size] == parts[i]
}
