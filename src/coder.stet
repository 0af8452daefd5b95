// Turns each piece of the original file into the contents of a record, and back.

import ./detector { Detector }
import ./exposure { Exposure }
import ./format { Format, raw_from_fits }
import ./framing { Kind }

// One Coder either packs or unpacks. `exposure` has what it has learned of the latest ramp.
pub type Coder {
  format: Format,
  detector: Detector,
  lists_rays: Bool,
  pub readonly exposure: Exposure,
}

pub fn Coder.new(format: Format, detector: Detector, lists_rays: Bool = false) -> Coder {
  exposure = Exposure(detector, lists_rays: lists_rays, edition: format.edition)
  Coder { format, detector, lists_rays, exposure }
}

pub spec fn Coder.is_in_step_with(self, other: Coder) -> Bool {
  opaque

  @format == other.format
    and @detector == other.detector
    and @exposure.is_in_step_with(other.exposure)
}

pub proof fn coders_start_in_step(format: Format, detector: Detector, lists_rays: Bool) {
  claim Coder(format, detector).is_in_step_with(Coder(format, detector, lists_rays))
}

// What a read of this kind is forecast from. A ramp starts just as a raw file does.
spec fn Coder.exposure_for(self, kind: Kind) -> Exposure {
  if kind is :first_read {
    Coder(if @format.edition is :first { :old_raw } else { :raw }, @detector, @lists_rays).exposure
  } else {
    @exposure
  }
}

// Whether packing the piece gives these contents, and leaves `after`.
pub spec fn Coder.packs(self, kind: Kind, original: [u8], contents: [u8], after: Coder) -> Bool {
  opaque

  kind.is_used_by(@format)
    and after.format == @format
    and after.detector == @detector
    and if kind is :verbatim {
      contents == original and after.exposure == @exposure
    } else {
      any raw: List<u8> {
        @format.stores(raw, original) and @exposure_for(kind).packs(raw, contents, after.exposure)
      }
    }
}

pub fn Coder.pack(edit self, kind: Kind, original: [u8]) -> List<u8> {
  require kind.is_used_by(@format)
  claim (old self).packs(kind, original, result, self)

  if kind is :verbatim { return copy original }
  if kind is :first_read { @reset() }
  if @format.is_fits { @exposure.pack(raw_from_fits(original)) } else { @exposure.pack(original) }
}

// Whether whatever was packed is restored, and the unpacker then knows what the packer did.
pub spec fn Coder.restores(
  self,
  kind: Kind,
  contents: [u8],
  restored: List<u8>?,
  now: Coder,
) -> Bool {
  opaque

  every packer: Coder, original: List<u8>, after: Coder {
    if packer.is_in_step_with(self) and packer.packs(kind, original, contents, after) {
      restored == original and after.is_in_step_with(now)
    }
  }
}

pub proof fn piece_is_restored(
  packer: Coder,
  original: [u8],
  after: Coder,
  unpacker: Coder,
  kind: Kind,
  contents: [u8],
  restored: List<u8>?,
  now: Coder,
) {
  require packer.is_in_step_with(unpacker), packer.packs(kind, original, contents, after)
  require unpacker.restores(kind, contents, restored, now)
  claim restored == original and after.is_in_step_with(now)
}

// Returns none if the contents aren't the next piece. Then no more can be unpacked.
pub fn Coder.unpack(edit self, kind: Kind, contents: [u8]) -> List<u8>? {
  claim never panics
  claim (old self).restores(kind, contents, result, self)

  // Nothing that's learned or listed in one ramp reaches the next.
  claim before Exposure.unpack(exposure, _) { exposure == (old self).exposure_for(kind) }

  // Whatever the contents are, a read is only given if the exposure accepted it.
  claim if kind is not :verbatim and result is some(bytes) {
    any Exposure.unpack(_, _) returned some(accepted) { bytes == @format.store(accepted) }
  }

  if not kind.is_used_by(@format) { return none }
  if kind is :verbatim { return copy contents }
  if kind is :first_read { @reset() }
  prove every packer: Coder, original: List<u8>, after: Coder {
    if packer.is_in_step_with(old self) and packer.packs(kind, original, contents, after) {
      any raw: List<u8> {
        @format.stores(raw, original) and @exposure.packs(raw, contents, after.exposure)
      }
    }
  } by {
    prove packer.exposure_for(kind).is_in_step_with(@exposure)
  }

  @format.store(try @exposure.unpack(contents))
}

fn Coder.reset(edit self) { self = Coder(@format, @detector, @lists_rays) }
