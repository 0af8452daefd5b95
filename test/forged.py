#!/usr/bin/env python3
# Small files that claim the largest array are refused, or seen to be cut, in little memory.
import struct
from common import run_within


def crc_of_byte(crc):
    for _ in range(8):
        crc = (crc >> 1) ^ (0x82F63B78 if crc & 1 else 0)
    return crc


crc_table = [crc_of_byte(byte) for byte in range(256)]


def crc32c(crc, data):
    crc ^= 0xFFFFFFFF
    for byte in data:
        crc = (crc >> 8) ^ crc_table[(crc ^ byte) & 255]
    return crc ^ 0xFFFFFFFF


def sealed_file(version, contents, claimed_size):
    header = b"RAMP" + struct.pack("<4H", version, 65535, 65535, 1)
    seal = crc32c(0, header)
    head = struct.pack("<IQI", 0, claimed_size, crc32c(0, contents))
    return header + struct.pack("<I", seal) + head + struct.pack("<I", crc32c(seal, head)) + contents


# A read with the same bytes for each of its bands, which have three rows.
def forged_read(version, part):
    bands = 65535 // 3
    contents = bytes(8) + struct.pack("<I", len(part)) * (bands - 1) + part * bands
    return sealed_file(version, contents, len(contents))


sixteen_empty_lanes = struct.pack("<I", 2) * 15 + bytes(6 * 16)
damaged = (1, b"rampack: the file is damaged, after 0 good reads\n")
cut = (3, b"rampack: the file stops early, after 0 complete reads\n")

# `pack` writes raw files in version 3, and version 1 is still read.
for version in [1, 3]:
    for name, contents, (exit_code, message) in [
        ("empty-bands", forged_read(version, b""), damaged),
        ("empty-lanes", forged_read(version, sixteen_empty_lanes), damaged),
        ("huge-record", sealed_file(version, bytes(100_000), 1 << 33), cut),
    ]:
        with open(name, "wb") as file:
            file.write(contents)
        for args in [["unpack", name, "-"], ["unpack", "-", "-"], ["rays", name]]:
            said = run_within(128, *args, input=contents, exit_code=exit_code)
            assert said == message, (version, name, args, said)
