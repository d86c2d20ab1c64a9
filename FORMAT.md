# The layout of a save
Numbers are little-endian, and nothing is padded. `u8` to `u64` are unsigned, `i32` and `i64` are two's complement, and `f64` is the bits of an IEEE 754 double.

## The envelope
This part is the same in every version.

| Offset | Type | Field |
|-:|-|-|
| 0 | 8 bytes | The signature, `STARGRID` in ASCII |
| 8 | u32 | The version, which is 1 |
| 12 | u64 | The length of the whole save in bytes, checksum included |
| 20 | | The contents |
| length - 4 | u32 | The CRC-32 of all the bytes before it, as in gzip, PNG and zlib's `crc32` |

A reader checks these in order:
1. Without the whole signature, the bytes are **not a star file**.
2. If there are fewer than 24 of them, or the length or the checksum is wrong, they're **damaged**.
3. A higher version is **from a newer version**, and version 0 is damaged.

Any change to what follows needs a new version, and its readers still have to open this one.
