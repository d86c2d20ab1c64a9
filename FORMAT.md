# The layout of a save
Numbers are little-endian, and nothing is padded. `u8` to `u64` are unsigned, `i32` and `i64` are two's complement, and `f64` is the bits of an IEEE 754 double.

## The envelope
This part is the same in every version.

| Offset | Type | Field |
|-:|-|-|
| 0 | 8 bytes | The signature, `STARGRID` in ASCII |
| 8 | u32 | The version, which is 1 |
| 12 | u64 | The length of the whole save in bytes, checksum included |
| 20 | | The contents |
| length - 4 | u32 | The CRC-32 of all the bytes before it, as in gzip, PNG and zlib's `crc32` |

A reader checks these in order:
1. Without the whole signature, the bytes are **not a star file**.
2. If there are fewer than 24 of them, or the length or the checksum is wrong, they're **damaged**.
3. A higher version is **from a newer version**, and version 0 is damaged.

Any change to what follows needs a new version, and its readers still have to open this one.

## The header

| Offset | Type | Field |
|-:|-|-|
| 20 | u64 | The capacity of a page, which is at least 1 |
| 28 | u64 | The number of stars |
| 36 | u64 | The number of pages in use, counting overflow pages |
| 44 | u64 | The number of cuts in color |
| 52 | u64 | The number of cuts in brightness |
| 60 | u64 | The count of update reads |

None of them is above 2^56. The first five are the summary.

## The scales
From offset 68 come the cuts in color and then those in brightness, each an f64, in ascending order.

## The outline
The rest of the contents is a tree that divides the plane into regions. It's one entry, for the whole plane, and an entry begins with a u8:

| First byte | Entry | What follows |
|-:|-|-|
| 0 | A region | A u64 count of its stars, a u8 for their form, and the stars |
| 1 | A split in color | A u64 index into the cuts in color, from 0. Then the entry for the side below that cut, and then the entry for the side at or above it |
| 2 | A split in brightness | The same, with the cuts in brightness |

The tree's shape matters as well as its regions. A page that's merged goes to its neighbors across the split that's its parent.

A region's stars fill pages in the order that they're listed. If there are more than the capacity, those pages form a chain, and all but the last are full. An empty region has one page.

### Form 0: whole stars
Each star takes 24 bytes: an i64 id, an f64 color and an f64 brightness.

### Form 1: decimals
First come two origins, for color and then for brightness. Each is a u8 number of `places`, from 0 to 9, and an i32 `lowest`. Then each star takes 8 bytes: a u32 id, and u16 `steps` in color and in brightness.

A coordinate is `(lowest + steps) / 10^places`. The sum is exact, and the rest is one division of doubles, rounded to the nearest. Multiplying by 0.001 would give other values.

A writer may use either form, so long as it loses no bit. This package uses form 1 for each region that has stars and fits it, with the fewest places and the highest `lowest` that will do.

## Soundness
Contents are **damaged** unless all of this holds:
- The outline ends where the checksum begins, and has only the first bytes, indexes, forms and places that are allowed above.
- Each scale's cuts are finite and strictly ascend, and some split uses each of them.
- Each split's cut lies strictly inside the part of the plane that it divides.
- Each star's coordinates are finite and within its region, which includes its low edges and not its high ones.
- A region has more stars than the capacity only if they're all at one point.
- No two stars have the same id, color and brightness.
- The header has the right numbers of stars and pages.
- A file with no stars has just one region. Any other file may have empty ones.

Minus zero equals zero in each of these.

## An example
This file has a capacity of 2, and the stars (-1, 0.5, 2), (2, 0.75, 4.83) and (3, 1, -1.46).

```
53 54 41 52 47 52 49 44     STARGRID
01 00 00 00                 version 1
9f 00 00 00 00 00 00 00     159 bytes
02 00 00 00 00 00 00 00     a capacity of 2
03 00 00 00 00 00 00 00     3 stars
02 00 00 00 00 00 00 00     2 pages
01 00 00 00 00 00 00 00     1 cut in color
00 00 00 00 00 00 00 00     none in brightness
03 00 00 00 00 00 00 00     3 update reads
00 00 00 00 00 00 e8 3f     the cut, 0.75
01 00 00 00 00 00 00 00 00  a split at color cut 0
00 01 00 00 00 00 00 00 00  below it, a region of 1 star
00                            whole
ff ff ff ff ff ff ff ff       id -1
00 00 00 00 00 00 e0 3f       color 0.5
00 00 00 00 00 00 00 40       brightness 2
00 02 00 00 00 00 00 00 00  above it, a region of 2 stars
01                            decimals
02 4b 00 00 00                color in hundredths, from 75
02 6e ff ff ff                brightness in hundredths, from -146
02 00 00 00 00 00 75 02       id 2, 0 steps, 629 steps
03 00 00 00 19 00 00 00       id 3, 25 steps, 0 steps
7f ed 61 91                 the checksum
```
