# A saved operator
This is version 1 of the format. samples/version_1.heat is a small sample, with every kind of block.

Numbers are little-endian, and an F64 is its IEEE 754 bits. A *section* is a u64 size, and then that
many bytes, which its contents fill exactly.

| In order | Size | Contents |
|-|-|-|
| Magic | 8 | `HEATMTRX`, in ASCII |
| Version | u32 | 1 |
| Checksum | u32 | |
| Header | a section | See below. It has from 56 to 1,056 bytes. |
| Checksum | u32 | |
| Starts | a section | A u64 for each of the P patches, which is the number of its first leaf, and then one for the number of leaves |
| Slots | a section | A u64 for each surface |
| Tiles | P × (P + 1) / 2 sections | One for each row patch r and column patch c ≥ r, ordered by c and then by r |
| Checksum | u32 | Nothing may follow it. |

## The checksums
Each is the CRC-32 of zip, PNG and zlib, over all the bytes before it **apart from the earlier
checksums**. So the last one covers the header too. This checks a file:

```python
import zlib

def has_right_checksums(data):
    number = lambda at, size: int.from_bytes(data[at:at + size], "little")
    header_end = 24 + number(16, 8)
    crc = 0
    for start, end in [(0, 12), (16, header_end), (header_end + 4, len(data) - 4)]:
        crc = zlib.crc32(data[start:end], crc)
        if not start < end <= len(data) - 4 or crc != number(end, 4):
            return False
    return data[:8] == b"HEATMTRX"
```

Every version will start with the same magic, its number and their checksum. If the magic is wrong,
but the checksum is the one for the right magic, the bytes are damaged. If both are wrong, they aren't
a saved operator. A higher version only counts as a later one if its checksum is right.

## The header
| At | Size | Contents |
|-:|-|-|
| 24 | u64 | The number of surfaces, up to 2²⁸ |
| 32 | F64 | The allowance's relative part, from 0 to below 1 |
| 40 | F64 | Its absolute part, which is finite and at least 1e-21 |
| 48 | 32 | The SHA-256 of each position's x, y and z in turn, as F64s, with minus zero written as zero |
| 80 | the rest | The label, in UTF-8 |

## Starts and slots
A *leaf* has 16 slots, and a *patch* has from 1 to 64 leaves. The first patch starts at leaf 0. A
surface's slot is its leaf's number times 16, plus its place in that leaf. The slots are all different,
and are inside the leaves. There are at least 16 × (leaves − P) + P of them.

## A tile
A tile has an *entry* for each slot of its row patch against each slot of its column patch. The
exchange between two surfaces is the entry for their slots, plus the entry for their slots the other
way round, if there's a tile for it. It counts in quanta of 2⁻⁷² m².

A tile's section holds its *layers*, of which there may be none. Each is a u8 `shift`, which is below
96 and below the last layer's, and then four lists. A list is a u64 count, and then that many blocks.
An entry is the sum of what the blocks that cover it say, each in its layer's *units* of 2^`shift`
quanta.

A block in the first three lists covers one leaf against another. It starts with a u8 row leaf and a u8
column leaf, counted from the start of their patches, and a u16 weight of at most 32,767. For row i and
column j, from 0 to 15, it says its weight times a code. Division rounds down.

| List | The rest of a block | The code |
|-|-|-|
| 1. Bytes | 256 u8s | `codes[64 × (i / 4) + 4 × j + i % 4]` |
| 2. Words | 6 lines of 32 u16s | With `p = i / 2` and `k = 2 × j + i % 2`, the low 12 bits of `line[p][k]` if p < 6. Otherwise it's the top 4 bits of `line[3 × (p − 6) + n][k]` for n = 0, 1 and 2, lowest first. |
| 3. Shaded | 4 u64 masks, 16 u8s for the rows and 16 for the columns | `(rows[i] + columns[j]) % 256` if bit `4 × j + i % 4` of `masks[i / 4]` is set, and otherwise 0 |

A block in the fourth list is of patterns, and covers any row leaves against any column leaves.

| Size | Contents |
|-|-|
| u64, u64 | A bit for each of its row leaves, and for each of its column leaves. Leaf 0 is the lowest. |
| u32 | Q, the number of quads, from 1 to 8. A quad has four *planes*. |
| u32 | W, the number of wide patterns, from 0 to 2 × Q |
| 4 × Q u32s | A weight for each plane |
| Q × 64 i8s for each of its row leaves, and then for each of its column leaves | Place k of the leaf has its byte for plane p at `64 × (p / 4) + 4 × k + p % 4`. |

The first 2 × W planes are in pairs, each of which is one wide pattern. That has the first plane's
weight, and its codes are 256 times the first plane's byte plus the second's. Every other plane is a
pattern whose codes are its bytes. The block says the sum, over its patterns, of the weight times the
row's code times the column's code.

## What else loading checks
Bytes that break anything above, or any of these, are refused as damaged.
- Every block is inside its tile, and says nothing negative, even of slots that no surface has.
- A pattern that covers anything has a weight of at most 16,000,000, or 65,000 if it's wide.
- For each leaf against another, take the most that each block says there. Those add up to less than
  2³⁸ units in each layer, and to less than 2⁹⁷ quanta in all.
- A surface's exchange with itself is zero.
- The exchanges of all the pairs add up to at most 10⁷ m².
