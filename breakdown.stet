// Says where an operator's bytes go.

import ./format { Table }
import ./product { Plan }

// The sizes of the packed form's parts.
const tile_size = 56
const layer_size = 248  // With its ending.
const place_size = 4
const byte_codes_size = 256
const word_codes_size = 384
const shaded_codes_size = 96
const block_size = 32
const weight_size = 4
const quad_size = 64

pub data Breakdown {
  entry_bytes: Size = 0,    // Individually rounded entries.
  pattern_bytes: Size = 0,  // Row and column patterns, with their weights or their shadows' masks.
  header_bytes: Size = 0,   // Where each tile and block is, and how it's stored.
  surface_bytes: Size = 0,  // Each surface's place in the order, and its total exchange.
  entry_blocks: Size = 0,
  pattern_blocks: Size = 0,
}

pub fn Breakdown.total_bytes(self) -> Size {
  plus(@entry_bytes, @pattern_bytes + @header_bytes + @surface_bytes)
}

pub Breakdown is Shown {
  fn text(self) -> Text {
    [
      line("entries", @entry_bytes) + " in {@entry_blocks.with_noun("block", "blocks")}",
      line("patterns", @pattern_bytes) + " in {@pattern_blocks.with_noun("block", "blocks")}",
      line("headers", @header_bytes),
      line("surfaces", @surface_bytes),
      line("total", @total_bytes()),
    ].join("\n")
  }
}

fn line(name: Str, bytes: Size) -> Text {
  "{name.pad_end(8)} {bytes.with_commas().pad_start(14)} bytes"
}

pub fn count(table: Table, plan: Plan, surface_bytes: Size) -> Breakdown {
  var found = Breakdown { surface_bytes }
  found.header_bytes = plan.bytes() + 8 * table.starts.size + tile_size * table.tiles.size
  for tile in table.tiles {
    for layer in tile.layers {
      entry_blocks = layer.byte_codes.size + layer.word_codes.size
      pattern_blocks = layer.blocks.size + layer.shaded_codes.size
      places = place_size * (entry_blocks + layer.shaded_codes.size)
      entries = byte_codes_size * layer.byte_codes.size + word_codes_size * layer.word_codes.size
      patterns = weight_size * layer.weights.size
        + quad_size * layer.quads.size
        + shaded_codes_size * layer.shaded_codes.size
      found.header_bytes =
        plus(found.header_bytes, layer_size + places + block_size * layer.blocks.size)
      found.entry_bytes = plus(found.entry_bytes, entries)
      found.pattern_bytes = plus(found.pattern_bytes, patterns)
      found.entry_blocks = plus(found.entry_blocks, entry_blocks)
      found.pattern_blocks = plus(found.pattern_blocks, pattern_blocks)
    }
  }

  found
}

inline fn plus(size: Size, more: Int) -> Size {
  Size.of(i128(size) + more) else panic("what's in memory has a size")
}
