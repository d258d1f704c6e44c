// Says where an operator's bytes go.

import ./format { PlacedTile, header_size }

// A PlacedTile is two slots and a list, which is three words.
const placed_tile_size = 40

pub data Breakdown {
  entry_bytes: Size = 0,    // Individually rounded entries.
  pattern_bytes: Size = 0,  // Row and column patterns, with their weights.
  header_bytes: Size = 0,   // Where each tile and block is, and how it's stored.
  surface_bytes: Size = 0,  // Each surface's place in the order, and its total exchange.
  entry_blocks: Size = 0,
  pattern_blocks: Size = 0,
}

pub fn Breakdown.total_bytes(self) -> Size {
  @entry_bytes + @pattern_bytes + @header_bytes + @surface_bytes
}

pub Breakdown is Shown {
  fn text(self) -> Text {
    [
      line("entries", @entry_bytes) + " in {@entry_blocks.with_noun("block", "blocks")}",
      line("patterns", @pattern_bytes) + " in {@pattern_blocks.with_noun("block", "blocks")}",
      line("headers", @header_bytes),
      line("surfaces", @surface_bytes),
      line("total", @total_bytes()),
    ].join("\n")
  }
}

fn line(name: Str, bytes: Size) -> Text {
  "{name.pad_end(8)} {bytes.with_commas().pad_start(14)} bytes"
}

pub fn count(tiles: [PlacedTile], surface_bytes: Size) -> Breakdown {
  var found = Breakdown { surface_bytes, header_bytes: tiles.size * placed_tile_size }
  for placed in tiles {
    for block in placed.tile.blocks() {
      found.header_bytes += header_size
      match block.header.form {
        :entries(_) => {
          found.entry_bytes += block.body.size
          found.entry_blocks += 1
        }
        :patterns(_, _) => {
          found.pattern_bytes += block.body.size
          found.pattern_blocks += 1
        }
      }
    }
  }

  found
}
