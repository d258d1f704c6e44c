// The first section of a saved operator, which says what it is and which mesh it belongs to.

import sha256
import ./allowance { Allowance }
import ./grouping { max_surfaces }
import ./position { Position }
import ./sections { LoadError }

pub const max_label_bytes = 1000

// The label comes after so many bytes, and takes the rest of the section.
const fixed_size = 56

pub data Header { surface_count: Size, allowance: Allowance, label: Text }

// Stands for a list of positions, which would take too much room to keep.
pub type MeshDigest = [u8; 32]

pub fn digest_of(positions: [Position]) -> MeshDigest {
  var hash = sha256.Sha256.new(), bytes = List<u8>()
  for chunk in positions.chunks(1024) {
    bytes.clear()
    for at in chunk {
      for coordinate in [at.x, at.y, at.z] {
        // Minus zero is zero.
        bytes.put_le64(if coordinate == 0.0 { 0 } else { coordinate.bits() })
      }
    }

    hash.add(bytes)
  }

  hash.digest()
}

pub fn encode(header: Header, mesh: MeshDigest) -> List<u8> {
  var bytes = List<u8>()
  bytes.put_le64(u64(header.surface_count))
  bytes.put_le64(header.allowance.relative.bits())
  bytes.put_le64(header.allowance.absolute.bits())
  bytes.extend(mesh)
  bytes.extend(header.label)
  bytes
}

pub fn decode(bytes: [u8]) -> (Header, MeshDigest) fails LoadError {
  claim if succeeds {
    result.0.surface_count <= max_surfaces and result.0.allowance.is_valid()
  }

  claim if succeeds { result.0.label.size <= max_label_bytes }

  if not (fixed_size <= bytes.size <= fixed_size + max_label_bytes) { fail :damaged }
  count = bytes.load_le64(0)
  allowance = Allowance {
    relative: F64.from_bits(bytes.load_le64(8)),
    absolute: F64.from_bits(bytes.load_le64(16)),
  }

  if count > max_surfaces or not allowance.is_valid() { fail :damaged }
  var mesh = [u8(0); 32]
  mesh.copy_from(bytes[24..fixed_size])
  label = bytes[fixed_size..].utf8() else fail :damaged
  (Header { surface_count: Size(count), allowance, label }, mesh)
}
