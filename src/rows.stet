// Holds up to 64 bytes of a name in a row, so that vector instructions can test them all at once.

import masks { Lane64 }

pub const row_size = 64

// With AVX-512 this is one masked load.
pub inline fn row_of(bytes: [u8], padding: u8) -> [u8; row_size] {
  require bytes.size <= row_size
  claim every k in 0..row_size {
    result[k] == if k < bytes.size { bytes[k] } else { padding }
  }

  var row = [padding; row_size]
  row[..bytes.size].copy_from(bytes)
  row
}

pub inline fn is_any_lane(holds: fn(Lane64) -> Bool) -> Bool {
  claim result == any k in 0..row_size { holds(k) }

  lanes = masks.bitmask_x64(holds)
  lanes != 0
}
