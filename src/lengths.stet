// How a gap, a headroom or a width is written.
import ./geometry { tolerance }

// No two places in a plan are nearly this many centimetres apart.
spec fn is_possible(length: F64) -> Bool { 0.0 <= length <= 1e8 }

// A length is rounded down, so that it never promises more room than there is. The tolerance keeps
// a gap of 25 that was worked out as 24.9999999 from losing a whole tenth.
fn tenths_below(length: F64) -> Int {
  claim if is_possible(length) {
    result >= 0 and length - 0.1 < F64(result) / 10.0 <= length + 0.000002
  }

  ((length + tolerance) * 10.0).floor().to_int() else panic("a length is finite")
}

// How a person reads a length that's this many tenths of a centimetre.
spec fn spelled(tenths: Int) -> [u8] {
  fraction: [u8] = if tenths % 10 == 0 { [] } else { ".".bytes + signed_decimal(tenths % 10) }
  signed_decimal(tenths / 10) + fraction + " cm".bytes
}

pub fn length_text(length: F64) -> Text {
  claim result.bytes == spelled(tenths_below(length))

  tenths = tenths_below(length)
  if tenths % 10 == 0 { "{tenths / 10} cm" } else { "{tenths / 10}.{tenths % 10} cm" }
}
