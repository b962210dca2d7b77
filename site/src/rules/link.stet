// A design as one word, its code, which a link has after its #. Links that have been sent must go
// on working, and kept valleys' keys are made from codes, so a design's code can never change.
import bytes
import codec
import crc
import ./design { Design }

// The checksum keeps a mistyped link from opening some other valley.
pub fn code_of(made: Design) -> Text {
  encoded = bytes.encode(made)
  "{codec.base64_url(encoded)}.{crc.crc32(0, encoded)}"
}

pub fn design_in(code: Str) -> Design? {
  claim if result is some(made) { code_of(made) == code }

  made = try bytes.try_decode<Design>(try codec.from_base64(code.cut('.').0))
  if code_of(made) == code { made } else { none }
}

pub proof fn a_code_holds_its_design(made: Design) { claim design_in(code_of(made)) == made }
