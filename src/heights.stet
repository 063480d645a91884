// What a piano fits under. Heights are in centimetres above the floor.
import ./geometry { tolerance }
import ./sweep { keeps_margin }

// Whether the margin is kept between a piano this tall and a ceiling or the top of a door. A piano
// with no height fits under anything. A box fits only under a height that's given.
pub fn fits_under(top: F64?, height: F64?, margin: F64) -> Bool {
  claim if height is none { result }
  claim if height is some(tall) {
    result == (top is some(above) and keeps_margin(above - tall, margin))
  }

  tall = height else return true
  top is some(above) and keeps_margin(above - tall, margin)
}

// The lowest ceiling that a piano this tall fits under, to 0.1 cm. Only half of the tolerance is
// used, so that rounding can't make it one that `fits_under` refuses.
pub fn ceiling_for(height: F64, margin: F64) -> F64 {
  ((height + margin - tolerance / 2.0) * 10.0).ceil() / 10.0
}
