// Checks that every float from 0 to 1 is read as its true value. The proofs only show that
// `Light.of_float` agrees with `light_of`, and would miss a slip in both.
import ../float_bits { Light, white_bits }

fn main() -> u8 {
  // An F64 holds each of these, and its product with a mantissa, exactly.
  units = List.filled_by(256, shift => F64(1.0).ldexp(-shift))
  for bits in 0..=white_bits {
    light = Light.of_float(bits)
    if F64(light.mantissa) * units[light.shift] != F64(F32.from_bits(u32(bits))) {
      Log.line("the float with the bits {bits.hex(8)} is misread")
      return 1
    }
  }

  0
}
