type Exponent = Int where -1080 <= it <= 1030
type Halvings = Int where 0 <= it <= 1080

// These go from 0, through the subnormal numbers, to infinity.
fn sized(digits: i8, exponent: Int) -> F64 { (F64(digits) / 129.0).ldexp(exponent) }

test "leaving out a negligible sine's products changes no bit" (
  digits: [i8; 3],
  halvings: Halvings,
  exponent: Exponent,
) {
  sine = sized(digits[0], -halvings)
  rotation = Rotation { sine, cosine: (1.0 - sine * sine).sqrt() }
  input = sized(digits[1], exponent)
  for memory_exponent in -1080..=1030 by 10 {
    memory = sized(digits[2], memory_exponent)
    (quick, plain) =
      (rotation.apply_for_earlier_saves(input, memory), rotation.apply(input, memory))
    expect quick.0.bits() == plain.0.bits() and quick.1.bits() == plain.1.bits()
  }
}
