// Exact arithmetic on the numbers `whole + phis × φ`, where φ is the golden ratio. Three grid lines
// can pass very close to one point, and a rounding error there would put a tile in the wrong place.

pub data Golden { whole: Int, phis: Int = 0 }

pub fn Golden.minus(self, other: Golden) -> Golden {
  Golden { whole: @whole - other.whole, phis: @phis - other.phis }
}

// Dividing stays exact, since 1 / φ is φ - 1.
pub fn Golden.over_phi(self) -> Golden { Golden { whole: @phis - @whole, phis: @whole } }

pub fn Golden.floor(self) -> Int {
  count = @phis.abs()
  below = (count + (5 * count * count).isqrt()) / 2

  // A multiple of φ is never whole unless it's 0, so a negative one rounds down by one more.
  if @phis >= 0 { @whole + below } else { @whole - below - 1 }
}

test "it rounds down as floats do, where they have digits to spare" (whole: i16, phis: i16) {
  phi = (1.0 + (5.0).sqrt()) / 2.0
  number = Golden { whole, phis }
  expect F64(number.floor()) == (F64(whole) + F64(phis) * phi).floor()
  expect number.over_phi().floor() == ((F64(whole) + F64(phis) * phi) / phi + 1e-9).floor().to_int()
}
