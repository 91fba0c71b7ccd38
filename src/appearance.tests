import sim

fn is_near(look: Look, lightness: F32, a: F32, b: F32) -> Bool {
  difference(look, Look { lightness, a, b }) <= 1
}

test "white, black and the primaries are where Oklab puts them" {
  expect is_near(look_of(940, 940, 940, :ten), 1.0, 0.0, 0.0)
  expect is_near(look_of(64, 64, 64, :ten), 0.0, 0.0, 0.0)
  expect is_near(look_of(940, 64, 64, :ten), 0.627_96, 0.224_86, 0.125_85)
  expect is_near(look_of(64, 940, 64, :ten), 0.866_44, -0.233_89, 0.179_5)
  expect is_near(look_of(16, 16, 235, :eight), 0.452_01, -0.032_46, -0.311_53)
}

test "black and white are 100 ΔE apart" {
  expect difference(look_of(16, 16, 16, :eight), look_of(235, 235, 235, :eight)) == 100 * hundredths
}

test "nothing is darker than black, but there is light above white" {
  expect difference(look_of(-900, 0, 63, :ten), look_of(64, 64, 64, :ten)) == 0
  expect difference(look_of(1031, 234, 182, :ten), look_of(940, 234, 182, :ten))
    > visible_difference
}

test "a gray's lightness is the cube root of its light, at every level" {
  for level in 64..level_count {
    exact = (F64(level - 64) / 876.0).pow(2.4).cbrt()
    look = look_of(i32(level), i32(level), i32(level), :ten)
    expect F64(look.lightness).is_near(exact, 0.000_01)
  }
}

test "the quick cube root agrees with the library's" (scale: u8) {
  x = F32(Sim.below(1 << 20)).ldexp(-16 - Int(scale % 40))
  expect (cube_roots([x])[0] - x.cbrt()).abs() <= x.cbrt() * 0.000_001
}
