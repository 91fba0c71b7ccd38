import ./plain
import ./signal { Pixel }

test "R', G' and B' round as exact arithmetic does, for every chroma" {
  set_time_limit(120s)
  for blue in -512..512 {
    for red in -512..512 {
      (r, g, b) = plain.to_rgb(Pixel { luma: 0, blue: i32(blue), red: i32(red) })
      expect rgb_offsets(i32(blue), i32(red)) == (i32(r), i32(g), i32(b))
    }
  }
}
