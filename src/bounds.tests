import ./plain
import ./samples { red_coat, strict }
import ./signal { Range }

fn kept_steps(pixel: Pixel, limits: Limits, method: Method) -> i32 {
  fitted = plain.fit(pixel, limits, method)
  i32(max(fitted.blue.abs(), fitted.red.abs()))
}

// A start that's too high gives the right answer, but slowly.
test "a search starts near its answer" {
  pixel = each(
    red_coat,
    Pixel { luma: 828, blue: -276, red: -326 },
    Pixel { luma: 930, blue: -400, red: 20 },
  )
  method = each(Method.all)
  kept = kept_steps(pixel, strict, method)
  expect kept <= first_step(pixel, strict, method) <= kept + 8
}

test "the most chroma that fits R' or B' into some room is exact, for every room" {
  for room in 0..1024 {
    for size in 1..=512 {
      (r, _, b) = plain.to_rgb(Pixel { luma: 0, blue: i32(-size), red: i32(-size) })
      expect (size <= most_chroma(i32(room), red_per_r)) == (-r <= room)
      expect (size <= most_chroma(i32(room), blue_per_b)) == (-b <= room)
    }
  }
}
