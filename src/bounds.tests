import ./plain
import ./samples { red_coat, strict }
import ./signal { Range }

fn kept_steps(pixel: Pixel, limits: Limits, method: Method) -> i32 {
  fitted = plain.fit(pixel, limits, method)
  i32(max(fitted.blue.abs(), fitted.red.abs()))
}

// A start that's too high gives the right answer, but slowly.
test "a search starts near its answer" {
  pixel = each(
    red_coat,
    Pixel { luma: 828, blue: -276, red: -326 },
    Pixel { luma: 930, blue: -400, red: 20 },
  )
  method = each(Method.all)
  kept = kept_steps(pixel, strict, method)
  expect kept <= first_step(pixel, strict, method) <= kept + 8
}

test "the most chroma that fits R' or B' into some room is allowed for, for every room" {
  for room in 0..1024 {
    most_red = chroma_bound(i32(room), r_per_red, 0).room
    most_blue = chroma_bound(i32(room), b_per_blue, 0).room
    for size in 1..=512 {
      (r, _, b) = plain.to_rgb(Pixel { luma: 0, blue: i32(-size), red: i32(-size) })
      expect -r > room or F32(size) + 0.5 < most_red
      expect -b > room or F32(size) + 0.5 < most_blue
    }
  }
}
