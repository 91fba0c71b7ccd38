import ./tallies { Comparison }

const shot = Shot { name: "Close-up", frames: FrameRange { first: 10, last: 19 } }

// The coat has 200 pixels. Brightness darkens half of them in frames 12 and 13, and toward gray
// makes just one paler.
fn coat() -> Trial {
  var trial = Trial { product: "Red coat" }
  for number in 12..14 {
    trial.add_frame(number, 200, Comparison {
      toward_gray: Tally { change: 9000, visible_change: 300, visible: 1, paler: 1 },
      brightness: Tally { change: 50_000, visible_change: 45_000, visible: 100, darker: 100 },
    })
  }

  trial
}

test "presenters are only warned of what the chosen method visibly changes" {
  scarf = Trial { product: "Gray scarf" }
  expect warnings(shot, [scarf, coat()], :brightness)
    == "Close-up, frames 12-13: Red coat looks darker on air than it really is "
      + "(up to 50% of its box, by 4.50 ΔE).\n"
  expect warnings(shot, [scarf, coat()], :toward_gray) == ""
}

test "a warning names the main kinds of change" {
  expect how_it_looks(Tally { visible: 4, darker: 1, paler: 3 }) == "less vivid"
  expect how_it_looks(Tally { visible: 3, darker: 1, paler: 2 }) == "darker and less vivid"
  expect how_it_looks(Tally { visible: 9, lighter: 9 }) == "lighter"
  expect how_it_looks(Tally { visible: 2, darker: 1, lighter: 1 })
    == "partly darker, partly lighter"
}

test "the summary gives each method's mean change" {
  expect summary(shot, [coat()], :toward_gray)
    == "Close-up, frames 10-19: toward gray (0.45 ΔE toward gray, 2.50 ΔE brightness)"
  still = Shot { name: "Logo", frames: FrameRange { first: 7, last: 7 } }
  expect summary(still, [], :toward_gray) == "Logo, frame 7: toward gray (no products)"
}
