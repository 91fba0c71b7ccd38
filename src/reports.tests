import sim
import ./tallies { Comparison }

const shot = Shot { name: "Close-up", frames: FrameRange { first: 10, last: 19 } }
const all_frames = FrameRange { first: 0, last: 19 }

// The coat has 200 pixels. Brightness darkens half of them in frames 12 and 13, and toward gray
// makes just one paler.
fn coat() -> Trial {
  var trial = Trial { product: "Red coat" }
  found = Comparison {
    toward_gray: Tally { change: 9000, visible_change: 300, visible: 1, paler: 1 },
    brightness: Tally { change: 50_000, visible_change: 45_000, visible: 100, darker: 100 },
  }

  for number in 12..14 { trial.add_frame(number, 200, found, all_frames) }
  trial
}

test "presenters are only warned of what the chosen method visibly changes" {
  scarf = Trial { product: "Gray scarf" }
  expect warnings(shot, [scarf, coat()], :brightness)
    == "Close-up, frames 12-13: Red coat looks darker on air than it really is "
      + "(up to 50% of its box, by 4.50 ΔE).\n"
  expect warnings(shot, [scarf, coat()], :toward_gray) == ""
}

// Returns a tally of that many visible changes, which are all of one kind and size.
fn any_tally(visible: Int) -> Tally {
  change = visible * (200 + Sim.below(2000))
  tally = Tally { change, visible_change: change, visible }
  sim.one_of([
    Tally { ..tally, darker: visible },
    Tally { ..tally, lighter: visible },
    Tally { ..tally, paler: visible },
    Tally { ..tally, shifted: visible },
  ])
}

test "frames that are too slight to warn of have no say in a warning" (method: Method) {
  var whole = Trial { product: "Coat" }, without_slight = Trial { product: "Coat" }
  for number in shot.frames.first..=shot.frames.last {
    visible = sim.one_of([Sim.below(10), 9, 10, Sim.below(1001)])
    found = Comparison { toward_gray: any_tally(visible), brightness: any_tally(visible) }
    whole.add_frame(number, 1000, found, all_frames)
    if visible >= 10 { without_slight.add_frame(number, 1000, found, all_frames) }
  }

  expect warnings(shot, [whole], method) == warnings(shot, [without_slight], method)
}

test "a warning names the main kinds of change" {
  expect how_it_looks(Tally { visible: 4, darker: 1, paler: 3 }) == "less vivid"
  expect how_it_looks(Tally { visible: 3, darker: 1, paler: 2 }) == "darker and less vivid"
  expect how_it_looks(Tally { visible: 9, lighter: 9 }) == "lighter"
  expect how_it_looks(Tally { visible: 2, darker: 1, lighter: 1 })
    == "partly darker, partly lighter"
  expect how_it_looks(Tally { visible: 3, paler: 2, shifted: 1 })
    == "less vivid and a different shade"
  expect how_it_looks(Tally { visible: 4, darker: 1, lighter: 1, paler: 1, shifted: 1 })
    == "different"
}

test "the summary gives each method's mean change" {
  expect summary(shot, [coat()], :toward_gray)
    == "Close-up, frames 10-19: toward gray (0.45 ΔE toward gray, 2.50 ΔE brightness)"
  still = Shot { name: "Logo", frames: FrameRange { first: 7, last: 7 } }
  expect summary(still, [], :toward_gray) == "Logo, frame 7: toward gray (no products)"
}
