const all_frames = FrameRange { first: 0, last: 7 }

fn trial_of(toward_gray: Int, brightness: Int) -> Trial {
  var trial = Trial { product: "Coat" }
  found = Comparison {
    toward_gray: Tally { change: toward_gray },
    brightness: Tally { change: brightness },
  }

  trial.add_frame(0, 100, found, all_frames)
  trial
}

test "the method is the one that changes all the products least, taken together" {
  expect choose([trial_of(toward_gray: 5, brightness: 4)]) == :brightness
  expect choose([trial_of(5, 4), trial_of(5, 4), trial_of(1, 4)]) == :toward_gray
}

test "a tie, or a shot with no products, goes toward gray" {
  expect choose([trial_of(5, 5)]) == :toward_gray
  expect choose([]) == :toward_gray
}

test "a change is noticed in the frames where 1% of the product visibly changes" {
  var effect = Effect {}
  effect.add_frame(3, 1000, Tally { change: 5, visible: 9 }, all_frames)
  expect effect.notice is none

  effect.add_frame(4, 1000, Tally { change: 6, visible: 10 }, all_frames)
  effect.add_frame(5, 1000, Tally {}, all_frames)
  effect.add_frame(6, 10, Tally { visible: 4 }, all_frames)
  effect.add_frame(7, 1000, Tally {}, all_frames)
  expect effect == Effect {
    change: 11,
    notice: Notice {
      frames: FrameRange { first: 4, last: 6 },
      tally: Tally { change: 6, visible: 14 },
      peak_percent: 40,
    },
  }
}

test "a frame that doesn't go out counts toward the method, but isn't noticed" {
  var effect = Effect {}
  for number, visible in [9, 2, 3, 8] {
    effect.add_frame(number, 10, Tally { change: 100, visible }, FrameRange { first: 1, last: 2 })
  }

  expect effect == Effect {
    change: 400,
    notice: Notice {
      frames: FrameRange { first: 1, last: 2 },
      tally: Tally { change: 200, visible: 5 },
      peak_percent: 30,
    },
  }
}
