import ./passes { patch_for }

fn shots_of(ranges: [(Size, Size)]) -> List<Shot> {
  ranges.map(((first, last)) => Shot { name: "A", frames: FrameRange { first, last } })
}

// Gives out all the jobs that it can, and returns the bands to measure and the bands to patch.
fn Schedule.give_out(edit self) -> (List<Band>, List<Band>) {
  var to_measure = List<Band>(), to_patch = List<Band>()
  while @next_job() is some(job) {
    match job {
      :measure(band, _) => to_measure.push(band)
      :patch(band, _, _) => to_patch.push(band)
    }
  }

  (to_measure, to_patch)
}

test "the work stays near the writer" {
  shots = shots_of([(0, 2), (3, 4), (5, 9), (10, 10)])
  var schedule = Schedule(shots, FrameRange { first: 0, last: 10 }, frame_bands: 10, lead_frames: 2)
  (to_measure, too_soon) = schedule.give_out()
  expect (to_measure.size, too_soon) == (100, [])
  for band in reverse to_measure { _ = schedule.add_findings(band, :ok([])) }

  for frame in 0..3 {
    (too_far, to_patch) = schedule.give_out()
    expect (too_far, to_patch) == ([], List.filled_by(10, index => Band { frame, index }))
    for band in to_patch {
      expect schedule.add_patch(band, :ok(patch_for(band, :toward_gray))) == (band.index == 9)
    }

    expect schedule.take_frame() is some(:ok(_))
  }
}

test "cores that stopped for a slow one are told when they can go on" {
  sent = FrameRange { first: 0, last: 999 }
  var schedule = Schedule(shots_of([(0, 999)]), sent, frame_bands: 1, lead_frames: 0)
  bands = schedule.give_out().0
  expect bands.size == 1 + most_measure_lead
  for band in bands[1..] { expect not schedule.add_findings(band, :ok([])) }
  expect schedule.add_findings(bands[0], :ok([]))
  expect schedule.give_out().0.size == bands.size
}

test "a core can still hand in a later frame's patches after the writer has met a failure" {
  sent = FrameRange { first: 0, last: 3 }
  var schedule = Schedule(shots_of([(0, 3)]), sent, frame_bands: 2, lead_frames: 0)
  for band in schedule.give_out().0 { _ = schedule.add_findings(band, :ok([])) }
  bands = schedule.give_out().1
  _ = schedule.add_patch(bands[0], :ok(patch_for(bands[0], :toward_gray)))
  _ = schedule.add_patch(bands[1], :failed(:bad_clip(:sample_too_large(0))))
  expect schedule.take_frame() is some(:failed(_))

  for band in bands[2..] {
    _ = schedule.add_patch(band, :ok(patch_for(band, :toward_gray)))
  }

  expect schedule.next_job() is none
  expect schedule.take_frame() is some(:failed(_))
}

test "a range's shots are measured whole, and just its own frames are patched" {
  sent = FrameRange { first: 12, last: 13 }
  var schedule = Schedule(shots_of([(10, 12), (13, 15)]), sent, frame_bands: 2, lead_frames: 0)
  bands = List.filled_by(12, i => Band { frame: 10 + i / 2, index: i % 2 })
  expect schedule.give_out() == (bands, [])
  for band in bands { _ = schedule.add_findings(band, :ok([])) }

  expect not schedule.is_given_out()
  expect schedule.give_out() == ([], copy bands[4..8])
  expect schedule.is_given_out()
}
