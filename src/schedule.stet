// Decides which band a core works on next, and puts the results back in order.
//
// While one frame is being written, the next is patched and the coming shots are measured. A
// failure is held until the writer gets to it, so a run ends the same way on any number of cores.
//
// Only the frames that go out are patched, but their shots are measured from end to end, so each
// gets the method that it has when all of it goes out.
import io
import ./choice { Trial, is_gentlest }
import ./clips { BadClip }
import ./layout { Band }
import ./passes { BandPatch, Finding }
import ./ranges { FrameRange, follow_one_another, shot_of }
import ./shots { Shot, spans }
import ./signal { Method }

pub type Job = measure(Band, shot: Size) | patch(Band, Method, spent: BandPatch?)

pub type Failure = bad_clip(BadClip) | unreadable(io.Error)

pub type Outcome<T> = ok(T) | failed(Failure)

// The jobs of one pass that have been given out, and whose outcomes haven't been used yet. A job's
// number counts the bands before it, from the start of the clip.
type Line<T> { first: Size, outcomes: Deque<Outcome<T>?> = Deque() }

fn Line.next_number(self) -> Size { @first + @outcomes.size }

fn Line.have_ended(self, count: Size) -> Bool {
  if @outcomes.size < count { return false }
  for i in reverse 0..count {
    if @outcomes[i] is none { return false }
  }

  true
}

// Takes the results of the first `count` jobs, once they've all ended. If any failed, it returns
// the first failure and takes nothing, since other cores may still be handing in later jobs.
fn Line.take_first(edit self, count: Size) -> Outcome<List<T>>? {
  claim if result is some(:ok(results)) {
    results.size == count
      and @first == old @first + count
      and count <= (old @outcomes).size
      and identical(@outcomes.items(), (old @outcomes).items()[count..])
      and every i in 0..count {
        (old @outcomes)[i] is some(:ok(was)) and identical(was, results[i])
      }
  } else {
    identical(self, old self)
  }

  if not @have_ended(count) { return none }
  for i in 0..count {
    if @outcomes[i] is some(:failed(failure)) { return :failed(failure) }
  }

  var results = List<T>()
  for done in 0..count {
    invariant results.size == done and identical(@outcomes.items(), (old @outcomes).items()[done..])
    invariant every i in 0..done {
      (old @outcomes)[i] is some(:ok(was)) and identical(was, results[i])
    }

    some(some(:ok(result))) = take @outcomes.pop_front() else panic("these jobs have succeeded")
    results.push(result)
  }

  @first += count
  :ok(results)
}

pub type Schedule {
  shots: List<FrameRange>,
  trials: List<List<Trial>>,  // Each shot's, over the frames that have been measured so far.
  sent: FrameRange,
  frame_bands: Size,
  lead_frames: Size,
  measuring: Line<List<Finding>>,
  patching: Line<BandPatch>,
  spent: Deque<BandPatch> = Deque(),
  methods: List<Method> = [],  // There's one for each shot that has been measured.
  failure: Failure? = none,    // This is why the shot after those can't be.
}
  claim @frame_bands > 0 and @methods.size <= @shots.size and @trials.size == @shots.size
  claim follow_one_another(@shots)

  // A shot's method is the gentlest by its trials, and never changes once it has one.
  claim every shot, method in @methods { is_gentlest(method, @trials[shot]) }
  claim every method {
    (old @methods).is_prefix_of(@methods)
      and @sent == old @sent
      and @frame_bands == old @frame_bands
      and @shots == old @shots
  }

  // Whichever method a shot gets, its warnings are about frames that go out.
  claim every trials in @trials {
    every trial in trials { trial.warns_only_of(@sent) }
  }

  // Neither pass works on a frame before the first shot.
  claim @shots.size == 0 or @shots[0].first * @frame_bands <= min(@measuring.first, @patching.first)

  // The next frame to be added up is in the first shot that has no method yet.
  claim @measuring.first % @frame_bands == 0
  claim @methods.size == @shots.size or @shots[@methods.size].has(@measuring.first / @frame_bands)

  // Each patch that's waiting is in its own band's place in the line, and is by its shot's method.
  claim @patching.first % @frame_bands == 0
  claim every i, outcome in @patching.outcomes.items() {
    if outcome is some(:ok(patch)) {
      patch.band.frame * @frame_bands + patch.band.index == @patching.first + i
        and patch.band.index < @frame_bands
        and is_method_of(patch.band.frame, patch.method, @shots, @methods)
    }
  }

// Whether that's the method of the shot that the frame is in.
spec fn is_method_of(frame: Int, method: Method, shots: [FrameRange], methods: [Method]) -> Bool {
  any shot in 0..min(shots.size, methods.size) {
    shots[shot].has(frame) and methods[shot] == method
  }
}

// Measuring goes on to the shots that begin within `lead_frames` of the end of the one that's being
// written.
pub fn Schedule.new(
  shots: [Shot],
  sent: FrameRange,
  frame_bands: Size,
  lead_frames: Size,
) -> Schedule {
  require frame_bands > 0
  proved require spans(shots, sent)
  claim result.shots.size == shots.size
    and every i, shot in shots { result.shots[i] == shot.frames }

  // Patching begins with the first frame that goes out, and measuring with the first of its shot.
  claim result.sent == sent and result.patching.first == sent.first * frame_bands
  claim result.measuring.first == shots[0].frames.first * frame_bands

  Schedule {
    shots: shots.map(shot => shot.frames),
    trials: shots.map(shot => shot.products.map(product => Trial { product: product.name })),
    sent,
    frame_bands,
    lead_frames,
    measuring: Line { first: shots[0].frames.first * frame_bands },
    patching: Line { first: sent.first * frame_bands },
  }
}

// Patches wait for the writer a frame at a time, or this many bands at a time if that's more.
const least_patch_lead = 8

// While one core is held up, the others measure no further than this many bands past its frame.
const most_measure_lead = 256

fn Schedule.band_at(self, number: Size) -> Band {
  Band { frame: number / @frame_bands, index: number % @frame_bands }
}

fn Schedule.number_of(self, band: Band) -> Size { band.frame * @frame_bands + band.index }

fn Schedule.is_held_up(self) -> Bool {
  @measuring.outcomes.size >= @frame_bands + most_measure_lead
}

fn Schedule.may_measure(self, shot: Size) -> Bool {
  if shot == @shots.size or @failure is not none { return false }
  if @is_held_up() { return false }
  writing = @shots[shot_of(@shots, @band_at(@patching.first).frame)]
  @shots[shot].first <= writing.end() + @lead_frames
}

// Returns none if there's nothing to do for now. Patches come first, as the writer needs them
// sooner.
pub fn Schedule.next_job(edit self) -> Job? {
  // A band is patched by its own shot's method, and measured for its own shot's products.
  claim if result is some(:patch(band, method, _)) {
    is_method_of(band.frame, method, @shots, @methods)
  }

  claim if result is some(:measure(band, shot)) {
    shot < @shots.size and @shots[shot].has(band.frame)
  }

  to_patch = @band_at(@patching.next_number())
  if to_patch.frame < @sent.end()
      and @patching.outcomes.size < max(@frame_bands, least_patch_lead)
      and @methods.get(shot_of(@shots, to_patch.frame)) is some(method) {
    @patching.outcomes.push_back(none)
    return :patch(to_patch, method, @spent.pop_front())
  }

  to_measure = @band_at(@measuring.next_number())
  shot = shot_of(@shots, to_measure.frame)
  if not @may_measure(shot) { return none }
  @measuring.outcomes.push_back(none)
  :measure(to_measure, shot)
}

// Returns whether a core that was waiting may now have something to do.
pub fn Schedule.add_findings(edit self, band: Band, take outcome: Outcome<List<Finding>>) -> Bool {
  if @failure is not none { return false }
  @measuring.outcomes[@number_of(band) - @measuring.first] = outcome

  before = (@methods.size, @is_held_up())
  loop {
    frame = @band_at(@measuring.first).frame
    match @measuring.take_first(@frame_bands) {
      none => return (@methods.size, @is_held_up()) != before
      some(:ok(bands)) => add_frame(@shots, edit @trials, edit @methods, frame, bands, @sent)
      some(:failed(failure)) => {
        @failure = failure
        return true
      }
    }
  }
}

fn add_frame(
  shots: [FrameRange],
  edit trials: [List<Trial>],
  edit methods: List<Method>,
  frame: Size,
  bands: [List<Finding>],
  sent: FrameRange,
) {
  // What's found in a frame counts toward its own shot.
  proved require methods.size >= shots.size or shots[methods.size].has(frame)
  spec shot = (old methods).size
  claim shot < shots.size
    and every i in 0..trials.size { i == shot or trials[i] == (old trials)[i] }

  claim if every trial in (old trials)[shot] { trial.warns_only_of(sent) } {
    every trial in trials[shot] { trial.warns_only_of(sent) }
  }

  // The shot gets its method once its last frame is in, and no sooner.
  claim if frame == shots[shot].last {
    methods.size == shot + 1
      and methods[..shot] == old methods
      and is_gentlest(methods[shot], trials[shot])
  } else {
    methods == old methods
  }

  edit own = trials[methods.size]
  for i, edit trial in own {
    var total = Finding {}
    for findings in bands { total.add(findings[i].pixels, findings[i].comparison) }
    if total.pixels > 0 { trial.add_frame(frame, total.pixels, total.comparison, sent) }
  }

  if frame == shots[methods.size].last { methods.push(choice.choose(own)) }
}

// Whether there will never be another job.
pub fn Schedule.is_given_out(self) -> Bool {
  @band_at(@patching.next_number()).frame == @sent.end()
}

// Returns whether the writer's next frame is ready.
pub fn Schedule.add_patch(edit self, band: Band, take outcome: Outcome<BandPatch>) -> Bool {
  require band.index < @frame_bands
  require if outcome is :ok(patch) {
    patch.band == band and @methods.get(shot_of(@shots, band.frame)) == patch.method
  }

  @patching.outcomes[@number_of(band) - @patching.first] = outcome
  @patching.have_ended(@frame_bands)
}

pub data Verdict { trials: List<Trial>, method: Method }

// Returns none until the shot has been measured. The writer asks for the shots in order.
pub fn Schedule.verdict(self, shot: Size) -> Outcome<Verdict>? {
  claim if result is some(:ok(verdict)) {
    @methods.get(shot) == verdict.method and is_gentlest(verdict.method, verdict.trials)
  }

  claim if result is some(:ok(verdict)) {
    every trial in verdict.trials { trial.warns_only_of(@sent) }
  }

  if @methods.get(shot) is some(method) { return :ok(Verdict { trials: @trials[shot], method }) }

  :failed(try @failure)
}

// Returns the patch for each band of the next frame, once they're all there.
pub fn Schedule.take_frame(edit self) -> Outcome<List<BandPatch>>? {
  // Frames come out in order, each with its own patches in their order, all by its shot's method.
  spec frame = (old @patching.first) / (old @frame_bands)
  claim if result is some(:ok(patches)) {
    patches.size == @frame_bands
      and @patching.first / @frame_bands == frame + 1
      and every index, patch in patches {
        patch.band.frame == frame
          and patch.band.index == index
          and is_method_of(frame, patch.method, @shots, @methods)
      }
  } else {
    @patching.first == old @patching.first
  }

  @patching.take_first(@frame_bands)
}

// Takes back a frame's patches once it's written. Each band's memory goes to the same band of a
// later frame, which is likely to need about as much.
pub fn Schedule.give_back(edit self, take patches: List<BandPatch>) {
  for band in take patches { @spent.push_back(band) }
}
