// Decides which band a core works on next, and puts the results back in order.
//
// While one frame is being written, the next is patched and the coming shots are measured. A
// failure is held until the writer gets to it, so a run ends the same way on any number of cores.
//
// Only the frames that go out are patched, but their shots are measured from end to end, so each
// gets the method that it has when all of it goes out.
import io
import ./choice { Trial, is_gentlest }
import ./clips { BadClip, Band, BandPatch, Finding }
import ./ranges { FrameRange }
import ./shots { Shot, spans }
import ./signal { Method }

pub type Job = measure(Band, shot: Size) | patch(Band, Method, spent: BandPatch?)

pub type Failure = bad_clip(BadClip) | unreadable(io.Error)

pub type Outcome<T> = ok(T) | failed(Failure)

// The jobs of one pass that have been given out, and whose outcomes haven't been used yet. A job's
// number counts the bands before it, from the start of the clip.
type Line<T> { first: Size, outcomes: Deque<Outcome<T>?> = Deque() }

fn Line.next_number(self) -> Size { @first + @outcomes.size }

fn Line.have_ended(self, count: Size) -> Bool {
  if @outcomes.size < count { return false }
  for i in reverse 0..count {
    if @outcomes[i] is none { return false }
  }

  true
}

// Takes the results of the first `count` jobs, once they've all ended. If any failed, it returns
// the first failure and takes nothing, since other cores may still be handing in later jobs.
fn Line.take_first(edit self, count: Size) -> Outcome<List<T>>? {
  claim if result is some(:ok(results)) {
    results.size == count
      and @first == old @first + count
      and count <= (old @outcomes).size
      and identical(@outcomes.items(), (old @outcomes).items()[count..])
      and every i in 0..count {
        (old @outcomes)[i] is some(:ok(was)) and identical(was, results[i])
      }
  } else {
    identical(self, old self)
  }

  if not @have_ended(count) { return none }
  for i in 0..count {
    if @outcomes[i] is some(:failed(failure)) { return :failed(failure) }
  }

  var results = List<T>()
  for done in 0..count {
    invariant results.size == done and identical(@outcomes.items(), (old @outcomes).items()[done..])
    invariant every i in 0..done {
      (old @outcomes)[i] is some(:ok(was)) and identical(was, results[i])
    }

    some(some(:ok(result))) = take @outcomes.pop_front() else panic("these jobs have succeeded")
    results.push(result)
  }

  @first += count
  :ok(results)
}

// `trials` cover the frames that have been measured so far.
data Plan { frames: FrameRange, trials: List<Trial> }

pub type Schedule {
  plans: List<Plan>,
  sent: FrameRange,
  frame_bands: Size,
  lead_frames: Size,
  measuring: Line<List<Finding>>,
  patching: Line<BandPatch>,
  spent: Deque<BandPatch> = Deque(),
  methods: List<Method> = [],  // There's one for each shot that has been measured.
  failure: Failure? = none,    // This is why the shot after those can't be.
}
  claim @frame_bands > 0 and @methods.size <= @plans.size and are_in_order(@plans)

  // A shot's method is the gentlest by its trials, and never changes once it has one.
  claim every shot, method in @methods { is_gentlest(method, @plans[shot].trials) }
  claim every method {
    (old @methods).is_prefix_of(@methods)
      and @sent == old @sent
      and @frame_bands == old @frame_bands
      and @plans.size == (old @plans).size
      and every shot in 0..@plans.size { @plans[shot].frames == (old @plans)[shot].frames }
  }

  // Whichever method a shot gets, its warnings are about frames that go out.
  claim every plan in @plans {
    every trial in plan.trials { trial.warns_only_of(@sent) }
  }

  // Neither pass works on a frame before the first shot.
  claim @plans.size == 0
    or @plans[0].frames.first * @frame_bands <= min(@measuring.first, @patching.first)

  // The next frame to be added up is in the first shot that has no method yet.
  claim @measuring.first % @frame_bands == 0
  claim @methods.size == @plans.size
    or @plans[@methods.size].frames.has(@measuring.first / @frame_bands)

  // Each patch that's waiting is in its own band's place in the line, and is by its shot's method.
  claim @patching.first % @frame_bands == 0
  claim every i, outcome in @patching.outcomes.items() {
    if outcome is some(:ok(patch)) {
      patch.band.frame * @frame_bands + patch.band.index == @patching.first + i
        and patch.band.index < @frame_bands
        and is_method_of(patch.band.frame, patch.method, @plans, @methods)
    }
  }

spec fn are_in_order(plans: [Plan]) -> Bool {
  (every i in 1..plans.size { plans[i].frames.first == plans[i - 1].frames.last + 1 })
    and every later in 0..plans.size {
      every i in 0..later { plans[i].frames.last < plans[later].frames.first }
    }
}

// Whether that's the method of the shot that the frame is in.
spec fn is_method_of(frame: Int, method: Method, plans: [Plan], methods: [Method]) -> Bool {
  any shot in 0..min(plans.size, methods.size) {
    plans[shot].frames.has(frame) and methods[shot] == method
  }
}

// Measuring goes on to the shots that begin within `lead_frames` of the end of the one that's being
// written.
pub fn Schedule.new(
  shots: [Shot],
  sent: FrameRange,
  frame_bands: Size,
  lead_frames: Size,
) -> Schedule {
  require frame_bands > 0
  proved require spans(shots, sent)
  claim result.plans.size == shots.size
    and every i, shot in shots { result.plans[i].frames == shot.frames }

  // Patching begins with the first frame that goes out, and measuring with the first of its shot.
  claim result.sent == sent and result.patching.first == sent.first * frame_bands
  claim result.measuring.first == shots[0].frames.first * frame_bands

  plans = shots.map(shot => Plan {
    frames: shot.frames,
    trials: shot.products.map(product => Trial { product: product.name }),
  })

  Schedule {
    plans,
    sent,
    frame_bands,
    lead_frames,
    measuring: Line { first: shots[0].frames.first * frame_bands },
    patching: Line { first: sent.first * frame_bands },
  }
}

// Patches wait for the writer a frame at a time, or this many bands at a time if that's more.
const least_patch_lead = 8

// While one core is held up, the others measure no further than this many bands past its frame.
const most_measure_lead = 256

fn Schedule.band_at(self, number: Size) -> Band {
  Band { frame: number / @frame_bands, index: number % @frame_bands }
}

fn Schedule.number_of(self, band: Band) -> Size { band.frame * @frame_bands + band.index }

// Past the last frame, this returns the number of shots.
fn Schedule.shot_of(self, frame: Size) -> Size {
  claim result <= @plans.size
  claim if result < @plans.size and frame >= @plans[0].frames.first {
    @plans[result].frames.has(frame)
  }

  @plans.partition_point(plan => plan.frames.last < frame)
}

fn Schedule.is_held_up(self) -> Bool {
  @measuring.outcomes.size >= @frame_bands + most_measure_lead
}

fn Schedule.may_measure(self, shot: Size) -> Bool {
  if shot == @plans.size or @failure is not none { return false }
  if @is_held_up() { return false }
  writing = @plans[@shot_of(@band_at(@patching.first).frame)]
  @plans[shot].frames.first <= writing.frames.end() + @lead_frames
}

// Returns none if there's nothing to do for now. Patches come first, as the writer needs them
// sooner.
pub fn Schedule.next_job(edit self) -> Job? {
  // A band is patched by its own shot's method, and measured for its own shot's products.
  claim if result is some(:patch(band, method, _)) {
    is_method_of(band.frame, method, @plans, @methods)
  }

  claim if result is some(:measure(band, shot)) {
    shot < @plans.size and @plans[shot].frames.has(band.frame)
  }

  to_patch = @band_at(@patching.next_number())
  if to_patch.frame < @sent.end()
      and @patching.outcomes.size < max(@frame_bands, least_patch_lead)
      and @methods.get(@shot_of(to_patch.frame)) is some(method) {
    @patching.outcomes.push_back(none)
    return :patch(to_patch, method, @spent.pop_front())
  }

  to_measure = @band_at(@measuring.next_number())
  shot = @shot_of(to_measure.frame)
  if not @may_measure(shot) { return none }
  @measuring.outcomes.push_back(none)
  :measure(to_measure, shot)
}

// Returns whether a core that was waiting may now have something to do.
pub fn Schedule.add_findings(edit self, band: Band, take outcome: Outcome<List<Finding>>) -> Bool {
  if @failure is not none { return false }
  @measuring.outcomes[@number_of(band) - @measuring.first] = outcome

  before = (@methods.size, @is_held_up())
  loop {
    frame = @band_at(@measuring.first).frame
    match @measuring.take_first(@frame_bands) {
      none => return (@methods.size, @is_held_up()) != before
      some(:ok(bands)) => add_frame(edit @plans, edit @methods, frame, bands, @sent)
      some(:failed(failure)) => {
        @failure = failure
        return true
      }
    }
  }
}

fn add_frame(
  edit plans: [Plan],
  edit methods: List<Method>,
  frame: Size,
  bands: [List<Finding>],
  sent: FrameRange,
) {
  // What's found in a frame counts toward its own shot.
  proved require methods.size >= plans.size or plans[methods.size].frames.has(frame)
  spec shot = (old methods).size
  claim shot < plans.size and every i in 0..plans.size {
    plans[i].frames == (old plans)[i].frames
      and (i == shot or plans[i].trials == (old plans)[i].trials)
  }

  claim if every trial in (old plans)[shot].trials { trial.warns_only_of(sent) } {
    every trial in plans[shot].trials { trial.warns_only_of(sent) }
  }

  // The shot gets its method once its last frame is in, and no sooner.
  claim if frame == plans[shot].frames.last {
    methods.size == shot + 1
      and methods[..shot] == old methods
      and is_gentlest(methods[shot], plans[shot].trials)
  } else {
    methods == old methods
  }

  edit plan = plans[methods.size]
  for i, edit trial in plan.trials {
    var total = Finding {}
    for findings in bands { total.add(findings[i].pixels, findings[i].comparison) }
    if total.pixels > 0 { trial.add_frame(frame, total.pixels, total.comparison, sent) }
  }

  if frame == plan.frames.last { methods.push(choice.choose(plan.trials)) }
}

// Whether there will never be another job.
pub fn Schedule.is_given_out(self) -> Bool {
  @band_at(@patching.next_number()).frame == @sent.end()
}

// Returns whether the writer's next frame is ready.
pub fn Schedule.add_patch(edit self, band: Band, take outcome: Outcome<BandPatch>) -> Bool {
  require band.index < @frame_bands
  require if outcome is :ok(patch) {
    patch.band == band and @methods.get(@shot_of(band.frame)) == patch.method
  }

  @patching.outcomes[@number_of(band) - @patching.first] = outcome
  @patching.have_ended(@frame_bands)
}

pub data Verdict { trials: List<Trial>, method: Method }

// Returns none until the shot has been measured. The writer asks for the shots in order.
pub fn Schedule.verdict(self, shot: Size) -> Outcome<Verdict>? {
  claim if result is some(:ok(verdict)) {
    @methods.get(shot) == verdict.method and is_gentlest(verdict.method, verdict.trials)
  }

  claim if result is some(:ok(verdict)) {
    every trial in verdict.trials { trial.warns_only_of(@sent) }
  }

  if @methods.get(shot) is some(method) {
    return :ok(Verdict { trials: @plans[shot].trials, method })
  }

  :failed(try @failure)
}

// Returns the patch for each band of the next frame, once they're all there.
pub fn Schedule.take_frame(edit self) -> Outcome<List<BandPatch>>? {
  // Frames come out in order, each with its own patches in their order, all by its shot's method.
  spec frame = (old @patching.first) / (old @frame_bands)
  claim if result is some(:ok(patches)) {
    patches.size == @frame_bands
      and @patching.first / @frame_bands == frame + 1
      and every index, patch in patches {
        patch.band.frame == frame
          and patch.band.index == index
          and is_method_of(frame, patch.method, @plans, @methods)
      }
  } else {
    @patching.first == old @patching.first
  }

  @patching.take_first(@frame_bands)
}

// Takes back a frame's patches once it's written. Each band's memory goes to the same band of a
// later frame, which is likely to need about as much.
pub fn Schedule.give_back(edit self, take patches: List<BandPatch>) {
  for band in take patches { @spent.push_back(band) }
}
