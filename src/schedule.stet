// Decides which band a core works on next, and puts the results back in order.
//
// While one frame is being written, the next is patched and the coming shots are measured. A
// failure is held until the writer gets to it, so a run ends the same way on any number of cores.
import io
import ./choice { Trial }
import ./clips { BadClip, Band, BandPatch, Finding }
import ./shots { FrameRange, Shot }
import ./signal { Method }

pub type Job = measure(Band, shot: Size) | patch(Band, Method, spent: BandPatch?)

pub type Failure = bad_clip(BadClip) | unreadable(io.Error)

pub type Outcome<T> = ok(T) | failed(Failure)

// The jobs of one pass that have been given out, and whose outcomes haven't been used yet. A job's
// number counts the bands before it, from the start of the clip.
type Line<T> { first: Size = 0, outcomes: Deque<Outcome<T>?> = Deque() }

fn Line.next_number(self) -> Size { @first + @outcomes.size }

fn Line.have_ended(self, count: Size) -> Bool {
  if @outcomes.size < count { return false }
  for i in reverse 0..count {
    if @outcomes[i] is none { return false }
  }

  true
}

// Takes the results of the first `count` jobs, once they've all ended. If any failed, it returns
// the first failure and takes nothing, since other cores may still be handing in later jobs.
fn Line.take_first(edit self, count: Size) -> Outcome<List<T>>? {
  if not @have_ended(count) { return none }
  for i in 0..count {
    if @outcomes[i] is some(:failed(failure)) { return :failed(failure) }
  }

  var results = List<T>()
  for _ in 0..count {
    some(some(:ok(result))) = take @outcomes.pop_front() else panic("these jobs have succeeded")
    results.push(result)
  }

  @first += count
  :ok(results)
}

// `trials` cover the frames that have been measured so far.
data Plan { frames: FrameRange, trials: List<Trial> }

pub type Schedule {
  plans: List<Plan>,
  frame_bands: Size,
  lead_frames: Size,
  measuring: Line<List<Finding>> = Line {},
  patching: Line<BandPatch> = Line {},
  spent: Deque<BandPatch> = Deque(),
  methods: List<Method> = [],  // There's one for each shot that has been measured.
  failure: Failure? = none,    // This is why the shot after those can't be.
}

// Measuring goes on to the shots that begin within `lead_frames` of the end of the one that's being
// written.
pub fn Schedule.new(shots: [Shot], frame_bands: Size, lead_frames: Size) -> Schedule {
  require frame_bands > 0

  plans = shots.map(shot => Plan {
    frames: shot.frames,
    trials: shot.products.map(product => Trial { product: product.name }),
  })

  Schedule { plans, frame_bands, lead_frames }
}

// Patches wait for the writer a frame at a time, or this many bands at a time if that's more.
const least_patch_lead = 8

// While one core is held up, the others measure no further than this many bands past its frame.
const most_measure_lead = 256

fn Schedule.band_at(self, number: Size) -> Band {
  Band { frame: number / @frame_bands, index: number % @frame_bands }
}

fn Schedule.number_of(self, band: Band) -> Size { band.frame * @frame_bands + band.index }

// Past the last frame, this returns the number of shots.
fn Schedule.shot_of(self, frame: Size) -> Size {
  @plans.partition_point(plan => plan.frames.last < frame)
}

fn Schedule.is_held_up(self) -> Bool {
  @measuring.outcomes.size >= @frame_bands + most_measure_lead
}

fn Schedule.may_measure(self, shot: Size) -> Bool {
  if shot == @plans.size or @failure is not none { return false }
  if @is_held_up() { return false }
  writing = @plans[@shot_of(@band_at(@patching.first).frame)]
  @plans[shot].frames.first <= writing.frames.last + 1 + @lead_frames
}

// Returns none if there's nothing to do for now. Patches come first, as the writer needs them
// sooner.
pub fn Schedule.next_job(edit self) -> Job? {
  to_patch = @band_at(@patching.next_number())
  if @patching.outcomes.size < max(@frame_bands, least_patch_lead)
      and @methods.get(@shot_of(to_patch.frame)) is some(method) {
    @patching.outcomes.push_back(none)
    return :patch(to_patch, method, @spent.pop_front())
  }

  to_measure = @band_at(@measuring.next_number())
  shot = @shot_of(to_measure.frame)
  if not @may_measure(shot) { return none }
  @measuring.outcomes.push_back(none)
  :measure(to_measure, shot)
}

// Returns whether a core that was waiting may now have something to do.
pub fn Schedule.add_findings(edit self, band: Band, take outcome: Outcome<List<Finding>>) -> Bool {
  if @failure is not none { return false }
  @measuring.outcomes[@number_of(band) - @measuring.first] = outcome

  before = (@methods.size, @is_held_up())
  loop {
    frame = @band_at(@measuring.first).frame
    match @measuring.take_first(@frame_bands) {
      none => return (@methods.size, @is_held_up()) != before
      some(:ok(bands)) => @add_frame(frame, bands)
      some(:failed(failure)) => {
        @failure = failure
        return true
      }
    }
  }
}

fn Schedule.add_frame(edit self, frame: Size, bands: [List<Finding>]) {
  edit plan = @plans[@methods.size]
  for i, edit trial in plan.trials {
    var total = Finding {}
    for findings in bands { total.add(findings[i].pixels, findings[i].comparison) }
    if total.pixels > 0 { trial.add_frame(frame, total.pixels, total.comparison) }
  }

  if frame == plan.frames.last { @methods.push(choice.choose(plan.trials)) }
}

// Whether there will never be another job.
pub fn Schedule.is_given_out(self) -> Bool {
  @shot_of(@band_at(@patching.next_number()).frame) == @plans.size
}

// Returns whether the writer's next frame is ready.
pub fn Schedule.add_patch(edit self, band: Band, take outcome: Outcome<BandPatch>) -> Bool {
  @patching.outcomes[@number_of(band) - @patching.first] = outcome
  @patching.have_ended(@frame_bands)
}

pub data Verdict { trials: List<Trial>, method: Method }

// Returns none until the shot has been measured. The writer asks for the shots in order.
pub fn Schedule.verdict(self, shot: Size) -> Outcome<Verdict>? {
  if @methods.get(shot) is some(method) {
    return :ok(Verdict { trials: @plans[shot].trials, method })
  }

  :failed(try @failure)
}

// Returns the patch for each band of the next frame, once they're all there.
pub fn Schedule.take_frame(edit self) -> Outcome<List<BandPatch>>? {
  @patching.take_first(@frame_bands)
}

// Takes back a frame's patches once it's written. Each band's memory goes to the same band of a
// later frame, which is likely to need about as much.
pub fn Schedule.give_back(edit self, take patches: List<BandPatch>) {
  for band in take patches { @spent.push_back(band) }
}
