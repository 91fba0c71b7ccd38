// Runs the passes side by side. One core writes, since a file or a pipe takes one write at a time,
// and the others help by measuring and patching. The writer does that too when it has to wait.
import cores
import io
import tasks
import ./clips { BadClip }
import ./outputs { Delivery, Messages, Stopped }
import ./passes { Passes, Scratch }
import ./ranges { FrameRange }
import ./reports
import ./schedule { Job, Outcome, Schedule, Verdict }
import ./shots { Shot, covers, spans, with_frames_in }

// allow(slow-guard): `add_patch` finds its band's shot by a binary search, once for each band.
locked port Jobs = Schedule {
  next_job,
  is_given_out,
  add_findings,
  add_patch,
  verdict,
  take_frame,
  give_back,
}

locked port Helpers = cores.Crew<Int>

const job_added = tasks.Notify.new()
const writer_can_go_on = tasks.Notify.new()

// Measuring runs about this far ahead, so that a long shot after a short one isn't waited for. Much
// further, and the system might not have those frames in its cache any more when they're written.
const lead_bytes = 2 << 30

// This many keep up with the writer even if every pixel is in a box and outside the limits. More
// would only take memory, and the writer's time to wake them.
const most_helpers = 7

fn attempt<T>(pass: fn() -> T fails BadClip | io.Error) -> Outcome<T> {
  result = pass() catch failure {
    return match failure {
      BadClip(e) => :failed(:bad_clip(e))
      io.Error(e) => :failed(:unreadable(e))
    }
  }

  :ok(result)
}

fn do_job(take job: Job, passes: Passes, shots: [Shot], edit scratch: Scratch) {
  // What's handed in is what the job asked for.
  claim before Passes.try_methods(_, tried, products, _) {
    old job is :measure(asked, number)
      and tried == asked
      and number < shots.size
      and products == shots[number].products
  }

  claim before Jobs.add_findings(done, _) { old job is :measure(asked, _) and done == asked }
  claim before Jobs.add_patch(done, outcome) {
    old job is :patch(asked, by, _)
      and done == asked
      and if outcome is :ok(made) { made.band == asked and made.method == by }
  }

  match take job {
    :measure(band, shot) => {
      findings = attempt(() => passes.try_methods(band, shots[shot].products, edit scratch))
      if Jobs.add_findings(band, findings) {
        writer_can_go_on.wake_all()
        job_added.wake_all()
      }
    }
    :patch(band, method, spent) => {
      var reused = spent
      patch = attempt(() => passes.make_patch(band, method, reused.take(), edit scratch))
      if Jobs.add_patch(band, patch) { writer_can_go_on.wake_all() }
    }
  }
}

// It also stops if the writer fails, which cancels it.
fn help(passes: Passes, shots: [Shot]) {
  var scratch = passes.new_scratch()
  loop {
    next = job_added.wait_for_item<Job?>(() => {
      if take Jobs.next_job() is some(job) { return some(some(job)) }
      if Jobs.is_given_out() { some(none) } else { none }
    })

    :ok(some(job)) = take next else return
    do_job(job, passes, shots, edit scratch)
  }
}

type Step<T> = ready(Outcome<T>) | job(Job)

// Does jobs until `ask` has an answer.
fn work_until<T: Owned>(
  passes: Passes,
  shots: [Shot],
  edit scratch: Scratch,
  ask: nonblocking fn() -> Outcome<T>?,
) -> T {
  loop {
    step = writer_can_go_on.wait_for_item<Step<T>>(() => {
      if take ask() is some(outcome) { :ready(outcome) } else { :job(try Jobs.next_job()) }
    })

    match take step {
      :ok(:job(job)) => do_job(job, passes, shots, edit scratch)
      :ok(:ready(:ok(answer))) => return answer
      :ok(:ready(:failed(:bad_clip(e)))) => fail e
      :ok(:ready(:failed(:unreadable(e)))) => fail e
      else => fail Stopped {}
    }
  }
}

fn verdict_of(passes: Passes, shots: [Shot], edit scratch: Scratch, shot: Size) -> Verdict {
  work_until(passes, shots, edit scratch, () => Jobs.verdict(shot))
}

// Writes the corrected frames, and returns the warnings.
fn write_frames(
  passes: Passes,
  shots: [Shot],
  sent: FrameRange,
  messages: Messages,
  write: fn([u8]) fails io.Error,
) -> Text {
  proved require spans(shots, sent)

  // Each frame of the range is written once and in order, by the method that its own shot was
  // given, and no other frame is.
  claim before Passes.write_frame(_, frame, method, _, _, _, _) {
    frame == sent.first + Passes.write_frame.calls.size
      and frame <= sent.last
      and last verdict_of(_, _, _, number) returned verdict
      and number < shots.size
      and shots[number].frames.has(frame)
      and method == verdict.method
  } except [write]

  claim if succeeds { Passes.write_frame.calls.size == sent.last - sent.first + 1 } except [write]

  var scratch = passes.new_scratch(), buffer = passes.new_write_buffer(), warnings = ""
  for number, shot in shots {
    invariant sent.first + Passes.write_frame.calls.size
      == if number == 0 { sent.first } else { min(shots[number - 1].frames.end(), sent.end()) }

    verdict = verdict_of(passes, shots, edit scratch, number)
    own = shot.frames.overlap(sent)
    for frame in own.first..own.end() {
      patches = work_until(passes, shots, edit scratch, () => Jobs.take_frame())
      job_added.wake_all()
      passes.write_frame(frame, verdict.method, patches, edit buffer, edit scratch, write)
      Jobs.give_back(patches)
    }

    warnings.add(reports.warnings(shot, verdict.trials, verdict.method))
    messages.print(reports.summary(shot, verdict.trials, verdict.method))
  }

  warnings
}

fn write_all(passes: Passes, shots: [Shot], sent: FrameRange, delivery: Delivery) {
  proved require spans(shots, sent)

  delivery.send((messages, write) => {
    warnings = write_frames(passes, shots, sent, messages, write)
    passes.clip.fail_if_changed()
    warnings
  })
}

fn work_on_cores(
  passes: Passes,
  shots: [Shot],
  sent: FrameRange,
  delivery: Delivery,
  core_count: Int,
) {
  proved require spans(shots, sent)

  helpers = min(passes.clip.useful_cores(core_count) - 1, most_helpers)
  layout = passes.clip.layout
  plan = Schedule(shots, sent, layout.frame_bands(), lead_frames: lead_bytes / layout.frame_bytes())
  with Jobs = take plan, Helpers = cores.Crew<Int>.new() {
    cores.with_threads(
      Helpers,
      () => {
        // If the system has no thread to spare, the writer does that share itself.
        for number in 0..helpers { _ = Helpers.start(number) }
        write_all(passes, shots, sent, delivery)
      },
      _ => help(passes, shots),
    )
  }
}

// Corrects a range of the clip, and sends its frames and its warnings. An empty clip has no range.
pub fn run(passes: Passes, list: [Shot], range: FrameRange?, delivery: Delivery, core_count: Int) {
  proved require covers(list, passes.clip.frame_count)
  proved require if range is some(sent) {
    sent.last < passes.clip.frame_count
  } else {
    list.size == 0
  }

  match range {
    some(sent) => work_on_cores(passes, with_frames_in(list, sent), sent, delivery, core_count)
    none => delivery.send((_, _) => {
      passes.clip.fail_if_changed()
      ""
    })
  }
}
