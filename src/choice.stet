// Follows each product through a shot, and then picks the shot's method.
import ./ranges { FrameRange }
import ./signal { Method }
import ./tallies { Comparison, Tally }

// All that a warning says, which is about the frames in which viewers would notice a change.
pub data Notice {
  frames: FrameRange,  // From the first such frame to the last.
  tally: Tally,
  peak_percent: Int,  // The largest share of the product that visibly changes in one frame.
}

// What one method would do to one product, over the frames so far. `change` counts every frame,
// whether it goes out or not.
pub data Effect { change: Int = 0, notice: Notice? = none }

// A box holds some background too, so a small share of it can be a whole trim or pattern.
const noticed_percent = 1

// Frames are added in order.
fn Effect.add_frame(edit self, number: Size, pixels: Int, tally: Tally, sent: FrameRange) {
  require pixels > 0

  // Every frame has a say in the method.
  claim @change == old @change + tally.change

  // A frame is noticed just when it goes out and 1% of the product visibly changes in it, and is
  // never forgotten. No other frame has a say in the warning.
  claim if sent.first <= number <= sent.last and 100 * tally.visible >= pixels {
    @notice is some(notice)
      and notice.frames.last == number
      and notice.frames.first == ((old @notice)?.frames.first else number)
  } else {
    @notice == old @notice
  }

  @change += tally.change
  percent = 100 * tally.visible / pixels
  if percent < noticed_percent or number < sent.first or number > sent.last { return }

  @notice = match @notice {
    none => Notice {
      frames: FrameRange { first: number, last: number },
      tally,
      peak_percent: percent,
    }
    some(before) => Notice {
      frames: FrameRange { first: before.frames.first, last: number },
      tally: before.tally.plus(tally),
      peak_percent: max(before.peak_percent, percent),
    }
  }
}

// What each method would do to one product. `pixels` counts those of every frame.
pub data Trial {
  product: Text,
  pixels: Int = 0,
  toward_gray: Effect = Effect {},
  brightness: Effect = Effect {},
}

pub fn Trial.by(self, method: Method) -> Effect {
  match method {
    :toward_gray => @toward_gray
    :brightness => @brightness
  }
}

pub spec fn Trial.warns_only_of(self, sent: FrameRange) -> Bool {
  every method: Method {
    if @by(method).notice is some(notice) {
      sent.first <= notice.frames.first and notice.frames.last <= sent.last
    }
  }
}

pub fn Trial.add_frame(edit self, number: Size, pixels: Int, found: Comparison, sent: FrameRange) {
  require pixels > 0

  @pixels += pixels
  @toward_gray.add_frame(number, pixels, found.toward_gray, sent)
  @brightness.add_frame(number, pixels, found.brightness, sent)
}

// How much a method changes all the products, in hundredths of a ΔE, added up over their pixels.
pub fn total_change(trials: [Trial], method: Method) -> Int {
  trials.sum(trial => trial.by(method).change)
}

// A tie goes toward gray, which keeps the picture's shading.
pub spec fn is_gentlest(method: Method, trials: [Trial]) -> Bool {
  (method is :brightness)
    == (trials.sum(trial => trial.brightness.change)
      < trials.sum(trial => trial.toward_gray.change))
}

pub fn choose(trials: [Trial]) -> Method {
  claim is_gentlest(result, trials)

  is_gentler = total_change(trials, :brightness) < total_change(trials, :toward_gray)
  if is_gentler { :brightness } else { :toward_gray }
}
