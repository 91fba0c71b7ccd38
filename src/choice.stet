// Follows each product through a shot, and then picks the shot's method.
import ./shots { FrameRange }
import ./signal { Method }
import ./tallies { Comparison, Tally }

// What one method would do to one product, over the frames so far.
pub data Effect {
  total: Tally = Tally {},
  noticed: FrameRange? = none,  // From the first to the last frame in which viewers would notice.
  peak_percent: Int = 0,  // The largest share of its pixels that visibly changes in one frame.
}

// A box holds some background too, so a small share of it can be a whole trim or pattern.
const noticed_percent = 1

// Frames are added in order.
fn Effect.add_frame(edit self, number: Size, pixels: Int, tally: Tally) {
  require pixels > 0

  // A frame is noticed just when 1% of the product visibly changes in it, and is never forgotten.
  claim if 100 * tally.visible >= pixels {
    @noticed is some(frames)
      and frames.last == number
      and frames.first == ((old @noticed)?.first else number)
  } else {
    @noticed == old @noticed
  }

  @total = @total.plus(tally)
  percent = 100 * tally.visible / pixels
  @peak_percent = max(@peak_percent, percent)
  if percent >= noticed_percent {
    @noticed = FrameRange { first: @noticed?.first else number, last: number }
  }
}

// What each method would do to one product. `pixels` counts those of every frame.
pub data Trial {
  product: Text,
  pixels: Int = 0,
  toward_gray: Effect = Effect {},
  brightness: Effect = Effect {},
}

pub fn Trial.by(self, method: Method) -> Effect {
  match method {
    :toward_gray => @toward_gray
    :brightness => @brightness
  }
}

pub fn Trial.add_frame(edit self, number: Size, pixels: Int, found: Comparison) {
  require pixels > 0

  @pixels += pixels
  @toward_gray.add_frame(number, pixels, found.toward_gray)
  @brightness.add_frame(number, pixels, found.brightness)
}

// How much a method changes all the products, in hundredths of a ΔE, added up over their pixels.
pub fn total_change(trials: [Trial], method: Method) -> Int {
  trials.sum(trial => trial.by(method).total.change)
}

// A tie goes toward gray, which keeps the picture's shading.
pub spec fn is_gentlest(method: Method, trials: [Trial]) -> Bool {
  (method is :brightness)
    == (trials.sum(trial => trial.brightness.total.change)
      < trials.sum(trial => trial.toward_gray.total.change))
}

pub fn choose(trials: [Trial]) -> Method {
  claim is_gentlest(result, trials)

  is_gentler = total_change(trials, :brightness) < total_change(trials, :toward_gray)
  if is_gentler { :brightness } else { :toward_gray }
}
