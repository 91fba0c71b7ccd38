// The text that people read: warnings for presenters, and each shot's method for the operator.
import ./appearance { hundredths }
import ./choice { Trial, total_change }
import ./ranges { FrameRange }
import ./shots { Shot }
import ./signal { Method }
import ./tallies { Tally }

// Returns a line for each product whose change viewers would notice.
pub fn warnings(shot: Shot, trials: [Trial], method: Method) -> Text {
  var text = ""
  for trial in trials {
    notice = trial.by(method).notice else continue
    change = mean(notice.tally.visible_change, notice.tally.visible)
    text.add("{shot.name}, {frames_text(notice.frames)}: ")
    text.add("{trial.product} looks {how_it_looks(notice.tally)} on air than it really is ")
    text.add("(up to {notice.peak_percent}% of its box, by {change} ΔE).\n")
  }

  text
}

// Names each kind of change that at least a third of the visibly changed pixels have.
fn how_it_looks(tally: Tally) -> Text {
  kinds = [
    ("darker", tally.darker),
    ("lighter", tally.lighter),
    ("less vivid", tally.paler),
    ("a different shade", tally.shifted),
  ]
  var words = List<Str>()
  for (word, pixels) in kinds {
    if 3 * pixels >= tally.visible { words.push(word) }
  }

  if words.is_empty() { return "different" }
  words.join(" and ").replace("darker and lighter", "partly darker, partly lighter")
}

// Says which method a shot got, and the mean change that each would make to its products' pixels.
pub fn summary(shot: Shot, trials: [Trial], method: Method) -> Text {
  pixels = trials.sum(trial => trial.pixels)
  reason = if pixels == 0 {
    "no products"
  } else {
    Method.all
      .map(tried => "{mean(total_change(trials, tried), pixels)} ΔE {tried.title}")
      .join(", ")
  }

  "{shot.name}, {frames_text(shot.frames)}: {method.title} ({reason})"
}

fn mean(change: Int, pixels: Int) -> Text {
  require pixels > 0

  (F64(change) / F64(pixels) / F64(hundredths)).to_fixed(2)
}

fn frames_text(frames: FrameRange) -> Text {
  if frames.first == frames.last {
    "frame {frames.first}"
  } else {
    "frames {frames.first}-{frames.last}"
  }
}
