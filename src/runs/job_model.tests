// What a whole run should give, worked out by the plain version. It shares no code with the passes,
// the choice of method or the reports, so that one slip can't change both.
import ../frames { Extent, Sampling }
import ../plain
import ../shots { Product, Shot }
import ../signal { Limits, Method, Pixel }
import ../tallies { Tally }
import ./recordings { to_bytes }

pub data Model { pictures: List<List<Pixel>>, extent: Extent, sampling: Sampling, limits: Limits }

// Returns how many pixels the product has in that frame, and what the method does to them.
fn Model.tally(self, product: Product, number: Int, method: Method) -> (Int, Tally) {
  positions = plain.pixels_of(product, number, @extent)
  (positions.size, plain.tally_at(@pictures[number], positions, @sampling, @limits, method))
}

fn Model.change(self, shot: Shot, method: Method) -> Int {
  var total = 0
  for number in shot.frames.first..=shot.frames.last {
    for product in shot.products { total += @tally(product, number, method).1.change }
  }

  total
}

fn frames_text(first: Int, last: Int) -> Text {
  if first == last { "frame {first}" } else { "frames {first}-{last}" }
}

fn mean_text(hundredths: Int, pixels: Int) -> Text {
  (F64(hundredths) / F64(pixels) / 100.0).to_fixed(2)
}

// Each column says whether at least a third of the visibly changed pixels are like that.
table lightness_words(are_darker: Bool, are_lighter: Bool) -> Str {
  true  | false => "darker"
  false | true  => "lighter"
  true  | true  => "partly darker, partly lighter"
  false | false => ""
}

table color_words(are_paler: Bool, are_shifted: Bool) -> Str {
  true  | false => "less vivid"
  false | true  => "a different shade"
  true  | true  => "less vivid and a different shade"
  false | false => ""
}

fn words_for(tallies: [Tally]) -> Text {
  visible = tallies.sum(tally => tally.visible)
  lightness = lightness_words(
    3 * tallies.sum(tally => tally.darker) >= visible,
    3 * tallies.sum(tally => tally.lighter) >= visible,
  )

  color = color_words(
    3 * tallies.sum(tally => tally.paler) >= visible,
    3 * tallies.sum(tally => tally.shifted) >= visible,
  )

  match (lightness, color) {
    ("", "") => "different"
    ("", _) | (_, "") => "{lightness}{color}"
    else => "{lightness} and {color}"
  }
}

// Returns the product's warning for those frames of its shot, if it should have one.
fn Model.warning(self, shot: Shot, sent: [Int], product: Product, method: Method) -> Text? {
  var noticed = List<Int>(), tallies = List<Tally>(), share = 0
  for number in sent {
    (pixels, tally) = @tally(product, number, method)
    if pixels == 0 or 100 * tally.visible < pixels { continue }
    noticed.push(number)
    share = max(share, 100 * tally.visible / pixels)
    tallies.push(tally)
  }

  when = frames_text(try noticed.first(), try noticed.last())
  visible = tallies.sum(tally => tally.visible)
  size = mean_text(tallies.sum(tally => tally.visible_change), visible)
  "{shot.name}, {when}: {product.name} looks {words_for(tallies)} on air than it really is "
    + "(up to {share}% of its box, by {size} ΔE).\n"
}

fn Model.summary(self, shot: Shot, method: Method) -> Text {
  var pixels = 0
  for number in shot.frames.first..=shot.frames.last {
    for product in shot.products { pixels += plain.pixels_of(product, number, @extent).size }
  }

  start = "{shot.name}, {frames_text(shot.frames.first, shot.frames.last)}: {method.title}"
  if pixels == 0 { return "{start} (no products)\n" }
  "{start} ({mean_text(@change(shot, :toward_gray), pixels)} ΔE toward gray, "
    + "{mean_text(@change(shot, :brightness), pixels)} ΔE brightness)\n"
}

pub data Answer { frames: List<u8>, warnings: Text, summaries: Text }

// Returns what a run gives when it sends the frames from `first` to `last`.
pub fn Model.answer(self, list: [Shot], first: Int, last: Int) -> Answer {
  var corrected = List<List<Pixel>>(), warnings = "", summaries = ""
  for shot in list {
    sent = List
      .filled_by(@pictures.size, number => number)
      .filter(number => first <= number <= last and shot.frames.first <= number <= shot.frames.last)
    if sent.is_empty() { continue }

    is_gentler = @change(shot, :brightness) < @change(shot, :toward_gray)
    method: Method = if is_gentler { :brightness } else { :toward_gray }
    for number in sent {
      corrected.push(plain.fit_picture(@pictures[number], @sampling, @limits, method))
    }

    for product in shot.products { warnings.add(@warning(shot, sent, product, method) else "") }
    summaries.add(@summary(shot, method))
  }

  Answer { frames: to_bytes(corrected, @limits.depth, @sampling), warnings, summaries }
}
