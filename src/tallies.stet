// What correction does to a set of pixels. Changes are in hundredths of a ΔE.
import ./signal { Method }

// `visible` counts the pixels that change visibly. Each of those also counts as darker or lighter,
// as paler or shifted to another shade, or as one of each.
pub data Tally {
  change: Int = 0,
  visible_change: Int = 0,
  visible: Int = 0,
  darker: Int = 0,
  lighter: Int = 0,
  paler: Int = 0,
  shifted: Int = 0,
}

pub inline fn Tally.plus(self, other: Tally) -> Tally {
  Tally {
    change: @change + other.change,
    visible_change: @visible_change + other.visible_change,
    visible: @visible + other.visible,
    darker: @darker + other.darker,
    lighter: @lighter + other.lighter,
    paler: @paler + other.paler,
    shifted: @shifted + other.shifted,
  }
}

// What each method would do to the same pixels.
pub data Comparison { toward_gray: Tally = Tally {}, brightness: Tally = Tally {} }

pub fn Comparison.by(self, method: Method) -> Tally {
  match method {
    :toward_gray => @toward_gray
    :brightness => @brightness
  }
}

pub inline fn Comparison.plus(self, other: Comparison) -> Comparison {
  Comparison {
    toward_gray: @toward_gray.plus(other.toward_gray),
    brightness: @brightness.plus(other.brightness),
  }
}
