// Follows a distance in each lane as it shrinks toward nothing, a step at a time.
import masks { Lane32 }
import ./bounds { Steps }
import ./primaries { Distance }
import ./signal { Level }

// Positions are counted in units, of which this many make a level.
const unit_bits = 21
const units = 1 << unit_bits

// A step's share of a distance is a half or at least 1/1024 from one, which is 2,048 units. This is
// less than that, and more than a rate's error can add up to, so halves round away from zero.
const nudge = 1200

// Returns how many units a distance of one level shrinks by at each step.
pub inline fn share_of(steps: Steps) -> F32 { F32(units) / F32(steps) }

// One lane. No position wraps, so `*%` and the like only spare a vector the test for that.
pub data Track { position: i32, rate: i32 }

pub inline fn Track.new(distance: Distance, share: F32, step: Level) -> Track {
  rate = i32((F32(distance) * share).to_int_clamped(-1023 * units, 1023 * units))
  half = if distance < 0 { i32(units / 2 - nudge) } else { units / 2 + nudge }
  Track { position: rate *% step +% half, rate }
}

// Returns what's left of the distance, rounded to a whole level.
pub inline fn Track.left(self) -> Distance { @position >> unit_bits }

pub data Tracks { positions: [i32; 32] = [0; 32], rates: [i32; 32] = [0; 32] }

pub inline fn Tracks.lane(self, k: Lane32) -> Track {
  Track { position: @positions[k], rate: @rates[k] }
}

pub inline fn Tracks.new(track_of: fn(Lane32) -> Track) -> Tracks {
  var positions = [i32(0); 32], rates = [i32(0); 32]
  for k in 0..32 {
    track = track_of(k)
    (positions[k], rates[k]) = (track.position, track.rate)
  }

  Tracks { positions, rates }
}

// Takes one step toward nothing in the lanes that `is_moving` picks.
pub inline fn Tracks.step_back(edit self, is_moving: fn(Lane32) -> Bool) {
  for k in 0..32 {
    @positions[k] = if is_moving(k) { @positions[k] -% @rates[k] } else { @positions[k] }
  }
}
