// Follows a distance in each lane as it shrinks toward nothing, a step at a time.
part proofs/tracks

import masks { Lane32 }
import ./bounds { Steps }
import ./model { scaled }
import ./primaries { Distance }
import ./signal { Level }

// Positions are counted in units, of which this many make a level.
const unit_bits = 21
const units = 1 << unit_bits

// A step's share of a distance is a half or at least 1/1024 from one, which is 2,048 units. This is
// less than that, and more than a rate's error can add up to, so halves round away from zero.
const nudge = 1200

// One lane. No position wraps, so `*%` and the like only spare a vector the test for that.
pub data Track { position: i32, rate: i32 }

// Whether the track is `step / steps` of the way from nothing to the distance.
pub spec fn Track.is_at(self, distance: Int, step: Int, steps: Int) -> Bool {
  opaque
  0 <= step <= steps <= 512
    and steps > 0
    and distance.abs() <= 1023
    and is_rate(@rate, distance, steps)
    and @position == @rate * step + half_for(distance)
}

// Returns how many units of a distance each step covers.
inline fn rate_of(distance: Distance, steps: Steps) -> i32 {
  claim if distance > -1024 { is_rate(result, distance, steps) }

  share = F32(units) / F32(steps)
  i32((F32(distance) * share).to_int_clamped(-1023 * units, 1023 * units))
}

pub inline fn Track.new(distance: Distance, step: Level, steps: Steps) -> Track {
  claim if step <= steps and distance > -1024 { result.is_at(distance, step, steps) }

  rate = rate_of(distance, steps)

  half = if distance < 0 { i32(units / 2 - nudge) } else { units / 2 + nudge }
  Track { position: rate *% step +% half, rate }
}

// Returns what's left of the distance, rounded to a whole level.
pub inline fn Track.left(self) -> Distance { @position >> unit_bits }

pub inline fn Track.stepped_back(self) -> Track {
  Track { position: @position -% @rate, rate: @rate }
}

pub proof fn track_is_exact(track: Track, distance: Int, step: Int, steps: Int) {
  require track.is_at(distance, step, steps)
  claim steps > 0 and track.left() == scaled(distance, step, steps)
  claim if step > 0 { track.stepped_back().is_at(distance, step - 1, steps) }

  position_rounds(track.rate, distance, step, steps)
}

pub data Tracks { positions: [i32; 32] = [0; 32], rates: [i32; 32] = [0; 32] }

pub inline fn Tracks.lane(self, k: Lane32) -> Track {
  Track { position: @positions[k], rate: @rates[k] }
}

pub inline fn Tracks.new(track_of: fn(Lane32) -> Track) -> Tracks {
  claim every k in 0..32 { result.lane(k) == track_of(k) }

  var positions = [i32(0); 32], rates = [i32(0); 32]
  for k in 0..32 {
    track = track_of(k)
    (positions[k], rates[k]) = (track.position, track.rate)
  }

  Tracks { positions, rates }
}

// Takes one step toward nothing in the lanes that `is_moving` picks.
pub inline fn Tracks.step_back(edit self, is_moving: fn(Lane32) -> Bool) {
  claim every k in 0..32 {
    @lane(k) == if is_moving(k) { (old self).lane(k).stepped_back() } else { (old self).lane(k) }
  }

  for k in 0..32 {
    @positions[k] = if is_moving(k) { @lane(k).stepped_back().position } else { @positions[k] }
  }
}
