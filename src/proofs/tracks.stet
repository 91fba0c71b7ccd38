// Why a track rounds as exact arithmetic does.
part of tracks

// A rate is out by less than 1 from being cut to a whole number, and a little from the floats.
spec fn is_rate(rate: Int, distance: Int, steps: Int) -> Bool {
  error = rate * steps - distance * units
  if distance < 0 { -700 <= error <= 1100 } else { -1100 <= error <= 700 }
}

spec fn half_for(distance: Int) -> Int {
  if distance < 0 { units / 2 - nudge } else { units / 2 + nudge }
}

proof fn position_rounds(rate: Int, distance: Int, step: Int, steps: Int) {
  require 0 <= step <= steps, 1 <= steps <= 512, is_rate(rate, distance, steps)
  claim scaled(distance, step, steps) * units <= rate * step + half_for(distance)
  claim rate * step + half_for(distance) < (scaled(distance, step, steps) + 1) * units

  spec exact = scaled(distance, step, steps)
  spec position = rate * step + half_for(distance)

  prove 0 <= (position - exact * units) * steps < units * steps
}
