import sim

test "each step toward gray rounds as exact arithmetic does" (steps: Steps) {
  for _ in 0..200 {
    (size, step) = (i32(Sim.below(1024)), i32(Sim.below(Int(steps) + 1)))
    exact = (2 * size * step + steps) / (2 * steps)
    expect Track(size, step, steps).left() == exact
    expect Track(-size, step, steps).left() == -exact
  }
}
