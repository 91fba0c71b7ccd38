// Why a frame is in only one shot.
part of schedule

proof fn shots_are_in_order(shots: [Shot], end: Int, later: Int) {
  require covers(shots, end), 0 <= later < shots.size
  decreases later
  claim every i in 0..later { shots[i].frames.last < shots[later].frames.first }

  if later > 0 { shots_are_in_order(shots, end, later - 1) }
}
