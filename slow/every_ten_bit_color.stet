// Every one of the 2^30 10-bit colors is corrected and measured as the plain version does it, by
// both methods. This takes some minutes.
import /test/sweep { compare, limits_of }

fn main() {
  compare(limits_of(:ten, luma: (64, 940), rgb: (20, 984)), luma_step: 1)
}
