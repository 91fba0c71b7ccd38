// Every 8-bit color, and every 10-bit chroma at every 11th luma, is corrected and measured as the
// plain version does it. So is every 8-bit color in a pair. This takes several minutes.
import /test/sweep { compare, limits_of }

fn main() {
  compare(:full, limits_of(:eight, luma: (16, 235), rgb: (5, 246)), luma_step: 1)
  compare(:full, limits_of(:eight, luma: (0, 255), rgb: (16, 235)), luma_step: 1)
  compare(:full, limits_of(:eight, luma: (90, 120), rgb: (0, 255)), luma_step: 1)
  compare(:full, limits_of(:ten, luma: (64, 940), rgb: (20, 984)), luma_step: 11)
  compare(:full, limits_of(:ten, luma: (0, 1023), rgb: (0, 1023)), luma_step: 341)
  compare(:full, limits_of(:ten, luma: (500, 500), rgb: (500, 503)), luma_step: 512)
  compare(:paired, limits_of(:eight, luma: (16, 235), rgb: (5, 246)), luma_step: 1)
  compare(:paired, limits_of(:ten, luma: (64, 940), rgb: (64, 940)), luma_step: 93)
}
