// Every chroma, at some lumas, is corrected and measured as the plain version does it, alone and in
// pairs. slow/every_color.stet tries more.
import ./sweep { compare, limits_of }

fn main() {
  compare(:full, limits_of(:eight, luma: (16, 235), rgb: (5, 246)), luma_step: 15)
  compare(:full, limits_of(:eight, luma: (0, 255), rgb: (16, 235)), luma_step: 51)
  compare(:full, limits_of(:eight, luma: (90, 120), rgb: (0, 255)), luma_step: 51)
  compare(:full, limits_of(:eight, luma: (125, 125), rgb: (125, 128)), luma_step: 85)
  compare(:full, limits_of(:ten, luma: (64, 940), rgb: (20, 984)), luma_step: 400)
  compare(:paired, limits_of(:eight, luma: (16, 235), rgb: (5, 246)), luma_step: 30)
  compare(:paired, limits_of(:eight, luma: (90, 120), rgb: (0, 255)), luma_step: 51)
  compare(:paired, limits_of(:ten, luma: (64, 940), rgb: (20, 984)), luma_step: 600)
}
