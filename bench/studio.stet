// Makes a shopping segment to time the command on: 1,000 frames of 10-bit 1080p with camera noise.
// It prints the 12.4 GB of frames, or with the argument `422` their 8.3 GB in 4:2:2, or with
// `shots`, their shot list.
import io
import parallel
import random

const width = 1920
const height = 1080
const pixels = width * height

// Light as a monitor is sent it, where 0 is black and 1 is white.
data Color { r: F32, g: F32, b: F32 }

// `drift` is how many pixels it moves to the right in each frame.
data Item { name: Str, color: Color, left: Int, top: Int, width: Int, height: Int, drift: Int = 0 }

data Scene { frames: Int, items: List<Item> }

fn scenes() -> List<Scene> {
  coat = Item {
    name: "Red coat",
    color: rgb(1.2, 0.3, 0.16),
    left: 200,
    top: 140,
    width: 600,
    height: 800,
  }

  scarf = Item {
    name: "Green scarf",
    color: rgb(0.4, 1.17, 0.4),
    left: 1100,
    top: 300,
    width: 560,
    height: 420,
  }

  dress = Item {
    name: "Yellow dress",
    color: rgb(1.15, 1.1, 0.3),
    left: 820,
    top: 100,
    width: 640,
    height: 900,
  }

  bag = Item {
    name: "Blue bag",
    color: rgb(0.1, 0.25, 1.19),
    left: 1480,
    top: 560,
    width: 400,
    height: 400,
  }

  rug = Item {
    name: "Pink rug",
    color: rgb(1.13, 0.2, 0.6),
    left: 300,
    top: 200,
    width: 1280,
    height: 780,
  }

  [
    Scene { frames: 250, items: [Item { ..coat, drift: 1 }] },
    Scene { frames: 120, items: [scarf] },
    Scene { frames: 50, items: [] },
    Scene { frames: 200, items: [Item { ..coat, width: 400 }, Item { ..dress, drift: -1 }, bag] },
    Scene { frames: 150, items: [rug] },
    Scene { frames: 90, items: [Item { ..dress, drift: 2 }] },
    Scene { frames: 140, items: [coat, scarf] },
  ]
}

fn rgb(r: F32, g: F32, b: F32) -> Color { Color { r, g, b } }

fn shot_list() -> Text {
  var text = "", first = 0
  for number, scene in scenes() {
    text.add("shot {first}-{first + scene.frames - 1} Shot {number + 1}\n")
    for item in scene.items {
      text.add("product {item.name}\n")
      size = "{item.width}x{item.height}"
      if item.drift == 0 {
        text.add("box {item.left},{item.top} {size}\n")
        continue
      }

      for i in 0..scene.frames {
        text.add("box {item.left + item.drift * i},{item.top} {size} {first + i}-{first + i}\n")
      }
    }

    first += scene.frames
  }

  text
}

// A product is an oval of folded fabric. Behind are a wall, two lamps and a black curtain.
fn color_at(scene: Scene, frame: Int, x: Int, y: Int) -> Color {
  for item in scene.items {
    (across, down) = (x - item.left - item.drift * frame, y - item.top)
    (u, v) = (2.0 * F32(across) / F32(item.width) - 1.0, 2.0 * F32(down) / F32(item.height) - 1.0)
    if u.powi(4) + v.powi(4) >= 1.0 { continue }
    fold = F32(across) / 23.0 + F32(down) / 90.0 + F32(frame) / 40.0
    light = 0.71 + 0.21 * fold.sin() + 0.04 * v
    return rgb(item.color.r * light, item.color.g * light, item.color.b * light)
  }

  if x < 90 { return rgb(0.0, 0.0, 0.005) }
  glare = max(1.0 - F32((x % 960 - 600).pow(2) + 4 * (y - 70).pow(2)) / 90_000.0, 0.0)
  wall = 0.4 + F32(y) / 8000.0 + min(1.5 * glare, 0.66)
  rgb(wall + 0.01, wall, wall - 0.01)
}

// Roughly normal, with a standard deviation of 1. It uses 20 of the bits.
fn noise(bits: Int) -> F32 {
  (F32((bits & 31) + (bits >> 5 & 31) + (bits >> 10 & 31) + (bits >> 15 & 31)) - 62.0) / 18.5
}

fn sample(level: F32) -> u16 { u16((level + 0.5).to_int_clamped(4, 1019)) }

fn draw_row(
  scene: Scene,
  frame: Int,
  y: Int,
  seed: Int,
  edit luma: [u8],
  edit blue: [u8],
  edit red: [u8],
) {
  var rng = random.new(seed)
  for x in 0..width {
    color = color_at(scene, frame, x, y)
    gray = 0.2126 * color.r + 0.7152 * color.g + 0.0722 * color.b
    grain: F32 = if gray < 0.05 { 16.0 } else { 5.0 }
    bits = rng.below(1 << 60)
    luma.store_le16(2 * x, sample(64.0 + 876.0 * gray + grain * noise(bits)))
    blue.store_le16(
      2 * x,
      sample(512.0 + 896.0 * (color.b - gray) / 1.8556 + grain * noise(bits >> 20)),
    )
    red.store_le16(
      2 * x,
      sample(512.0 + 896.0 * (color.r - gray) / 1.5748 + grain * noise(bits >> 40)),
    )
  }
}

// Averages a plane's samples in pairs.
fn halved(plane: [u8]) -> List<u8> {
  var half = List.filled(plane.size / 2, u8(0))
  for pair in 0..plane.size / 4 {
    half.store_le16(2 * pair, (plane.load_le16(4 * pair) + plane.load_le16(4 * pair + 2) + 1) / 2)
  }

  half
}

fn main() {
  if Env.args() is [argument] and argument == "shots" { return io.write_stdout(shot_list()) }

  is_paired = Env.args() is [argument] and argument == "422"
  plane = List.filled(2 * pixels, u8(0))
  var luma = copy plane, blue = copy plane, red = copy plane, number = 0
  for scene in scenes() {
    for frame in 0..scene.frames {
      parallel.each_index(height, y => {
        draw_row(
          scene,
          frame,
          y,
          number * height + y,
          edit luma.chunk(y, 2 * width),
          edit blue.chunk(y, 2 * width),
          edit red.chunk(y, 2 * width),
        )
      })

      io.write_stdout(luma)
      io.write_stdout(if is_paired { halved(blue) } else { blue })
      io.write_stdout(if is_paired { halved(red) } else { red })
      number += 1
    }
  }
}
