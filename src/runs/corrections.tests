// The method that each shot gets, and the frames that come out.
import server/scenarios { read_file, read_file_bytes }
import ../layout
import ../main { Command, eight_bit, with_inputs }
import ../plain
import ../samples { red_coat, strict }
import ../signal { Method, Pixel }
import ./recordings { green_scarf, ten_bit, to_bytes }

fn fitted_by(method: Method) -> List<Pixel> {
  [red_coat, green_scarf].map(pixel => plain.fit(pixel, strict, method))
}

test "each shot is corrected by the method that suits its own product" with scenarios {
  with_inputs(() => {
    result = Command {}.run()
    expect (result.exit_code, result.stdout) == (0, "")
    expect result.stderr.lines() == [
      "Coat, frames 0-1: toward gray (5.30 ΔE toward gray, 5.62 ΔE brightness)",
      "Scarf, frame 2: brightness (10.92 ΔE toward gray, 7.28 ΔE brightness)",
    ]

    expect read_file_bytes("out")
      == to_bytes([fitted_by(:toward_gray), fitted_by(:toward_gray), fitted_by(:brightness)], :ten)
    expect read_file("warnings")
      == "Coat, frames 0-1: Red coat looks darker on air than it really is "
        + "(up to 100% of its box, by 5.30 ΔE).\n"
        + "Scarf, frame 2: Green scarf looks darker on air than it really is "
        + "(up to 100% of its box, by 7.28 ΔE).\n"
  })
}

test "frames within the limits come out as they went in, with no warnings" with scenarios {
  with_inputs(to_bytes(List.filled(3, fitted_by(:brightness)), :ten), () => {
    expect Command {}.run().exit_code == 0
    expect read_file_bytes("out") == read_file_bytes("in")
    expect read_file("warnings") == ""
  })
}

test "no pixel is missed where one piece or band of a frame meets the next" with scenarios {
  set_time_limit(120s)
  edges = [layout.usual_piece_pixels, layout.band_pieces * layout.usual_piece_pixels]
  size = edges[1] + 5
  var pixels = List.filled(size, Pixel { luma: 500, blue: 3, red: -4 })
  for edge in edges { pixels[edge - 1..edge + 1].fill(red_coat) }
  pixels[size - 1] = red_coat
  pixels[size - 2] = green_scarf
  with_inputs(to_bytes([pixels], :ten), "shot 0-0 A\nproduct Scarf\nbox {size - 2},0 1x1", () => {
    expect Command { size: "{size}x1" }.run().exit_code == 0
    expect read_file_bytes("out")
      == to_bytes([pixels.map(pixel => plain.fit(pixel, strict, :brightness))], :ten)
  })
}

test "8-bit 4:2:2 frames are corrected in pairs" with scenarios {
  (size, luma, list, input, output) = each(
    ("8x1", "16-235", "shot 0-0 Studio", "Fd(Zd}~Plllvlllb", "Fd4ZdurPlllvlllb"),
    (
      "4x2",
      "40-120",
      "shot 0-1 Studio",
      `<ZvpFF<nDXDNNDNN~sPU",Z<b{bDXwlN`,
      `<ZvpFF<nhrbhlkghxsPU(,Z<s{showwl`,
    ),
  )

  with_inputs(input, list, () => {
    result = Command { ..eight_bit, size, chroma: "422", luma, rgb: "16-130" }.run()
    expect (result.exit_code, read_file("out")) == (0, output)
    expect result.stderr.contains("toward gray (no products)")
  })
}

test "a 4:2:2 shot's method is the one that suits its pairs" with scenarios {
  (size, input, output) = each(
    (
      "4x1",
      ten_bit([381, 363, 338, 514, 582, 367, 890, 877]),
      ten_bit([373, 363, 338, 378, 580, 367, 880, 877]),
    ),
    ("2x1", ten_bit([600, 561, 336, 800]), ten_bit([544, 544, 355, 769])),
  )

  with_inputs(input, "shot 0-0 Close-up\nproduct Pink coat\nbox 0,0 {size} 0-0", () => {
    result = Command { size, chroma: "422" }.run()
    expect (result.exit_code, read_file_bytes("out")) == (0, output)
    expect result.stderr.contains("frame 0: brightness")
  })
}
