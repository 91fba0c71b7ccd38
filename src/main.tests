// These tests run the real main on a simulated machine.
import server/scenarios { CommandResult, read_file, read_file_bytes, run_command, write_file }
import ./plain
import ./samples { red_coat, strict }
import ./signal { Method, Pixel }

const files = "in --shots shots --out out --warnings warnings"
const command = "{files} --size 2x1 --luma 64-940 --rgb 64-940"

// Its G' is about 110% of white.
const green_scarf = Pixel { luma: 828, blue: -276, red: -326 }

fn to_bytes(frames: [List<Pixel>], depth: Depth) -> List<u8> {
  var bytes = List<u8>()
  for pixels in frames {
    frame = plain.to_frame(pixels, depth)
    bytes.extend(concat([frame.luma, frame.blue, frame.red]))
  }

  bytes
}

// The coat and the scarf are in every frame, but each shot sells just one.
const shot_list = """
  shot 0-1 Coat
    product Red coat
      box 0,0 1x1
  shot 2-2 Scarf
    product Green scarf
      box 1,0 1x1
  """

fn with_studio(scene: fn()) {
  scenarios.run(main, autostart: false, files: [("shots", shot_list)], () => {
    write_file("in", to_bytes(List.filled(3, [red_coat, green_scarf]), :ten))
    scene()
  })
}

fn fitted_by(method: Method) -> List<Pixel> {
  [red_coat, green_scarf].map(pixel => plain.fit(pixel, strict, method))
}

test "each shot is corrected by the method that suits its own product" with scenarios {
  with_studio(() => {
    result = run_command(command)
    expect (result.exit_code, result.stdout) == (0, "")
    expect result.stderr.lines() == [
      "Coat, frames 0-1: toward gray (5.30 ΔE toward gray, 6.13 ΔE brightness)",
      "Scarf, frame 2: brightness (10.92 ΔE toward gray, 7.39 ΔE brightness)",
    ]

    expect read_file_bytes("out")
      == to_bytes([fitted_by(:toward_gray), fitted_by(:toward_gray), fitted_by(:brightness)], :ten)
    expect read_file("warnings")
      == "Coat, frames 0-1: Red coat looks less vivid on air than it really is "
        + "(up to 100% of its box, by 5.30 ΔE).\n"
        + "Scarf, frame 2: Green scarf looks darker on air than it really is "
        + "(up to 100% of its box, by 7.39 ΔE).\n"
  })
}

test "frames within the limits come out as they went in, with no warnings" with scenarios {
  with_studio(() => {
    write_file("in", to_bytes(List.filled(3, fitted_by(:brightness)), :ten))
    expect run_command(command).exit_code == 0
    expect read_file_bytes("out") == read_file_bytes("in")
    expect read_file("warnings") == ""
  })
}

fn expect_refusal(arguments: Str, exit_code: Int, message: Str) {
  before = read_file_bytes("in")
  result = run_command(arguments)
  expect (result.exit_code, result.stdout) == (exit_code, "")
  expect result.stderr.contains(message)
  expect (read_file("out"), read_file("warnings")) == (none, none)
  expect read_file_bytes("in") == before
}

test "a wrong command line exits with 2" with scenarios {
  with_studio(() => {
    expect_refusal(command.replace("2x1", "2x0"), 2, "a size such as 1920x1080")
    expect_refusal(command.replace("luma 64-940", "luma 940-64"), 2, "a range of levels")
    expect_refusal(command.replace("rgb 64-940", "rgb 64-1024"), 2, "a range of levels")
    expect_refusal(command.replace("luma 64-940", "luma 0-63"), 2, "no pixel can meet both")
    expect_refusal("{command} --bits 12", 2, "has to be 8 or 10")
    expect_refusal("{command} --bits 8", 2, "8-bit levels only go up to 255")
    expect_refusal(command.replace("--out out", "--out in"), 2, "would overwrite an input")
    expect_refusal(command.replace("gs warnings", "gs shots"), 2, "would overwrite an input")
    expect_refusal(command.replace("gs warnings", "gs ./out"), 2, "are the same file")
  })
}

test "frames or a shot list that don't make sense exit with 1" with scenarios {
  with_studio(() => {
    expect_refusal(
      command.replace("2x1", "5x1"),
      1,
      "legalize: in: its 36 bytes aren't a whole number of 30-byte frames\n",
    )
    expect_refusal(
      command.replace("2x1", "1x2"),
      1,
      "legalize: shots: line 6: the box goes outside the frame\n",
    )

    // The first of these is in a box, so the first pass finds it.
    var bytes = to_bytes(List.filled(3, [red_coat, green_scarf]), :ten)
    bytes.store_le16(each(34, 24), 1024)
    write_file("in", bytes)
    expect_refusal(command, 1, "legalize: in: frame 2 has a sample of more than 10 bits\n")
  })
}

test "a file that can't be read or written exits with 3" with scenarios {
  with_studio(() => {
    expect_refusal(command.replace("in --shots", "gone --shots"), 3, "no such file or folder")
    expect_refusal(command.replace("--out out", "--out gone/out"), 3, "no such file or folder")
    expect_refusal(command.replace("gs warnings", "gs gone/list"), 3, "no such file or folder")
  })
}

test "a file with no frames gives empty outputs, whatever size they're said to be" with scenarios {
  scenarios.run(main, autostart: false, files: [("in", ""), ("shots", "")], () => {
    expect run_command(command.replace("2x1", "16777216x16777216")) == CommandResult {}
    expect (read_file("out"), read_file("warnings")) == ("", "")
  })
}
