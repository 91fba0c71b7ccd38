// The command: its options, its files and its exit codes.
import cli
import cores
import io
import system
import ./clips { BadClip, Clip }
import ./frames { Extent, Sampling }
import ./layout { Layout, PieceSize, usual_piece_pixels }
import ./outputs { Outputs }
import ./passes { Passes }
import ./pipeline
import ./ranges { PastEnd, WrittenRange }
import ./shots { BadList }
import ./signal { Depth, Limits, Range }

// Brings raw BT.709 frames inside a station's signal limits, and changes the merchandise's color as
// little as it can.
data Options {
  input: cli.File,
  size: Extent,              // a frame's size in pixels, such as 1920x1080
  bits: Bits = 10,           // 8 for yuv444p or yuv422p, or 10 for yuv444p10le or yuv422p10le
  chroma: Sampling = :full,  // 444, or 422 if each pair of pixels shares its chroma
  luma: Range,               // the levels allowed for luma, such as 64-940
  rgb: Range,                // the levels allowed for each of R', G' and B', such as 20-984
  shots: cli.File,           // the list of shots, with boxes around their products
  frames: RangeText?,        // send just these frames, counted from 0 (all by default)
  out: cli.File,             // where to write the corrected frames
  warnings: cli.File,        // where to write the warnings for presenters
}

type Bits = Int where it == 8 or it == 10, "has to be 8 or 10"

type RangeText = Text
  where WrittenRange.read(it) is not none,
    "has to be FIRST-LAST, such as 250-374, with FIRST no later than LAST"

Options is cli.Cli {
  input as "FRAMES",
  size as "--size WIDTHxHEIGHT",
  chroma as "--chroma FORMAT",
  luma as "--luma LOW-HIGH",
  rgb as "--rgb LOW-HIGH",
  frames as "--frames FIRST-LAST",
  out as "-o --out"
}

// The depth that a range was written for.
spec fn bits_for(range: Range) -> Int {
  if range.high < 1 << 8 { 8 } else { 10 }
}

fn limits_of(options: Options) -> Limits {
  // Limits are accepted just when both were written for the frames' depth, and allow a gray.
  claim succeeds
    == (bits_for(options.luma) == options.bits
      and bits_for(options.rgb) == options.bits
      and max(options.luma.low, options.rgb.low) <= min(options.luma.high, options.rgb.high))

  // They're used as they were given, and never hold a picture to the darkest quarter of 10 bits.
  claim if succeeds {
    result.luma == options.luma
      and result.rgb == options.rgb
      and result.depth.max_level + 1 == 1 << options.bits
      and (result.depth is :eight or 4 * min(result.luma.high, result.rgb.high) > 1023)
  }

  depth: Depth = if options.bits == 8 { :eight } else { :ten }
  (luma, rgb) = (options.luma, options.rgb)
  if max(luma.high, rgb.high) > depth.max_level {
    fail cli.invalid("legalize", "{options.bits}-bit levels only go up to {depth.max_level}")
  }

  top = Depth.eight.max_level
  if depth is :ten and min(luma.high, rgb.high) <= top {
    names: LogLine = if rgb.high > top {
      "--luma"
    } else if luma.high > top {
      "--rgb"
    } else {
      "--luma and --rgb"
    }

    fail cli.invalid(
      "legalize",
      "{names} must go above {top} for 10-bit frames. Give 10-bit levels, such as 64-940, or --bits 8",
    )
  }

  if luma.low > rgb.high or rgb.low > luma.high {
    fail cli.invalid("legalize", "no pixel can meet both --luma and --rgb")
  }

  Limits { depth, luma, rgb }
}

// `cli.read` keeps only an option's last value. As a List, its help would say that it can be
// repeated.
fn check_one_range() {
  var ranges = 0
  for word in Env.args() {
    if word == "--" { break }
    if word == "--frames" or word.starts_with("--frames=") { ranges += 1 }
  }

  if ranges > 1 {
    fail cli.invalid("legalize", "--frames can only be given once")
  }
}

fn run(options: Options, piece_pixels: PieceSize, core_count: Int) {
  check_one_range()
  limits = limits_of(options)
  if options.chroma.splits(options.size.width) {
    fail cli.invalid("legalize", "with --chroma 422, the width has to be even")
  }

  to = Outputs { frames: options.out.path(), warnings: options.warnings.path() }
  if to.refusal([options.input.path(), options.shots.path()]) is some(reason) {
    fail cli.invalid("legalize", reason)
  }

  layout = Layout {
    extent: options.size,
    sampling: options.chroma,
    depth: limits.depth,
    piece_pixels,
  }

  clip = Clip.open(options.input.path(), layout)
  text = io.read(options.shots.path()).into_text() else fail BadList.not_utf8
  list = shots.parse(text, options.size, clip.frame_count)
  request =
    options.frames.map(range => WrittenRange.read(range) else panic("its type says it reads"))
  sent = ranges.to_send(request, clip.frame_count)
  passes = Passes(clip, limits)
  to.deliver(delivery => pipeline.run(passes, list, sent, delivery, core_count))
}

fn report_invalid(file: cli.File, message: Str) -> u8 {
  io.report(1, "legalize: {file.text()}: {system.unquoted_line(message)}")
}

fn legalize(piece_pixels: PieceSize, core_count: Int) -> u8 {
  options = cli.read<Options>("legalize") catch e { return cli.report(e) }
  run(options, piece_pixels, core_count) catch failure {
    return match failure {
      BadList(e) => report_invalid(options.shots, "{e}")
      BadClip(e) => report_invalid(options.input, "{e}")
      PastEnd(e) => report_invalid(options.input, "{e}")
      cli.Error(e) => cli.report(e)
      outputs.Stopped(_) => 3  // The signal ends the program in place of this.
      io.Error(e) => io.report(3, "legalize: {e}")
    }
  }

  0
}

fn main() -> u8 { legalize(usual_piece_pixels, cores.count()) }
