# legalize

Brings raw studio frames inside a broadcaster's signal limits, and changes the merchandise's color as little as it can. A red coat that's too vivid comes out a little paler or darker, and never orange.

A pixel outside the limits either moves **toward gray** at the same luma, or changes **brightness**: the whole color is dimmed toward black or lifted toward white. For each shot, `legalize` tries both on the pixels in the products' boxes, and corrects the whole shot by the one that makes the smaller visible change. It then writes a warning for each product that viewers will see differently.

## Running it

Build it with `stet build -o tmp/legalize`. This makes one frame of two pixels, a coat and a wall, and corrects it:

    printf '\144\175\142\200\346\200' > tmp/frames.yuv
    printf 'shot 0-0 Close-up\nproduct Red coat\nbox 0,0 1x1\n' > tmp/shots.txt
    tmp/legalize tmp/frames.yuv --size 2x1 --bits 8 --luma 16-235 --rgb 16-235 \
      --shots tmp/shots.txt --out tmp/legal.yuv --warnings tmp/warnings.txt
    cat tmp/warnings.txt

Each shot's method goes to standard error, with the mean change that each method would make to its products. The second line here is the warning:

    Close-up, frame 0: toward gray (5.15 ΔE toward gray, 5.41 ΔE brightness)
    Close-up, frame 0: Red coat looks darker on air than it really is (up to 100% of its box, by 5.15 ΔE).

- **Frames** are BT.709 Y'CbCr, as three planes each with no header: `yuv444p10le`, or `yuv444p` with `--bits 8`. With `--chroma 422` they're `yuv422p10le` or `yuv422p`, and the width has to be even. They're read more than once, so they have to be in a file. Either output may be a pipe, such as /dev/stdout or `>(command)`. If both are, read them at the same time, since the warnings are sent before the frames' pipe closes. A run that fails sends no warnings, even for frames that went down a pipe, unless it fails in finishing the frames' output.
- **Limits** are whole levels at the frames' depth, and both ends are allowed. Black and white are 64 and 940, or 16 and 235 at 8 bits. `--rgb` applies to each of R', G' and B', rounded to a whole level. `--luma 20-984 --rgb 20-984` is EBU R 103's preferred range. At 10 bits, an upper limit of 255 or less is taken for an 8-bit level, and refused.
- **A killed run** leaves its frames in a hidden file, such as `.legal.yuv.f09a953aec1bcee8.saving~`, which the next save to legal.yuv removes. So a run is refused if saving either output would remove its frames or its shot list. To rescue frames from that file, rename it or choose other outputs.
- **The exit code** is 1 if the frames or the shot list don't make sense or `--frames` goes past the last frame, 2 for a wrong command line, and 3 if a file can't be read or written.

The shot list is UTF-8 text, and has to put every frame in one shot, in order. Frames and pixels are counted from 0, from the top left. A product can have several boxes, and a box can be for just some frames, to follow a product that moves. A `#` after a name is part of the name, so give a comment its own line.

    # shot FIRST-LAST NAME, product NAME, box LEFT,TOP WIDTHxHEIGHT [FIRST-LAST]
    shot 0-199 Coat on the rail
      product Red wool coat
        box 200,140 600x800 0-119
        box 260,140 600x800 120-199
    shot 200-249 Presenter

## Sending some frames again

`--frames FIRST-LAST` corrects just those frames. They're counted from 0, and both ends are included. Give it the whole recording and its whole shot list, as usual. Here the coat is in three frames, and the last two are sent again:

    for frame in 0 1 2; do printf '\144\175\142\200\346\200'; done > tmp/frames.yuv
    printf 'shot 0-2 Close-up\nproduct Red coat\nbox 0,0 1x1\n' > tmp/shots.txt
    tmp/legalize tmp/frames.yuv --size 2x1 --bits 8 --luma 16-235 --rgb 16-235 --frames 1-2 \
      --shots tmp/shots.txt --out tmp/again.yuv --warnings tmp/warnings.txt
    cat tmp/warnings.txt

They come out just as they did the first time, since a shot's method is still chosen from all its frames. So the summary is the whole shot's, while the warning is about the frames that go out:

    Close-up, frames 0-2: toward gray (5.15 ΔE toward gray, 5.41 ΔE brightness)
    Close-up, frames 1-2: Red coat looks darker on air than it really is (up to 100% of its box, by 5.15 ΔE).

Shots with no frame in the range are passed over, and get no summary. A range's warnings replace any list of the same name, so give them another to keep the whole recording's.

A second `--frames` is refused, even if it's the same, so send each stretch by its own run. Any other option may be repeated, and its last value is used.

## 4:2:2

Correct the frames in the form that goes on air, since converting them afterward can put pixels outside the limits again. With `--chroma 422`, columns 0 and 1 are a pair that shares its chroma, then 2 and 3, and so on. This frame has a pair for the coat, whose second pixel is too bright, and a pair for the wall:

    printf '\113\144\175\175\142\200\346\200' > tmp/frames.yuv
    printf 'shot 0-0 Close-up\nproduct Red coat\nbox 0,0 2x1\n' > tmp/shots.txt
    tmp/legalize tmp/frames.yuv --size 4x1 --chroma 422 --bits 8 --luma 16-235 --rgb 16-235 \
      --shots tmp/shots.txt --out tmp/legal.yuv --warnings tmp/warnings.txt
    cat tmp/warnings.txt

The first pixel is within the limits, so the pair keeps its chroma under either method, and the second one's luma falls from 100 to 78:

    Close-up, frame 0: toward gray (2.98 ΔE toward gray, 2.98 ΔE brightness)
    Close-up, frame 0: Red coat looks darker on air than it really is (up to 50% of its box, by 5.95 ΔE).

If neither pixel is within the limits, the pair gets the grayer of the chromas that the shot's method would give each alone. A luma that's then outside moves to the nearest level that's within. A box may split a pair, and only the pixel in the box counts toward its product.

A pair's color can jump between frames when one pixel sits at a limit and its partner is far outside. One level of noise then decides whether the pair keeps its chroma.

**What meets the limits is each pixel's luma with its own pair's chroma.** Equipment that interpolates chroma between pairs can find pixels outside the limits, so a station that checks that way should leave a margin.

## Speed

A quick test sifts out the pixels that may be outside the limits, and only those are fitted and measured, 32 at a time. One core writes while the others correct the next frame and measure the coming shots. Only the corrected pixels of two frames are kept in memory, and each plane is read again as it's written, and checked against a fingerprint of what was corrected.

bench/studio.stet makes a segment of 1,000 noisy 10-bit 1080p frames, which is 12.4 GB. On four cores of a Xeon with AVX-512, with the input in the system's cache:

| Output | Limits of 64-940 | Limits of 20-984 |
|-|-:|-:|
| Thrown away | 3.1 s | 2.9 s |
| Down a pipe to `cat`, where `cat` itself takes 7 s to send the file | 5.8 s | 6.1 s |
| Saved to a disk, which sets the pace | 12 to 13 s | |
| Memory | 10 MB | 9 MB |

The worst case is random noise, all of it in a box, which took up to 24 MB at 10 bits.

4:2:2 has more pixels to fit, since each brings its partner, but less to read and write. `tmp/studio 422` makes the same segment in 8.3 GB. On four cores of an EPYC with AVX-512, with limits of 64-940:

| Output | 4:4:4 | 4:2:2 |
|-|-:|-:|
| Thrown away | 1.5 s | 1.4 s |
| Down a pipe to `cat` | 3.3 s | 2.2 s |
| Memory | 10 MB | 10 MB |

There, `--frames 500-574` takes 0.3 s in 4:4:4 when it's thrown away, which includes measuring all 200 frames of its shot.

    stet build bench/studio.stet -o tmp/studio
    tmp/studio > tmp/studio.yuv && tmp/studio shots > tmp/studio.txt
    time tmp/legalize tmp/studio.yuv --size 1920x1080 --luma 64-940 --rgb 64-940 \
      --shots tmp/studio.txt --out /dev/stdout --warnings tmp/warnings.txt | cat > /dev/null

## What's proved, and what's tested

The proofs cover correcting pixels, which limits are accepted, and which frames and methods are used. Reading the inputs, measuring, and writing the outputs are only tested. The proofs don't rule out a panic, which stops the run.

### Proved
**The command corrects each pixel exactly as the plain version does,** at either depth and for all limits. The plain version, src/plain.stet, is slow and exact. So these rules hold for both.

In 4:4:4, a pixel:
- meets the limits after rounding, and is left exactly as it was if it already met them
- keeps its hue, to within half a level of chroma, and gives up no more chroma than its method has to
- keeps its luma when it moves toward gray, if a gray of that luma is within the limits

In 4:2:2:
- Both pixels of a pair meet the limits. One that already met them keeps its luma and its chroma, whatever its partner needs.
- A pair keeps its hue, to within half a level of chroma.
- If neither pixel was within the limits, the pair gets the grayer of the chromas that they'd get alone.
- Each luma moves no further than it has to with the pair's chroma.
- A pair with equal lumas gets just what its pixels would in 4:4:4.

Hue here is the signal's, the angle of Cb and Cr. The hue that a monitor shows can still turn, if R', G' or B' was below black. A pixel can also lose all its color, as one that's brighter than the limits may when it moves toward gray.

**Limits,** once they've been read, are accepted just if they allow a gray and both upper limits suit the depth: up to 255 at 8 bits, and from 256 at 10.

**Frames and shots:**
- An accepted shot list has every frame in exactly one shot.
- A shot gets one method, the one with the smaller measured change. It's chosen only once all the shot's frames have been measured, even if `--frames` sends just some of them.
- A frame's corrections cover all its pixels, and are by its own shot's method. Applying them puts each corrected pixel in its own place, and changes no other.
- A run that succeeds passes on each frame of the range to be written, once and in order, and no other. Without `--frames`, the range is every frame.
- Only the shots with a frame in the range are worked on.

**Warnings are proved only in part.** A warning's first and last frames are in the range. The rule for a single frame is proved too: it counts just when it's in the range and at least 1% of the product was measured as visibly changing. That this rule is applied to every frame of every product, and that the warning is then written with the right figures, is only tested.

### Checked on every run
- **That the pixels haven't changed between being corrected and going out.** They're compared with a fingerprint, and the run stops if it differs. A change has at most 1 chance in 2^64 of passing. That figure follows the published analysis of the NH hash, of which this is a slight variant, and isn't proved here. The fingerprint doesn't cover measuring, so a change that doesn't show in the file's size or time can leave a shot's method and warnings out of date.
- **That the corrections from another core are the right ones,** for that part of that frame, and by its method.

### Only tested
- **The options and the shot list:** that the limits, sizes, frame numbers and boxes that are used are the ones that were given, and that a second `--frames` is refused.
- **Reading and writing:** how many frames a file has, where each pixel is in it, and that the checked and corrected bytes are the ones sent. Whole runs on generated 4:4:4 and 4:2:2 shots are compared with the plain version, with four cores taking turns in many orders. Another checks 1080p output against BT.709's formulas, and against the rules for pairs.
- **Measuring:** which pixels are in a product's boxes, how much they change, and adding that up. This is compared with the plain version for generated limits and, in slow/, for every 8-bit color under three sets of limits and every 10-bit chroma at every 11th luma. Both versions share the formula for how different two colors look, which is tested against Oklab's published values.
- **Measuring pairs:** that pixels are measured as they would go out, and that a box that splits a pair counts only its own pixel. This is compared with the plain version for generated pairs and boxes and, in slow/, for every 8-bit color with one partner each. A sample over 1023 is tried in each place in and around such a pair.
- **Warnings and summaries,** which are compared word for word with a model's on those whole runs. Each word for a pixel's change is also checked against its two colors.
- **Ranges:** that the frames are the ones that a whole run gives, and which summaries are printed. Generated ranges are compared with the plain version, at both depths and in both forms. A sample over 1023 is tried in and around a range, and three frames are sent from a recording of 300 GB.
- **That valid frames are accepted,** and that the cores never wait for each other for good.
- **Failures.** After a kill, a power loss or a failing disk at any file operation, each output is whole, new frames aren't beside old warnings, and the inputs are as they were. Ctrl-C, SIGTERM and SIGHUP leave no unfinished file, even while the summaries or the warnings wait on a full pipe or a paused terminal. All that is for outputs that are named as files. What has gone to a pipe or a descriptor stays there, and may end partway through a frame.
- **That a pipe gets just the whole frames before a bad sample,** or before its shot if it's in a box. This is tried on generated runs, with named pipes, standard output and `>(command)`.
- **That a save never removes an input.** The hidden files of real killed runs are given back as inputs, by paths, links and descriptors.
- **That nothing else gets into the frames' file or pipe,** however the outputs are named.
- **A changing input,** by ordinary writes and through a memory map, while the frames go down a pipe.
- **Other processors.** The built command gives the same answers on Valgrind's processor, which has AVX2 and no AVX-512. That test is skipped where there's no Valgrind. The versions for processors without AVX2, and for ARM, come from the same proved source, but no test runs them.
