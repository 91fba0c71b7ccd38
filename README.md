# legalize

A shopping channel's vivid red coat can exceed the limits that are set for its broadcast signal, and crude clipping turns it orange. `legalize` brings raw studio frames inside those limits, and changes the merchandise's color as little as it can. The coat comes out a little paler or darker, and stays red.

A pixel outside the limits either moves **toward gray** at the same luma, or changes **brightness**, which dims the whole color toward black or lifts it toward white. For each shot, `legalize` tries both methods on the pixels in the products' boxes, and corrects the whole shot by the one that changes them less.

A change is measured in **ΔE**, which says how different two colors look. It's their distance in the Oklab color space, scaled so that black and white are 100 ΔE apart. A pixel changes visibly at 2 ΔE. Presenters get a **warning** about a product if at least 1% of its pixels change visibly in any one frame that goes out.

## Correcting a recording

This builds the command, makes one frame of two pixels, a coat and a wall, and corrects it:

    mkdir -p tmp && stet build -o tmp/legalize
    printf '\144\175\142\200\346\200' > tmp/frames.yuv
    printf 'shot 0-0 Close-up\nproduct Red coat\nbox 0,0 1x1\n' > tmp/shots.txt
    tmp/legalize tmp/frames.yuv --size 2x1 --bits 8 --luma 16-235 --rgb 16-235 \
      --shots tmp/shots.txt --out tmp/legal.yuv --warnings tmp/warnings.txt
    cat tmp/warnings.txt

The corrected frame is now in tmp/legal.yuv. The first line below is the shot's summary, which goes to standard error. It gives the method that was chosen, and the mean change that each method would make to the products. The second line is the warning:

    Close-up, frame 0: toward gray (5.15 ΔE toward gray, 5.41 ΔE brightness)
    Close-up, frame 0: Red coat looks darker on air than it really is (up to 100% of its box, by 5.15 ΔE).

**The frames** are BT.709 Y'CbCr, as three planes each with no header. The format is `yuv444p10le`, or `yuv444p` with `--bits 8`. They're read more than once, so they have to be in a file.

**The limits** are whole levels at the frames' depth, and both ends are allowed. Black and white are 64 and 940, or 16 and 235 at 8 bits. `--rgb` applies to each of R', G' and B', rounded to a whole level. `--luma 20-984 --rgb 20-984` is EBU R 103's preferred range. At 10 bits, an upper limit of 255 or less is taken for an 8-bit level, and refused.

**The shot list** is UTF-8 text, and has to put every frame in one shot, in order. Frames and pixels are counted from 0, and pixels from the top left. A product can have several boxes, and a box can be for just some frames, to follow a product that moves. A `#` after a name is part of the name, so give a comment its own line.

    # shot FIRST-LAST NAME, product NAME, box LEFT,TOP WIDTHxHEIGHT [FIRST-LAST]
    shot 0-199 Coat on the rail
      product Red wool coat
        box 200,140 600x800 0-119
        box 260,140 600x800 120-199
    shot 200-249 Presenter

**The exit code** is 1 if the frames or the shot list don't make sense or `--frames` goes past the last frame, 2 for a wrong command line, and 3 if a file can't be read or written.

## Sending some frames again

`--frames FIRST-LAST` corrects just those frames. They're counted from 0, and both ends are included. Give it the whole recording and its whole shot list, as usual. Here the coat is in three frames, and the last two are sent again:

    for frame in 0 1 2; do printf '\144\175\142\200\346\200'; done > tmp/frames.yuv
    printf 'shot 0-2 Close-up\nproduct Red coat\nbox 0,0 1x1\n' > tmp/shots.txt
    tmp/legalize tmp/frames.yuv --size 2x1 --bits 8 --luma 16-235 --rgb 16-235 --frames 1-2 \
      --shots tmp/shots.txt --out tmp/again.yuv --warnings tmp/warnings.txt
    cat tmp/warnings.txt

They come out just as they did the first time, since the run still measures the whole shot before it chooses a method. So the summary is the whole shot's, while the warning is about the frames that go out:

    Close-up, frames 0-2: toward gray (5.15 ΔE toward gray, 5.41 ΔE brightness)
    Close-up, frames 1-2: Red coat looks darker on air than it really is (up to 100% of its box, by 5.15 ΔE).

Shots with no frame in the range are passed over, and get no summary. A range's warnings replace any list of the same name, so give them another to keep the whole recording's.

A second `--frames` is refused, even if it's the same, so send each stretch by its own run. Any other option may be repeated, and its last value is used.

## 4:2:2

Correct the frames in the form that goes on air, since converting them afterward can put pixels outside the limits again. With `--chroma 422`, the format is `yuv422p10le` or `yuv422p`, and the width has to be even. Columns 0 and 1 are a pair that shares its chroma, then 2 and 3, and so on. This frame has a pair for the coat, whose second pixel is too bright, and a pair for the wall:

    printf '\113\144\175\175\142\200\346\200' > tmp/frames.yuv
    printf 'shot 0-0 Close-up\nproduct Red coat\nbox 0,0 2x1\n' > tmp/shots.txt
    tmp/legalize tmp/frames.yuv --size 4x1 --chroma 422 --bits 8 --luma 16-235 --rgb 16-235 \
      --shots tmp/shots.txt --out tmp/legal.yuv --warnings tmp/warnings.txt
    cat tmp/warnings.txt

The first pixel is within the limits, so the pair keeps its chroma under either method, and the second one's luma falls from 100 to 78:

    Close-up, frame 0: toward gray (2.98 ΔE toward gray, 2.98 ΔE brightness)
    Close-up, frame 0: Red coat looks darker on air than it really is (up to 50% of its box, by 5.95 ΔE).

If neither pixel is within the limits, the pair gets the grayer of the chromas that the shot's method would give each alone. A luma that's then outside moves to the nearest level that's within. Pixels are measured as they would go out in their pairs. A box may split a pair, and only the pixel in the box counts toward its product.

A pair's color can jump between frames when one pixel sits at a limit and its partner is far outside. One level of noise then decides whether the pair keeps its chroma.

**What meets the limits is each pixel's luma with its own pair's chroma.** Equipment that interpolates chroma between pairs can find pixels outside the limits, so a station that checks that way should leave a margin.

## Pipes, and runs that don't finish

Either output may be a pipe, such as /dev/stdout or `>(command)`. If both are, read them at the same time, since the warnings are sent before the frames' pipe closes.

An output that's named as a file is saved whole or not at all. What has gone to a pipe or a descriptor stays there, and may end partway through a frame. A run that fails sends no warnings, even for frames that went down a pipe, unless it fails in finishing the frames' output. So a failure at the very end can leave new warnings beside old frames, but never new frames beside old warnings.

Until they're finished, the frames are in a hidden file beside their output, such as `.legal.yuv.f09a953aec1bcee8.saving~`. Ctrl-C, SIGTERM and SIGHUP remove it, even while the summaries or the warnings wait on a full pipe or a paused terminal. What hasn't been read of those may then be lost. If the frames go to a pipe, a signal can leave a hidden file beside the warnings.

SIGKILL or a power loss leaves the hidden file, and the next save to the same output removes it. So a run is refused if saving either output would remove its frames or its shot list. To rescue frames from that file, rename it or choose other outputs.

## Speed

A quick test sifts out the pixels that may be outside the limits, and only those are fitted and measured, 32 at a time. One core writes while the others correct the next frame and measure the coming shots. Only the corrected pixels of two frames are kept in memory, and each plane is read again as it's written. src/layout.stet explains the parts that a frame is cut into.

These times are for 1,000 noisy 10-bit 1080p frames with limits of 64-940, on four cores of a Xeon with AVX-512, with the input in the system's cache:

| Output | 4:4:4, 12.4 GB | 4:2:2, 8.3 GB |
|-|-:|-:|
| Thrown away | 3.3 s | 3.1 s |
| Down a pipe to `cat`, which sets the pace | 6 to 12 s | 6 to 7 s |
| Saved to a disk, which sets the pace | 22 s | 17 s |
| Just `--frames 500-574` of a 200-frame shot, thrown away | 0.8 s | 0.5 s |

Each of those runs takes about 10 MB of memory. The worst case is random noise, all of it in a box, which took up to 24 MB at 10 bits. These commands time a run, and `tmp/studio 422` makes the frames in 4:2:2:

    stet build bench/studio.stet -o tmp/studio
    tmp/studio > tmp/studio.yuv && tmp/studio shots > tmp/studio.txt
    time tmp/legalize tmp/studio.yuv --size 1920x1080 --luma 64-940 --rgb 64-940 \
      --shots tmp/studio.txt --out /dev/stdout --warnings tmp/warnings.txt | cat > /dev/null

## What's proved, and what's tested

The proofs cover correcting pixels, which limits are accepted, and which frames and methods are used. Reading the inputs, measuring, and writing the outputs are only tested. The proofs don't rule out a panic, which stops the run. `stet prove` checks the proofs, and `stet test --scripts` runs the tests.

### Proved
**The command corrects each pixel exactly as the plain version does,** at either depth and for all limits. The plain version, src/plain.stet, is slow and exact. So these rules hold for both.

In 4:4:4:
- A pixel meets the limits after rounding, and is left exactly as it was if it already met them.
- It keeps its hue, to within half a level of chroma, and gives up no more chroma than its method has to.
- It keeps its luma when it moves toward gray, if a gray of that luma is within the limits.

In 4:2:2:
- Both pixels of a pair meet the limits. One that already met them keeps its luma and its chroma, whatever its partner needs.
- A pair keeps its hue, to within half a level of chroma.
- If neither pixel was within the limits, the pair gets the grayer of the chromas that they'd get alone.
- Each luma moves no further than it has to with the pair's chroma.
- A pair with equal lumas gets just what its pixels would in 4:4:4.

Hue here is the signal's, the angle of Cb and Cr. The hue that a monitor shows can still turn if R', G' or B' was below black, by as much as 10° of Oklab for a red and 15° for a rust. A pixel can also lose all its color, as one that's brighter than the limits may when it moves toward gray.

**Limits,** once they've been read, are accepted just if they allow a gray and both upper limits suit the depth: up to 255 at 8 bits, and from 256 at 10.

**Frames and shots:**
- An accepted shot list has every frame in exactly one shot.
- A shot gets one method, the one with the smaller measured change. It's chosen only once all the shot's frames have been measured, even if `--frames` sends just some of them.
- A frame's corrections cover all its pixels, and are by its own shot's method. Applying them puts each corrected pixel in its own place, and changes no other.
- A run that succeeds passes on each frame of the range to be written, once and in order, and no other. Without `--frames`, the range is every frame.
- Only the shots with a frame in the range are worked on.

**Warnings are proved only in part.** A warning's first and last frames are in the range. The rule for a single frame is proved too: it counts just when it's in the range and at least 1% of the product was measured as visibly changing. That this rule is applied to every frame of every product, and that the warning is then written with the right figures, is only tested.

### Checked on every run
- **The pixels haven't changed between being corrected and going out.** They're compared with a fingerprint, and the run stops if it differs. A change has at most 1 chance in 2^64 of passing. That figure follows the published analysis of the NH hash, of which this is a slight variant, and isn't proved here. The fingerprint doesn't cover measuring, so a change that doesn't show in the file's size or time can leave a shot's method and warnings out of date.
- **The corrections from another core are the right ones,** for that part of that frame, and by its method.

### Only tested
**Reading the inputs and writing the frames.** Tests check that the options, sizes, frame numbers and boxes that are used are the ones that were given, that valid frames are accepted, and that the corrected bytes are the ones sent. Whole runs on generated shots and ranges are compared with the plain version, at both depths and in both forms. Four cores take turns in many orders there, and never wait for each other for good. Other tests check 1080p output against BT.709's formulas and the rules for pairs, and send three frames from a recording of 300 GB.

**Measuring and warning.** Which pixels are in a product's boxes, how much they change and what that adds up to are compared with the plain version, for generated limits, pairs and boxes. The tests in slow/ add every 8-bit color, under three sets of limits and with one partner each, and every 10-bit chroma at every 11th luma. Both versions share the formula for ΔE, which is tested against Oklab's published values. Warnings and summaries are compared word for word with a model's, and each word for a pixel's change is checked against its two colors.

**Runs that are refused, fail or are stopped.** What this page says of those is tested with a kill, a power loss and a failing disk at each file operation, and with real signals and pipes. The inputs have to be as they were afterward, even if they're the hidden files of killed runs, and nothing but frames may get into the frames' output, however it's named. Tests also change the input during a run, and put a sample over 1023 in and around boxes, pairs and ranges. A pipe then has to get just the whole frames before that sample, or before its shot if it's in a box.

**Other processors.** The built command gives the same answers on Valgrind's processor, which has AVX2 and no AVX-512. That test is skipped where there's no Valgrind. The versions for processors without AVX2, and for ARM, come from the same proved source, but no test runs them.
