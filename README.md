# legalize

Brings raw studio frames inside a broadcaster's signal limits, and changes the merchandise's color as little as it can. A red coat that's too vivid comes out a little paler or darker, and never orange.

A pixel outside the limits either moves **toward gray** at the same luma, or changes **brightness**: the whole color is dimmed toward black or lifted toward white. For each shot, `legalize` tries both on the pixels in the products' boxes, and corrects the whole shot by the one that makes the smaller visible change. It then writes a warning for each product that viewers will see differently.

## Running it

Build it with `stet build -o tmp/legalize`. This makes one frame of two pixels, a coat and a wall, and corrects it:

    printf '\144\175\142\200\346\200' > tmp/frames.yuv
    printf 'shot 0-0 Close-up\nproduct Red coat\nbox 0,0 1x1\n' > tmp/shots.txt
    tmp/legalize tmp/frames.yuv --size 2x1 --bits 8 --luma 16-235 --rgb 16-235 \
      --shots tmp/shots.txt --out tmp/legal.yuv --warnings tmp/warnings.txt
    cat tmp/warnings.txt

Each shot's method goes to standard error, with the mean change that each method would make to its products. The second line here is the warning:

    Close-up, frame 0: toward gray (5.15 ΔE toward gray, 5.41 ΔE brightness)
    Close-up, frame 0: Red coat looks darker on air than it really is (up to 100% of its box, by 5.15 ΔE).

- **Frames** are BT.709 Y'CbCr, as three planes each with no header: `yuv444p10le`, or `yuv444p` with `--bits 8`. With `--chroma 422` they're `yuv422p10le` or `yuv422p`, and the width has to be even. They're read more than once, so they have to be in a file. Either output may be a pipe, such as /dev/stdout or `>(command)`. If both are, read them at the same time, since the warnings are sent before the frames' pipe closes.
- **Limits** are whole levels at the frames' depth, and both ends are allowed. Black and white are 64 and 940, or 16 and 235 at 8 bits. `--rgb` applies to each of R', G' and B', rounded to a whole level. `--luma 20-984 --rgb 20-984` is EBU R 103's preferred range.
- **The exit code** is 1 if the frames or the shot list don't make sense or `--frames` goes past the last frame, 2 for a wrong command line, and 3 if a file can't be read or written.

The shot list is UTF-8 text, and has to put every frame in one shot, in order. Frames and pixels are counted from 0, from the top left. A product can have several boxes, and a box can be for just some frames, to follow a product that moves.

    # shot FIRST-LAST NAME, product NAME, box LEFT,TOP WIDTHxHEIGHT [FIRST-LAST]
    shot 0-199 Coat on the rail
      product Red wool coat
        box 200,140 600x800 0-119
        box 260,140 600x800 120-199
    shot 200-249 Presenter

## Sending some frames again

`--frames FIRST-LAST` corrects just those frames. They're counted from 0, and both ends are included. Give it the whole recording and its whole shot list, as usual. Here the coat is in three frames, and the last two are sent again:

    for frame in 0 1 2; do printf '\144\175\142\200\346\200'; done > tmp/frames.yuv
    printf 'shot 0-2 Close-up\nproduct Red coat\nbox 0,0 1x1\n' > tmp/shots.txt
    tmp/legalize tmp/frames.yuv --size 2x1 --bits 8 --luma 16-235 --rgb 16-235 --frames 1-2 \
      --shots tmp/shots.txt --out tmp/again.yuv --warnings tmp/warnings.txt
    cat tmp/warnings.txt

They come out just as they did the first time, since a shot's method is still chosen from all its frames. So the summary is the whole shot's, while the warning is about the frames that go out:

    Close-up, frames 0-2: toward gray (5.15 ΔE toward gray, 5.41 ΔE brightness)
    Close-up, frames 1-2: Red coat looks darker on air than it really is (up to 100% of its box, by 5.15 ΔE).

Shots with no frame in the range are passed over, and get no summary.

## 4:2:2

Correct the frames in the form that goes on air, since converting them afterward can put pixels outside the limits again. With `--chroma 422`, columns 0 and 1 are a pair that shares its chroma, then 2 and 3, and so on. This frame has a pair for the coat, whose second pixel is too bright, and a pair for the wall:

    printf '\113\144\175\175\142\200\346\200' > tmp/frames.yuv
    printf 'shot 0-0 Close-up\nproduct Red coat\nbox 0,0 2x1\n' > tmp/shots.txt
    tmp/legalize tmp/frames.yuv --size 4x1 --chroma 422 --bits 8 --luma 16-235 --rgb 16-235 \
      --shots tmp/shots.txt --out tmp/legal.yuv --warnings tmp/warnings.txt
    cat tmp/warnings.txt

The first pixel is within the limits, so the pair keeps its chroma under either method, and the second one's luma falls from 100 to 78:

    Close-up, frame 0: toward gray (2.98 ΔE toward gray, 2.98 ΔE brightness)
    Close-up, frame 0: Red coat looks darker on air than it really is (up to 50% of its box, by 5.95 ΔE).

If neither pixel is within the limits, the pair gets the grayer of the chromas that the shot's method would give each alone. A luma that's then outside moves to the nearest level that's within. A box may split a pair, and only the pixel in the box counts toward its product.

**What meets the limits is each pixel's luma with its own pair's chroma.** Equipment that interpolates chroma between pairs can find pixels outside the limits, so a station that checks that way should leave a margin.

## Speed

A quick test sifts out the pixels that may be outside the limits, and only those are fitted and measured, 32 at a time. One core writes while the others correct the next frame and measure the coming shots. Only the corrected pixels of two frames are kept in memory, and each plane is read again as it's written, and checked against a fingerprint of what was corrected.

bench/studio.stet makes a segment of 1,000 noisy 10-bit 1080p frames, which is 12.4 GB. On four cores of a Xeon with AVX-512, with the input in the system's cache:

| Output | Limits of 64-940 | Limits of 20-984 |
|-|-:|-:|
| Thrown away | 3.1 s | 2.9 s |
| Down a pipe to `cat`, where `cat` itself takes 7 s to send the file | 5.8 s | 6.1 s |
| Saved to a disk, which sets the pace | 12 to 13 s | |
| Memory | 10 MB | 9 MB |

The worst case is random noise, all of it in a box, which took up to 24 MB at 10 bits.

4:2:2 has more pixels to fit, since each brings its partner, but less to read and write. `tmp/studio 422` makes the same segment in 8.3 GB. On four cores of an EPYC with AVX-512, with limits of 64-940:

| Output | 4:4:4 | 4:2:2 |
|-|-:|-:|
| Thrown away | 1.5 s | 1.4 s |
| Down a pipe to `cat` | 3.3 s | 2.2 s |
| Memory | 10 MB | 10 MB |

There, `--frames 500-574` takes 0.3 s in 4:4:4 when it's thrown away, which includes measuring all 200 frames of its shot.

    stet build bench/studio.stet -o tmp/studio
    tmp/studio > tmp/studio.yuv && tmp/studio shots > tmp/studio.txt
    time tmp/legalize tmp/studio.yuv --size 1920x1080 --luma 64-940 --rgb 64-940 \
      --shots tmp/studio.txt --out /dev/stdout --warnings tmp/warnings.txt | cat > /dev/null

## What's proved, and what's tested

The proofs are about calls that return. They don't rule out a panic, which stops the run.

### Proved
src/plain.stet is a slow, exact version of the pixel work. For every 4:4:4 pixel and all limits, **the plain version**:
- gives a pixel that meets the limits after rounding, and leaves one that already met them exactly as it was
- keeps the signal's hue, to within half a level of chroma, and gives up no more chroma than its method has to
- holds the luma when it moves toward gray, if a gray of that luma is within the limits

For every 4:2:2 pair and all limits, it:
- gives two pixels that both meet the limits, and leaves the luma and the chroma of one that already met them exactly as they were, whatever its partner needs
- keeps the pair's hue, to within half a level of chroma
- gives a pair with neither pixel within the limits the grayer of the chromas that they'd get alone
- moves each luma no further than it has to with the pair's chroma
- gives a pair with equal lumas just what its pixels get in 4:4:4

**The code that the command runs corrects each pixel and each pair exactly as the plain version does,** so all of that is true of it too. For any samples that it accepts, at either depth:
- The quick test misses no pixel that's outside the limits, and never takes one without its partner.
- The search by either method ends, and at the plain version's answer. That includes the slack in its floats.
- A patch that's applied to the samples it was made from puts each corrected pixel in its own place, and each pair's chroma in its own, and changes no other.

**Each frame gets its own shot's method and its own patches:**
- An accepted shot list has every frame in exactly one shot.
- A shot gets one method, once its last frame has been added up, and it's the one with the smaller measured change.
- Each band of a frame is given out to be patched by its own shot's method, and its patch covers every piece of it. Every pixel of the frame is in one of those pieces.
- The schedule hands over the frames' patches in order, each with its own frame and band.
- The writer takes each frame of the range once and in order, and no other, and a run that succeeds has taken them all. Without `--frames`, the range is every frame.
- The shots that are worked on run from the one with the range's first frame to the one with its last. Measuring begins at the first one's own first frame, wherever the range does.

A frame counts toward a product's warning just when it's in the range and at least 1% of the product's pixels were measured as visibly changing. No other frame is added to the warning's figures, or is its first or last.

### Checked on every run
- **That the input is still what was corrected.** Each piece of a plane is compared with a fingerprint before it goes out, and the run stops if it differs. It's proved that no piece of a band is corrected without passing that check. The fingerprint has a new random key in each run, so a changed piece has at most 1 chance in 2^64 of passing. That figure follows the published analysis of the NH hash, of which this is a slight variant, and isn't proved here.
- **That a patch is the right one when it comes from another core.** The schedule and the writer each check its frame, band and method.

### Only tested
- **Reading and writing:** where a piece is in a 4:4:4 or a 4:2:2 file, and that the corrected bytes are the ones sent. Whole runs on generated shots of both kinds are compared with the plain version, with four cores taking turns in many orders. Another checks 1080p output against BT.709's formulas, and against the rules for pairs.
- **Measuring:** which pixels are in a product's boxes, how much they change, and adding that up. This is compared with the plain version for generated limits and, in slow/, for every 8-bit color under three sets of limits and every 10-bit chroma at every 11th luma. Both versions share the formula for how different two colors look, which is tested against Oklab's published values.
- **Measuring pairs:** that pixels are measured as they would go out, and that a box that splits a pair counts only its own pixel. This is compared with the plain version for generated pairs and boxes and, in slow/, for every 8-bit color with one partner each. A sample over 1023 is tried in each place in and around such a pair.
- **Warnings and summaries,** which are compared word for word with a model's on those whole runs. Each word for a pixel's change is also checked against its two colors.
- **Ranges:** reading FIRST-LAST, that the frames are the ones that a whole run gives, and which summaries are printed. Generated ranges are compared with the plain version, at both depths and in both forms. A sample over 1023 is tried in and around a range, and three frames are sent from a recording of 300 GB.
- **That valid frames are accepted,** and that the cores never wait for each other for good.
- **Failures.** After a kill, a power loss or a failing disk at any file operation, each output is whole, new frames aren't beside old warnings, and the inputs are as they were. Ctrl-C and the like leave no unfinished file.
- **That nothing else gets into the frames' file or pipe,** however the outputs are named.
- **A changing input,** by ordinary writes and through a memory map, while the frames go down a pipe.
- **Other processors.** The built command gives the same answers on Valgrind's processor, which has AVX2 and no AVX-512. That test is skipped where there's no Valgrind. The versions for processors without AVX2, and for ARM, come from the same proved source, but no test runs them.
