# legalize

Brings raw studio frames inside a broadcaster's signal limits, and changes the merchandise's color as little as it can. A red coat that's too vivid comes out a little paler or darker, and never orange.

A pixel outside the limits either moves **toward gray** at the same luma, or changes **brightness**: the whole color is dimmed toward black or lifted toward white. For each shot, `legalize` tries both on the pixels in the products' boxes, and corrects the whole shot by the one that makes the smaller visible change. It then writes a warning for each product that viewers will see differently.

## Running it

Build it with `stet build -o tmp/legalize`. This makes one frame of two pixels, a coat and a wall, and corrects it:

    printf '\144\175\142\200\346\200' > tmp/frames.yuv
    printf 'shot 0-0 Close-up\nproduct Red coat\nbox 0,0 1x1\n' > tmp/shots.txt
    tmp/legalize tmp/frames.yuv --size 2x1 --bits 8 --luma 16-235 --rgb 16-235 \
      --shots tmp/shots.txt --out tmp/legal.yuv --warnings tmp/warnings.txt
    cat tmp/warnings.txt

Each shot's method goes to standard error, with the mean change that each method would make to its products. The second line here is the warning:

    Close-up, frame 0: toward gray (5.15 ΔE toward gray, 5.41 ΔE brightness)
    Close-up, frame 0: Red coat looks darker on air than it really is (up to 100% of its box, by 5.15 ΔE).

- **Frames** are BT.709 Y'CbCr, as three full planes each with no header: `yuv444p10le`, or `yuv444p` with `--bits 8`. They're read more than once, so they have to be in a file. Either output may be a pipe, such as /dev/stdout.
- **Limits** are whole levels at the frames' depth, and both ends are allowed. Black and white are 64 and 940, or 16 and 235 at 8 bits. `--rgb` applies to each of R', G' and B', rounded to a whole level. `--luma 20-984 --rgb 20-984` is EBU R 103's preferred range.
- **The exit code** is 1 if the frames or the shot list don't make sense, 2 for a wrong command line, and 3 if a file can't be read or written.

The shot list has to put every frame in one shot, in order. Frames and pixels are counted from 0, from the top left. A product can have several boxes, and a box can be for just some frames, to follow a product that moves.

    # shot FIRST-LAST NAME, product NAME, box LEFT,TOP WIDTHxHEIGHT [FIRST-LAST]
    shot 0-199 Coat on the rail
      product Red wool coat
        box 200,140 600x800 0-119
        box 260,140 600x800 120-199
    shot 200-249 Presenter

## Speed

A quick test sifts out the pixels that may be outside the limits, and only those are fitted and measured, 32 at a time. One core writes while the others correct the next frame and measure the coming shots. Only the corrected pixels of two frames are kept in memory, and each plane is read again as it's written.

bench/studio.stet makes a segment of 1,000 noisy 10-bit 1080p frames, which is 12.4 GB. On four cores of an EPYC, with the input in the system's cache:

| Output | Limits of 64-940 | Limits of 20-984 |
|-|-:|-:|
| Thrown away | 1.2 s | 1.0 s |
| Down a pipe to `cat`, where just copying the file takes 2.2 to 3.2 s | 2.8 s | 3.1 s |
| Saved to a disk, where just copying the file takes 11 to 27 s | 11 to 15 s | 15 to 27 s |
| Memory | 10 MB | 9 MB |

The worst case is random noise, all of it in a box. That goes down a pipe at 100 frames a second, in up to 24 MB.

    stet build bench/studio.stet -o tmp/studio
    tmp/studio > tmp/studio.yuv && tmp/studio shots > tmp/studio.txt
    time tmp/legalize tmp/studio.yuv --size 1920x1080 --luma 64-940 --rgb 64-940 \
      --shots tmp/studio.txt --out /dev/stdout --warnings tmp/warnings.txt | cat > /dev/null

## What's proved, and what's tested

src/plain.stet is a slow, exact version of the pixel work. For every pixel and all limits, **the plain version is proved** to:
- give a pixel that meets the limits after rounding, and leave one that already met them exactly as it was
- keep the hue, to within half a level of chroma, and give up no more chroma than its method has to
- hold the luma when it moves toward gray, if a gray of that luma is within the limits

It's also proved that an accepted shot list has every frame in exactly one shot, and that the method chosen is the one with the smaller measured change. Measuring that change, and giving each frame its shot's method, are only tested.

**That the command gives the plain version's result is only tested.** The tests compare:
- the vector code's R', G' and B' with the exact ones, for every chroma
- the quick test with the exact one, for every chroma at one level outside the limits
- corrected pixels and measured changes, for generated limits and, in slow/, for every 8-bit color under three sets of limits and every 10-bit chroma at every 11th luma
- whole runs on generated shots, which covers one method for each shot and which products get a warning, and with four cores taking turns in many orders

Both versions share the formula for how different two colors look, which is tested against Oklab's published values. Tests also check 1080p output against BT.709's formulas, and that a crash or a failing disk leaves each output file whole, either old or new. Another changes the input during a run, and checks that no pixel outside the limits goes down the pipe.
