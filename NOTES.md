# Notes

## Rules that must always hold
1. Every pixel that goes out meets the station's limits, after rounding to whole levels, whatever happens to the input during the run. A fingerprint of the input is enough for that.
2. A pixel that was already within the limits goes out exactly as it came in, whatever its partner in a 4:2:2 pair needs.
3. A red coat stays red: a pixel or a pair keeps its hue, and moves no further than it has to. A pair gives up only the chroma that one of its pixels would alone.
4. One method is used throughout a shot, and it's the one that alters the merchandise least over the whole shot.
5. Exactly the frames that are asked for go out, each once and in order, and each just as it would without `--frames`.
6. The result is identical to the plain version's, on any processor and any number of cores.
7. Presenters are warned of each product that visibly changes in the frames that go out, and about no other frame.
8. A run that fails leaves no half-corrected file. No run removes or changes its input.
9. When a bad sample stops a run, a pipe has had only whole frames, and the same ones whatever kind of pipe it is.

## Other rules

### Correcting
- There is no limit on an analog composite signal.
- If a pixel's luma is outside the limits in a shot that moves toward gray, it moves to the nearest level that a gray may have. If that level is also the limit of R', G' and B', no color is left: at 8 bits and 16-235, a yellow with a luma of 240 comes out white, and a deep red with a luma of 16 black.
- Brightness dims the whole color toward the darkest gray that the limits allow, as less light would, or lifts it toward the lightest. It doesn't move the luma alone, which would make a fabric's highlights darker than its folds.

### Measuring and warning
- ΔE is measured on a monitor with a gamma of 2.4, which shows nothing below black but goes on above white.
- A shot's change is the sum over all its products' pixels in all its frames, so a larger product counts for more. A pixel in two boxes of one product counts once, and one in two products' boxes counts for each. If the methods tie, as in a shot with no products, the shot moves toward gray.
- A warning is about just the frames that meet the 1% rule. It gives the first and the last, the largest share in one frame, rounded down, and the mean change of the pixels that change visibly.
- A warning says darker, lighter, less vivid or a different shade if at least a third of those pixels are, and otherwise just different. A change of color is to a different shade unless it's mainly a loss of vividness.
- With nothing to warn of, the warning list is an empty file.

### Refusing and stopping
- A frame's width and height can each be up to 2^24. A file that ends partway through a frame is refused, and so is a `--frames` whose first frame is after its last.
- A shot list is refused if a product has no box or is named twice in a shot, or if a box goes outside its frame or its shot.
- An output that's also an input or the other output is refused, and so are frames that would go where standard error does. Anything may share /dev/null.
- An output's hidden file is refused as an input under any name, except a hard link with an ordinary name, which outlives it. Runs that save to one name at once number their hidden files from -2. Such a file is refused only while all those before it are there, since a save doesn't get to it otherwise.
- A 10-bit sample over 1023 stops the run if its frame goes out, or if it's in a box of a shot that has a frame that does. The run stops at the same place on any number of cores. In 4:2:2, all four of a pair's samples are in a box if either pixel is.
- A change to the frames stops the run if it shows in the file's size or modification time. One that doesn't, as through a memory map, is corrected like the rest if its frame hasn't been corrected yet.
