# Notes

## Open questions
None.

## Rules that must always hold
1. Every pixel that goes out meets the station's limits, after rounding to whole levels, whatever happens to the input during the run. In 4:2:2 that's both pixels of every pair, each with its own luma and the pair's chroma.
2. A pixel that was already within the limits goes out exactly as it came in. In 4:2:2 it keeps its luma and its chroma, whatever its partner needs.
3. A red coat stays red: a pixel or a pair keeps its hue, and moves no further than it has to. A pair gives up only the chroma that one of its pixels would alone.
4. One method is used throughout a shot, and it's the one that alters the merchandise least over the whole shot, however few of its frames go out.
5. The result is identical to the plain version's, on any processor and any number of cores.
6. Presenters are warned of each product that visibly changes in the frames that go out, and about no other frame.
7. A run that fails leaves no half-corrected file. No run removes or changes its input.
8. Exactly the frames that are asked for go out, each once and in order, and each just as it would without `--frames`.
9. When a bad sample stops a run, a pipe has had only whole frames, and the same ones whatever kind of pipe it is.

## Other rules
- The limits are a range for luma and a range for each of R', G' and B', as in EBU R 103. There is no limit on an analog composite signal.
- The hue that's kept is the signal's, the angle of Cb and Cr. A monitor shows nothing of R', G' or B' below black, so raising that part can turn the hue that's seen, by as much as 10° of Oklab for a red and 15° for a rust.
- If a pixel's luma is outside the limits in a shot that moves toward gray, it moves to the nearest level that a gray may have. If that level is also the limit of R', G' and B', no color is left: at 8 bits and 16-235, a yellow with a luma of 240 comes out white, and a deep red with a luma of 16 black.
- In 4:2:2, a pair keeps its chroma if either pixel is within the limits, under either method. If neither is, it gets whichever is nearer gray of the chromas that the shot's method would give each alone. Then each pixel's luma moves to the nearest level that's within the limits, if it isn't at one.
- In 4:2:2, both methods are measured on pixels as they would go out in their pairs. A box may split a pair, and then only the pixel in the box counts toward the product.
- A change is measured as distance in Oklab, in ΔE of 100 from black to white, on a monitor with a gamma of 2.4 that shows nothing below black but goes on above white.
- A shot's change is the sum over all its products' pixels in all its frames, so a larger product counts for more. A pixel in two boxes of one product counts once, and one in two products' boxes counts for each.
- A range that cuts a shot waits for it to be measured to both its ends.
- If the methods tie, as in a shot with no products, the shot moves toward gray.
- Brightness dims the whole color toward the darkest gray that the limits allow, as less light would, or lifts it toward the lightest. It doesn't move the luma alone, which would make a fabric's highlights darker than its folds.
- A pixel changes visibly at 2 ΔE. A product gets a warning if 1% of its pixels do so in any one frame that goes out. The warning is about those frames alone. It gives the first and the last, the largest share in one frame, rounded down, and the mean change of the pixels that change visibly.
- A warning says darker, lighter, less vivid or a different shade if at least a third of those pixels are, and otherwise just different. A change of color is to a different shade unless it's mainly a loss of vividness.
- With nothing to warn of, the warning list is an empty file.
- The warning list is saved just before the corrected frames get their name. So a failure at the very end can leave new warnings beside old frames, but never new frames beside old warnings. What has gone down a pipe can't be taken back.
- Ctrl-C, SIGTERM or SIGHUP removes the unfinished frames, even if the run is waiting for a reader of its summaries or its warnings. What hasn't been read may then be lost. After SIGKILL or a power loss they stay in a hidden file beside the output, until the next run that saves to that name.
- An input that's the hidden file of one of the run's outputs is refused under any name, except a hard link with an ordinary name, which outlives it. Runs that save to one name at once number their hidden files from -2. Such a file is refused only while all those before it are there, since a save doesn't get to it otherwise.
- These are refused: limits that no pixel can meet, an upper limit of 255 or less at 10 bits, a `--chroma` other than 444 or 422, an odd width in 4:2:2, a `--frames` that isn't FIRST-LAST in order, goes past the last frame or is given twice, a 10-bit sample over 1023 in a frame that goes out or in a box of its shot, a file that ends partway through a frame or changes during the run, an output that's also an input or the other output, an input that saving an output would remove, frames that would go where standard error does, a product with no box or named twice in a shot, and a box outside its frame or its shot. Anything may share /dev/null.
- A change to the frames during a run stops it if it shows in the file's size or modification time, or if it's to pixels that have been corrected and haven't gone out yet. Any other change, as through a memory map to a frame that's still to come, is corrected like the rest. That shot's method and warnings may then be for the pixels as they were.
- A fingerprint is enough for rule 1, though a changed piece of the input has up to 1 chance in 2^64 of passing it.
- A sample over 1023 stops the run before its frame, or before its whole shot if it's in a box. In 4:2:2, all four of a pair's samples are in a box if either pixel is. In a frame that doesn't go out, it only counts if it's in a box, and its shot has a frame that does. The run stops at the same place on any number of cores.
- A frame's width and height can each be up to 2^24.
