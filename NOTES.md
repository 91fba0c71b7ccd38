# Notes

## Open questions
- **Which limits?** SPEC.md doesn't say. They are a range for luma and a range for each of R', G' and B', as in EBU R 103, for BT.709 video. There is no limit on an analog composite signal.
- **Are 4:2:2 frames needed?** Only 4:4:4 is taken. In 4:2:2 two pixels share their chroma, so one that is outside the limits can't move toward gray while its neighbor is left exactly as it was. Subsampling the corrected frames later can put pixels at sharp edges outside the limits again.
- **What is a change of brightness?** It dims the whole color toward black, as less light would, or lifts it toward white if part of it is below the limits. Moving the luma alone was tried, and made a fabric's highlights darker than its folds.
- **What if a pixel's luma is outside the limits in a shot that moves toward gray?** No gray of that luma fits, and the limits come first, so its luma moves to the nearest level that a gray may have. The shot still has one method, which is the same rule for all its pixels. If that level is also the limit of R', G' and B', no color is left: at 8 bits and 16-235, a yellow with a luma of 240 comes out white, and a deep red with a luma of 16 black. Brightness would keep their color, but a shot with no products always goes toward gray.
- **Is it the signal's hue that has to be kept, or the one on a monitor?** It's the signal's, the angle of Cb and Cr. A monitor shows nothing of R', G' or B' below black, so raising that part turns the hue that's seen: where it was up to 20% below, by as much as 10° of Oklab for a red and 15° for a rust. A product's warning calls that a different shade where it's a main part of the change. Keeping the seen hue would be a third method.
- **Should a change through a memory map to a frame that's been measured stop the run?** It only does if the frame has been corrected too. Otherwise the pixels meet the limits, but a coat that's drawn in meanwhile gets no warning, and the run exits with 0. Stopping would mean fingerprinting the boxes twice more.
- **Is a fingerprint enough for rule 1?** A changed piece of the input has at most 1 chance in 2^64 of going unnoticed, however it was chosen. No chance at all would mean keeping whole frames in memory, at 12 MB each for 1080p, in place of patches.

## Rules that must always hold
1. Every pixel that goes out meets the station's limits, after rounding to whole levels, whatever happens to the input during the run.
2. A pixel that was already within the limits goes out exactly as it came in.
3. A red coat stays red: a pixel keeps its hue, and moves no further than it has to.
4. One method is used throughout a shot, and it's the one that alters the merchandise least.
5. The result is identical to the plain version's, on any processor and any number of cores.
6. Presenters are warned of each product that visibly changes.
7. A run that fails leaves no half-corrected file, and never damages its input.

## Other rules
- A change is measured as distance in Oklab, in ΔE of 100 from black to white, on a monitor with a gamma of 2.4 that shows nothing below black but goes on above white.
- A shot's change is the sum over all its products' pixels in all its frames, so a larger product counts for more. A pixel in two boxes of one product counts once, and one in two products' boxes counts for each.
- If the methods tie, as in a shot with no products, the shot moves toward gray.
- Brightness dims toward the darkest gray that the limits allow, and lifts toward the lightest.
- A pixel changes visibly at 2 ΔE. A product gets a warning if 1% of its pixels do so in any one frame. The warning is about those frames alone. It gives the first and the last, the largest share in one frame, rounded down, and the mean change of the pixels that change visibly.
- A warning says darker, lighter, less vivid or a different shade if at least a third of those pixels are, and otherwise just different. A change of color is to a different shade unless it's mainly a loss of vividness.
- With nothing to warn of, the warning list is an empty file.
- The warning list is saved just before the corrected frames get their name. So a failure at the very end can leave new warnings beside old frames, but never new frames beside old warnings. What has gone down a pipe can't be taken back.
- Ctrl-C, SIGTERM or SIGHUP removes the unfinished frames. After SIGKILL or a power loss they stay in a hidden file beside the output, until the next run that saves to that name. So they do if the run is waiting for a reader of the warnings' pipe, when the signal takes 5 seconds to end it.
- These are refused: limits that no pixel can meet, a 10-bit sample over 1023, a file that ends partway through a frame or changes during the run, an output that's also an input or the other output, frames that would go where standard error does, a product with no box or named twice in a shot, and a box outside its frame or its shot. Anything may share /dev/null.
- A change to the frames during a run stops it if it shows in the file's size or modification time, or if it's to pixels that have been corrected and haven't gone out yet. Any other change, as through a memory map to a frame that's still to come, is corrected like the rest. That shot's method and warnings may then be for the pixels as they were.
- A sample over 1023 stops the run before its frame, or before its whole shot if it's in a box. The run stops at the same place on any number of cores.
- A frame's width and height can each be up to 2^24.
