# Notes

## Open questions
- **Which limits?** SPEC.md doesn't say. They are a range for luma and a range for each of R', G' and B', as in EBU R 103, for BT.709 video. There is no limit on an analog composite signal.
- **Are 4:2:2 frames needed?** Only 4:4:4 is taken. In 4:2:2 two pixels share their chroma, so one that is outside the limits can't move toward gray while its neighbor is left exactly as it was. Subsampling the corrected frames later can put pixels at sharp edges outside the limits again.
- **What is a change of brightness?** It dims the whole color toward black, as less light would, or lifts it toward white if part of it is below the limits. Moving the luma alone was tried, and made a fabric's highlights darker than its folds.
- **What if a pixel's luma is outside the limits in a shot that moves toward gray?** No gray of that luma fits, and the limits come first, so its luma moves to the nearest level that a gray may have. The shot still has one method, which is the same rule for all its pixels.

## Rules that must always hold
1. Every pixel that goes out meets the station's limits, after rounding to whole levels.
2. A pixel that was already within the limits goes out exactly as it came in.
3. A red coat stays red: a pixel keeps its hue, and moves no further than it has to.
4. One method is used throughout a shot, and it's the one that alters the merchandise least.
5. The result is identical to the plain version's, on any processor and any number of cores.
6. Presenters are warned of each product that visibly changes.
7. A run that fails leaves no half-corrected file, and never damages its input.
