# Reviews

## 2027-01-09, of bb8c4d0

One small bug, in a run that fails. No wrong pixel, method or warning was found in a run that succeeded on a steady input.

### What was tried
- 13,600 random runs of the built command against a separate model in Python, with no difference in frames, summaries or the warnings' figures. They covered both depths and forms, odd limits, sizes at the edges of pieces and bands, overlapping and moving boxes, ranges, and 1 to 8 cores.
- Odd values for `--frames`, odd and cut-off shot lists, and outputs that are links, full, closed, appended to, sockets or an input.
- Readers that stall for five minutes, a run suspended for as long, two runs at once, and correcting the output again.
- An input that's replaced, cut, extended or removed during a range, and a sample over 1023 in and around one.
- 8K frames, a 1x16777216 frame, a range in 12 hours of 1080p, and a list of 900,000 boxes.

### Bugs
**1. When a bad sample stops a run, a named pipe or `>(command)` loses the end of the good frame before it.** This makes three gray 720p frames, and the last has a sample over 1023:

    python3 -c "import sys; f = b'\0\2' * 1843200; sys.stdout.buffer.write(f + f + b'\xff\xff' + f[2:])" > in.yuv
    printf 'shot 0-1 A\nshot 2-2 B\n' > shots.txt
    legalize in.yuv --size 1280x720 --chroma 422 --luma 64-940 --rgb 64-940 \
      --shots shots.txt --warnings w.txt --out >(wc -c)

- **The right answer** is 7372800 bytes, which is frames 0 and 1 whole, and exit code 1. NOTES.md says that such a sample "stops the run before its frame", and `--out /dev/stdout | wc -c` does give that.
- **The program** sends 7368704 bytes, so frame 1 lacks its last 4,096. It prints shot A's summary as if that had gone out, blames frame 2 alone, and exits with 1. A named pipe gets the same. An operator who sends again from frame 2 leaves a torn frame, and raw frames that follow it in the same stream are out of step.

### For the owner to decide
The program does each of these, and no rule forbids it. Most are in NOTES.md. Pixels are Y', Cb, Cr.
1. **A range in a long shot waits for the whole shot to be measured.** Sending 75 frames of a five-minute 1080p shot with one 600x800 box took 23 s. From an hour's shot, it was still running when it was stopped at 100 s. Both inputs were sparse files, so a real disk would be slower.
2. **A second `--frames` replaces the first, with no message.** `--frames 0-0 --frames 2-2` sends frame 2 alone and exits with 0, though an operator who lost two stretches may mean both.
3. **Frames that go down a pipe before a failure get no warnings,** since those are only written at the end. Any earlier list stays in place. With `--out /dev/stdout > file`, a failure or Ctrl-C also leaves the unfinished file.
4. **Two runs at once with the same outputs can leave one's frames beside the other's warnings,** and both exit with 0. It happened in 13 of 200 tries with two ranges.
5. **Moving toward gray can take all of a pixel's color.** In a shot with no products, at 16-235, the yellow 240, 68, 133 comes out white. In 4:2:2 at 64-940, a pink with a luma of 600 and a chroma of 452, 772 comes out gray if its partner's luma is 64. With a box around either, the shot got brightness and the color stayed.
6. **The hue that's seen can turn toward orange.** At 64-940, the rust 206, 343, 671 turns by 15° of Oklab, and its warning says only "darker and less vivid". Its B' is far below black. Reds with no part below level 4 turned by at most 7°.
7. **A strong change to under 1% of a box gets no warning,** such as 15 ΔE on 4,799 of 480,000 pixels, which could be a logo.
8. **A change through a memory map, after a frame was measured, gets no warning.** A box that went from gray to a red outside the limits was corrected, but the run exited with 0 and an empty list.
9. **SIGKILL leaves a hidden file** with all the frames so far, until the next run that saves to that name.
