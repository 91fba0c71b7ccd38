# Reviews

## 2027-01-09, of bb8c4d0

One small bug, in a run that fails. No wrong pixel, method or warning was found in a run that succeeded on a steady input.

### What was tried
- 13,600 random runs of the built command against a separate model in Python, with no difference in frames, summaries or the warnings' figures. They covered both depths and forms, odd limits, sizes at the edges of pieces and bands, overlapping and moving boxes, ranges, and 1 to 8 cores.
- Odd values for `--frames`, odd and cut-off shot lists, and outputs that are links, full, closed, appended to, sockets or an input.
- Readers that stall for five minutes, a run suspended for as long, two runs at once, and correcting the output again.
- An input that's replaced, cut, extended or removed during a range, and a sample over 1023 in and around one.
- 8K frames, a 1x16777216 frame, a range in 12 hours of 1080p, and a list of 900,000 boxes.

### Bugs
**1. When a bad sample stops a run, a named pipe or `>(command)` loses the end of the good frame before it.** This makes three gray 720p frames, and the last has a sample over 1023:

    python3 -c "import sys; f = b'\0\2' * 1843200; sys.stdout.buffer.write(f + f + b'\xff\xff' + f[2:])" > in.yuv
    printf 'shot 0-1 A\nshot 2-2 B\n' > shots.txt
    legalize in.yuv --size 1280x720 --chroma 422 --luma 64-940 --rgb 64-940 \
      --shots shots.txt --warnings w.txt --out >(wc -c)

- **The right answer** is 7372800 bytes, which is frames 0 and 1 whole, and exit code 1. NOTES.md says that such a sample "stops the run before its frame", and `--out /dev/stdout | wc -c` does give that.
- **The program** sends 7368704 bytes, so frame 1 lacks its last 4,096. It prints shot A's summary as if that had gone out, blames frame 2 alone, and exits with 1. A named pipe gets the same. An operator who sends again from frame 2 leaves a torn frame, and raw frames that follow it in the same stream are out of step.

### For the owner to decide
The program does each of these, and no rule forbids it. Most are in NOTES.md. Pixels are Y', Cb, Cr.
1. **A range in a long shot waits for the whole shot to be measured.** Sending 75 frames of a five-minute 1080p shot with one 600x800 box took 23 s. From an hour's shot, it was still running when it was stopped at 100 s. Both inputs were sparse files, so a real disk would be slower.
2. **A second `--frames` replaces the first, with no message.** `--frames 0-0 --frames 2-2` sends frame 2 alone and exits with 0, though an operator who lost two stretches may mean both.
3. **Frames that go down a pipe before a failure get no warnings,** since those are only written at the end. Any earlier list stays in place. With `--out /dev/stdout > file`, a failure or Ctrl-C also leaves the unfinished file.
4. **Two runs at once with the same outputs can leave one's frames beside the other's warnings,** and both exit with 0. It happened in 13 of 200 tries with two ranges.
5. **Moving toward gray can take all of a pixel's color.** In a shot with no products, at 16-235, the yellow 240, 68, 133 comes out white. In 4:2:2 at 64-940, a pink with a luma of 600 and a chroma of 452, 772 comes out gray if its partner's luma is 64. With a box around either, the shot got brightness and the color stayed.
6. **The hue that's seen can turn toward orange.** At 64-940, the rust 206, 343, 671 turns by 15° of Oklab, and its warning says only "darker and less vivid". Its B' is far below black. Reds with no part below level 4 turned by at most 7°.
7. **A strong change to under 1% of a box gets no warning,** such as 15 ΔE on 4,799 of 480,000 pixels, which could be a logo.
8. **A change through a memory map, after a frame was measured, gets no warning.** A box that went from gray to a red outside the limits was corrected, but the run exited with 0 and an empty list.
9. **SIGKILL leaves a hidden file** with all the frames so far, until the next run that saves to that name.

## 2027-01-09, of 9269dc5

A second review of the same code, which looked where the first didn't. One small bug, in a run that's stopped by a signal. The first review's bug hasn't been fixed, and its questions still stand.

### What was tried
- File names that are 255 bytes long, aren't UTF-8, or go through `/./` or a linked folder and `..`. Inputs and outputs as descriptors, and warnings sent to a terminal or a log.
- Closed standard streams, pipes that don't block, named pipes whose reader comes 35 s late, and a shot list that pauses for 65 s.
- Low limits on open files, file size and stack, and more cores than the machine has. Each run gave the usual bytes, or failed and left no file.
- Signals during the last save, two in a row, with tiny frames, and while standard error isn't being read.
- Names that look like keywords, comments or a warning's words, or have control characters. A list or a box given twice, and boxes placed at up to 2^64 - 1.
- In 50 frames of 1080p, a product made of 32,400 tiles or 1,920 columns, and 500 products at once. Each took under 2 s.
- Ramps from black to over white in 72 hues, and one level of noise on 150,000 colors, under three sets of limits. Brightness was only reached at 64-940. In 4:4:4, no highlight came out more than 2.2 ΔE darker than its fold, and no noise grew by more than 2.5 ΔE.

### Bugs
**1. Ctrl-C, SIGTERM or SIGHUP leaves the unfinished frames on the disk if standard error isn't being read.** Here `sleep` stands for a pager or a stalled log:

    truncate -s 172800000 in.yuv
    for n in $(seq 0 1999); do echo "shot $n-$n Close-up"; done > shots.txt
    timeout 2 legalize in.yuv --size 160x90 --luma 64-940 --rgb 64-940 \
      --shots shots.txt --out legal.yuv --warnings w.txt 2>&1 | sleep 10
    ls -lA

- **The right answer** is a folder with just the two inputs. README.md says that "Ctrl-C and the like leave no unfinished file". The one exception for those signals in NOTES.md is a wait for a reader of the warnings' pipe, and both outputs here are files.
- **The program** ends about 5 s after the signal, and leaves 119,520,000 bytes in a hidden file, `.legal.yuv.….saving~`. That stays until the next run that saves to that name. A pipe takes many summaries to fill, but on a terminal that's paused by Ctrl-S, SIGTERM left the file with a list of just two shots.

### For the owner to decide
The numbers go on from the first review's. Pixels are Y', Cb, Cr, at 10 bits and with limits of 64-940.

10. **In 4:2:2, one level of noise can turn a pair from vivid yellow to white,** in a shot that moves toward gray. With a chroma of 109, 549, lumas of 883 and 943 keep all their color, while 884 and 943 get a chroma of 510, 512. The two results are 21 ΔE apart, so a bright yellow could sparkle from frame to frame. Lumas that are only 10 apart can still jump by 5 ΔE. It follows from the rule for pairs. With a box around just that pair, the shot got brightness and the color stayed.
11. **Sending a range again replaces the whole recording's warnings,** if `--warnings` has the same name as before. A range with nothing to warn of left an empty list in place of the coat's warning.
12. **Limits that are meant for 8 bits are accepted for 10-bit frames.** With `--luma 16-235 --rgb 16-235`, white, a skin tone and red all came out as the same dark gray, 235, 512, 512. With no products, the run exits with 0 and gives no warning.
13. **A change that nobody can see can outweigh one that they can.** With 20 pixels of a coat at 566, 314, 771 and one of a scarf at 902, 109, 549, the shot moves toward gray, and the scarf gets a warning at 3.66 ΔE. Brightness would have kept both under 2 ΔE.
14. **A run that fails never opens a named pipe for the warnings,** so its reader is left waiting. README.md says to start that reader at the same time if both outputs are pipes.
15. **A run deletes its own input if that's the hidden file of an earlier run with the same `--out`.** Using `--frames 0-0` to rescue a frame from one exited with 0, and the other 999 were gone. NOTES.md says that the next run removes that file, and also that a run never damages its input.
16. **SIGQUIT leaves the hidden file too,** as SIGKILL does.
17. **Three slips in a shot list pass without a message.** A `#` after a name is part of it, so `product Coat # do not say the price` reaches the presenters whole. If a `product` line is commented out, its boxes go to the product above, which gets its warning. A product and a box that are on the shot's own line become its name, so there's no warning.
18. **`--warnings log 2>> log` replaces the log,** so its earlier lines and the summaries are lost, and the run exits with 0. `--warnings /dev/stderr 2>> log` keeps them all.
19. **A shot with thousands of products is slow,** as if a tracker gave each box a new name. Measuring 7,500 frames of 1080p, each with its own 70x50 product, took 27 s.
