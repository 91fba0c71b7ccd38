#!/bin/sh
# Tests the output and exit codes of the built program, $PROGRAM. It runs in an empty folder.
set -eu

# Runs a command, saves what it prints in the files out and err, and checks its exit code.
expect_exit() {
  expected_code=$1
  shift
  code=0
  "$@" > out 2> err || code=$?
  if [ "$code" != "$expected_code" ]; then
    echo "$*: expected exit code $expected_code, but got $code: $(cat err)"
    exit 1
  fi
}

expect_text() {
  grep -qF -- "$2" "$1" || { echo "expected '$2' in $1, but got: $(cat "$1")"; exit 1; }
}

# One 8-bit frame of two pixels: a red coat that's too vivid, and a gray wall.
printf '\144\175\142\200\346\200' > frames.yuv
printf 'shot 0-0 Close-up\nproduct Red coat\nbox 0,0 1x1\n' > shots.txt
printf '\144\175\146\200\330\200' > expected.yuv

legalize() { "$PROGRAM" --size 2x1 --bits 8 --luma 16-235 --rgb 16-235 --shots shots.txt "$@"; }

expect_exit 0 legalize frames.yuv -o legal.yuv --warnings warnings.txt
cmp expected.yuv legal.yuv
expect_text err 'Close-up, frame 0: toward gray'
expect_text warnings.txt 'Red coat looks darker on air'

# Either output can go down a pipe.
legalize frames.yuv --out /dev/stdout --warnings warnings.txt 2> err | cmp expected.yuv -
legalize frames.yuv --out /dev/null --warnings /dev/stdout 2> err | cmp warnings.txt -

# The frames are read more than once, so they can't come from one. It mustn't look like an empty file.
cat frames.yuv | expect_exit 3 legalize /dev/stdin -o piped.yuv --warnings warnings.txt
test ! -e piped.yuv

ln -s frames.yuv link.yuv
expect_exit 2 legalize frames.yuv -o link.yuv --warnings warnings.txt
expect_text err 'an output would overwrite an input'

# The summaries would land among the pixels. `nohup` joins the two streams like this by itself.
summaries_in_frames() { legalize frames.yuv --out /dev/stdout --warnings warnings.txt 2>&1; }
expect_exit 2 summaries_in_frames
expect_text out '--out and standard error are the same file'

# The frames would replace the warnings, through a link to a file that isn't there yet.
ln -s today.txt latest
expect_exit 2 legalize frames.yuv --out latest --warnings today.txt
test ! -e today.txt

# This is how a shell names the pipe for `>(command)`.
legalize frames.yuv --out /dev/fd/3 --warnings warnings.txt 3>&1 2> err | cmp expected.yuv -

expect_exit 0 "$PROGRAM" --help
expect_text out usage
expect_text out '--frames FIRST-LAST'
