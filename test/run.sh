#!/bin/sh
# Runs the built program on a whole store, a very long shelf, very tall bays and stacks and a very
# wide pack list, and with output that can't be saved.
set -e

awk 'BEGIN {
  print "code,width,height,depth"
  for (code = 0; code < 100; code++) printf "P%02d,50,100,80\n", code
}' > packs

# draw SHELVES PACKS FIRST: each shelf is exactly full, and its codes count up from FIRST.
draw() {
  awk -v shelves="$1" -v packs="$2" -v first="$3" 'BEGIN {
    for (shelf = 0; shelf < shelves; shelf++) {
      for (at = 0; at < packs; at++) printf "P%02d ", (first + at) % 100
      printf "\n= S%d: width %d, headroom 100, depth 400 =\n", shelf, packs * 50
    }
  }'
}

expect_count() {
  count=$(grep -c "$1" out || true)
  [ "$count" = "$2" ] || { echo "expected $2 lines with '$1', but got $count"; exit 1; }
}

# Each shelf loses its first pack and gains a last one, and all the others slide together.
try_reset() {
  draw "$1" "$2" 0 > old
  draw "$1" "$2" 1 > new
  "$PROGRAM" check packs new > out
  expect_count '^Everything fits' 1
  "$PROGRAM" reset packs old new > out
  expect_count Remove "$1"
  expect_count Slide "$1"
  path="from 50-$(($2 * 50)) mm to 0-$(($2 * 50 - 50)) mm (50 mm left)"
  expect_count "Slide  $(($2 - 1)) blocks, P01 to P$((($2 - 1) % 100)), $path$" "$1"
  expect_count Place "$1"
}

try_reset 1 5000
try_reset 15000 25

# The store's list takes megabytes, which is more than a pipe holds.
{ "$PROGRAM" reset packs old new && echo 0 > code || echo $? > code; } | head -n 1 > out
code=$(cat code)
[ "$code" = 141 ] || { echo "expected exit code 141 for a closed pipe, but got $code"; exit 1; }

if [ -w /dev/full ]; then
  code=0
  "$PROGRAM" check packs new > /dev/full 2> out || code=$?
  [ "$code" = 3 ] || { echo "expected exit code 3 for lost output, but got $code"; exit 1; }
fi

awk 'BEGIN {
  printf "code,width,height,depth"
  for (at = 0; at < 100000; at++) printf ",H%d", at
}' > wide
echo "= Top: width 900, headroom 100, depth 400 =" > bare
"$PROGRAM" check wide bare > /dev/null 2> out
expect_count "^wide: minimum stock isn't checked.*columns: H0, H1, .*, H99999$" 1

# draw_bays SHIFT: 50,000 shelves in two bays, of which every other one in a bay is raised by SHIFT.
draw_bays() {
  awk -v shift="$1" 'BEGIN {
    for (at = 0; at < 50000; at++) {
      level = int(at / 2)
      printf "THIN\n= S%d: width %d, headroom 10, depth 400, ", at + shift, 50 + at
      printf "bay %d, height %d =\n", at % 2, 1 + level * 20 + level % 2 * shift
    }
  }'
}

printf 'code,width,height,depth\nTHIN,50,10,80\n' > thin
draw_bays 0 > old
draw_bays 10 > new
"$PROGRAM" reset thin old new > out
for wording in 'no changes' Remove 'Take out' Fit Place; do expect_count "$wording" 25000; done
expect_count STOCKROOM 0

# The tallest stack that a shelf can hold, whose top pack is too wide for just its bottom one.
printf 'code,width,height,depth\nS,2,1,1\nM,3,1,1\nL,4,1,1\n' > flat
awk 'BEGIN {
  print "L"
  for (at = 2; at < 1000000; at++) print "M"
  print "S\n= Top: width 4, headroom 1000000, depth 1 ="
}' > tower
code=0
"$PROGRAM" check flat tower 2> out || code=$?
[ "$code" = 1 ] || { echo "expected exit code 1 for a stack that topples, but got $code"; exit 1; }
expect_count 'L is 4 mm wide and S below it is only 2, so the stack would topple$' 1
