#!/bin/sh
# Checks a chain of 100,000 conversions, to a display encoding and back by turns. Each of the 50,000
# on the way there is a clip that has to be named, and none on the way back is.
set -eu

{ cat "$(dirname "$0")/../examples/common.table"; echo 'display srgb rec709'; } > table

awk 'BEGIN {
  print "n1 = Read encoding=linear alpha=opaque"
  for (i = 2; i <= 100000; i += 2) {
    print "n" i " = Colorspace in=n" i - 1 " from=linear to=srgb"
    print "n" i + 1 " = Colorspace in=n" i " from=srgb to=linear"
  }
  print "out = Write in=n100001 encoding=linear"
}' > shot

awk 'BEGIN {
  print "shot:100002: highlights lost at out (Write)"
  printf "  in.rgb was clipped at "
  for (i = 2; i <= 100000; i += 2) printf "n%d (line %d), ", i, i
  print "but should be intact"
  print "  reaches out (line 100002)"
  print ""
  print "Checked 1 delivered output: 1 problem."
}' > expected

code=0
"$PROGRAM" shot table > out || code=$?
cmp expected out
[ "$code" = 1 ]
