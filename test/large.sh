#!/bin/sh
# Checks a chain of 100,000 merges, far more than a real shot has. Each reads the two nodes before
# it, so there are too many paths to follow one by one, and the lines are in reverse order.
set -eu

awk 'BEGIN {
  print "out = Write in=n100000 encoding=linear"
  for (i = 100000; i >= 2; i--) print "n" i " = Over B=n" i - 1 " A=n" i - 2
  print "n1 = Colorspace in=n0 from=srgb to=linear"
  print "n0 = Read encoding=linear alpha=opaque highlights=clipped"
}' > shot

cat > expected <<'END'
shot:1: highlights lost at out (Write)
  in.rgb was clipped at n0 (line 100002), but should be intact
  reaches out (line 1)

shot:100001: color converted twice at n1 (Colorspace)
  in.rgb is linear since n0 (line 100002), but should be srgb
  reaches out (line 1)

Checked 1 delivered output: 2 problems.
END

code=0
"$PROGRAM" shot "$(dirname "$0")/../examples/common.table" > out || code=$?
diff expected out
[ "$code" = 1 ]
