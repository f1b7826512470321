#!/bin/sh
# Checks 90,000 nodes with 50,000 accept lines, which all name one source. Trying each line on each
# problem would take billions of steps, so that shows as a run many times longer than one without.
set -eu

awk 'BEGIN {
  print "n0 = Read encoding=logc alpha=opaque highlights=clipped"
  print "lin = Colorspace in=n0 from=logc to=linear"
  print "m0 = Read encoding=linear alpha=opaque"
  for (i = 1; i <= 30000; i++) {
    print "n" i " = Grade in=n" i - 1
    print "g" i " = Glow in=lin"
    print "m" i " = Over B=m" i - 1 " A=g" i
  }
  print "look = Write in=n30000 encoding=logc highlights=any"
  print "final = Write in=m30000 encoding=linear"
}' > plain

awk '{ print } END {
  for (i = 1; i <= 30000; i++) print "accept encoding=logc since=n0 at=n" i " because look " i
  for (i = 1; i < 20000; i++) print "accept highlights=clipped since=n0 for=look because try " i
  print "accept highlights=clipped since=n0 for=final because it arrives so"
}' plain > signed

# Checks a graph and its exit code, and prints the milliseconds that it took.
time_check() {
  start=$(date +%s%N)
  code=0
  "$PROGRAM" "$1" "$(dirname "$0")/../examples/common.table" > "$1.out" || code=$?
  [ "$code" = "$2" ] || { echo "$1: expected exit code $2, but got $code" >&2; exit 1; }
  echo $((($(date +%s%N) - start) / 1000000))
}

plain_ms=$(time_check plain 1)
signed_ms=$(time_check signed 0)

cat > expected <<'END'
Checked 2 delivered outputs: 60,001 problems.
Checked 2 delivered outputs: 0 problems, 60,001 accepted, 19,999 notes.
END

{ tail -n 1 plain.out; tail -n 1 signed.out; } | diff expected -

# The margin is for a busy machine.
if [ "$signed_ms" -gt $((5 * plain_ms + 2000)) ]; then
  echo "took $signed_ms ms with accept lines, and $plain_ms ms without"
  exit 1
fi
