#!/bin/sh
# Runs each command that README.md shows after a `$`, and checks that it prints what's shown.
set -eu

project=$(dirname "$0")/..
mkdir examples out
cp "$project"/examples/* examples
ln -s "$PROGRAM" out/colorcheck

# A session starts at an indented `$`, and goes on until a line that isn't indented.
awk '
  /^    \$ / { in_session = 1 }
  /^[^ ]/ { in_session = 0; blanks = "" }
  in_session && /^$/ { blanks = blanks "\n" }
  in_session && /^    / { print blanks substr($0, 5); blanks = "" }
' "$project/README.md" > shown
[ -s shown ]

# A report that has problems exits with 1, which run.sh checks.
sed -n 's/^\$ //p' shown | while read -r command; do
  printf '$ %s\n' "$command"
  sh -c "$command" 2>&1 || [ $? = 1 ]
done > printed

diff shown printed
