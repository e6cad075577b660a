#!/bin/sh
# Runs the built program, and has another XML parser read what it makes.
set -eu

expect_words() {
  python3 - "$1" "$2" <<'PYTHON'
import sys, xml.etree.ElementTree as tree
words = " ".join(tree.parse(sys.argv[1]).getroot().itertext())
assert sys.argv[2] in words, f"{sys.argv[1]} doesn't say {sys.argv[2]}"
PYTHON
}

printf 'zone Europe/London\n2026-03-20 00:00 warmed a bottle\n2026-03-20 15:00 sat down\n' > log
"$PROGRAM" log -o poster.svg
expect_words poster.svg 'Warmed a Bottle, Before the Waking Millions of Dhaka'
expect_words poster.svg 'Sat Down, Before the Open North Pacific'
expect_words poster.svg 'The Management regrets Shanghai'

# Markup, control characters and other scripts don't break the file.
printf '2026-03-20 00:00Z </svg> & "]]>" \001 \357\277\277 夜中 🍼\n' | "$PROGRAM" > odd.svg
expect_words odd.svg '</svg> & "]]>"'

# No other name for the log is a way to overwrite it.
cp log original
ln -s log soft
ln log hard
for arguments in 'log -o soft' 'soft -o log' 'log -o hard' '-o log' '- -o soft'; do
  status=0
  "$PROGRAM" $arguments < log 2> complaint || status=$?
  test "$status" = 2
  grep -q 'would overwrite the log' complaint
  for name in log soft hard; do cmp "$name" original; done
done

# Nor is a filter.
status=0
head -n 2 log | "$PROGRAM" -o log 2> complaint || status=$?
test "$status" = 2
cmp log original
