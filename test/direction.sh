#!/bin/sh
# Begins an event with each letter of every alphabet, and asks Python's tables which way it reads.
set -eu

python3 - <<'PYTHON'
import os, subprocess, sys, unicodedata, xml.etree.ElementTree as tree

# Ideographs and Korean syllables are left out, since they're many and all alike.
letters = [c for c in map(chr, range(sys.maxunicode + 1))
           if c.isalpha() and unicodedata.east_asian_width(c) != "W"]
log = "".join(f"2026-03-20 00:00Z {n}# {letter}\n" for n, letter in enumerate(letters))
svg = subprocess.run([os.environ["PROGRAM"]], input=log.encode(), stdout=subprocess.PIPE, check=True).stdout

found = {int(line.text.split("#")[0]): line.get("direction") == "rtl"
         for line in tree.fromstring(svg).iter("{http://www.w3.org/2000/svg}text") if "#" in line.text}
for n, letter in enumerate(letters):
    assert found[n] == (unicodedata.bidirectional(letter) in ("R", "AL")), ascii(letter)
PYTHON
