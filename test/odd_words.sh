#!/bin/sh
# Puts awkward words in every place on the bill, and has another XML parser find them in the print.
set -eu

python3 - <<'PYTHON'
import itertools, os, subprocess, xml.etree.ElementTree as tree

SVG = "{http://www.w3.org/2000/svg}"
ODD = [
    "<script>alert(1)</script>", "</title></text></g></svg>", "]]>", "<!-- -->", "<?xml ?>",
    "&amp; &#0; &", "\"'`{x}%s\\", "\0\1\x1b\x7f\ufffe\uffff", "夜中にミルク", "كتبت \u202eرسالة",
    "👩\u200d🍼🇧🇩", "\u0301e\u0301\u0302", "\u200b", "straße ǆ ﬁ", "ça & où?", "w" * 400,
]

# XML can't hold these, so each is shown as U+FFFD.
UNPRINTABLE = dict.fromkeys([0, 1, 0x1B, 0xFFFE, 0xFFFF], "\ufffd")

def plain(text):
    return "".join(text.upper().split())

def poster(deeds, *options):
    log = "".join(f"2026-03-20 00:00Z {deed}\n" for deed in deeds)
    run = subprocess.run([os.environ["PROGRAM"], *options], input=log.encode(), stdout=subprocess.PIPE, check=True)
    return tree.fromstring(run.stdout)

def tags(root):
    return {element.tag for element in root.iter()}

usual_tags = tags(poster(["sang", "sat"]))
for odd, options in itertools.product(ODD, [[], ["--paper", "A1"]]):
    # Twelve acts fill every rank, and the last is the tiny one. Equal crowds keep the log's order.
    deeds = [f"{odd} no. {n}." for n in range(12)]
    root = poster(deeds, *options)
    assert tags(root) == usual_tags, odd

    # The description is left out, since nobody sees it.
    printed = plain("".join(e.text or "" for e in root.iter() if e.tag in (SVG + "text", SVG + "title")))
    at = 0
    for deed in deeds:
        at = printed.find(plain(deed.translate(UNPRINTABLE)), at)
        assert at >= 0, ascii(deed)

# A star's name may hold the same, apart from the NUL that no argument can.
for odd, options in itertools.product(ODD, [[], ["--paper", "letter"]]):
    name = odd.replace("\0", "")[:60]
    root = poster(["sang", "sat"], "--starring", name, *options)
    assert tags(root) == usual_tags, odd
    assert plain(f"presents {name.translate(UNPRINTABLE)} 2 performances") in plain("".join(root.itertext())), odd

refused = subprocess.run([os.environ["PROGRAM"], "--starring", b"Zo\xeb"], input=b"", capture_output=True)
assert refused.returncode == 2 and b"UTF-8" in refused.stderr
PYTHON
