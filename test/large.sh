#!/bin/sh
# Runs the built program on far more than a lifetime of night feeds, and on one enormous event.
set -eu

python3 - <<'PYTHON'
import datetime, os, re, subprocess, xml.etree.ElementTree as tree

def poster_words(log, *options):
    svg = subprocess.run([os.environ["PROGRAM"], "-z", "Asia/Tokyo", *options], input=log.encode(),
                         stdout=subprocess.PIPE, check=True).stdout
    return " ".join(tree.fromstring(svg).itertext())

def performances(words):
    turns = len(re.findall(r"[ap]m,\s+\d+\s+\w+\s+\d{4}", words))
    return turns + sum(int(count.replace(",", "")) for count in re.findall(r"([\d,]+)\s+encore", words))

start = datetime.datetime(2000, 1, 1)
lines = [f"{start + datetime.timedelta(minutes=67 * n):%Y-%m-%d %H:%M} fed her\n" for n in range(200_000)]
words = poster_words("".join(lines))
assert performances(words) == 200_000, performances(words)
assert "The Management has no regrets" in words

words = poster_words("".join(lines), "--from", "2004-02-29", "--to", "2019-12-31")
assert performances(words) == sum("2004-02-29" <= line[:10] <= "2019-12-31" for line in lines)

words = poster_words("2026-01-01 09:00 " + "zz " * 100_000)
assert words.count("ZZ") == 100_000

# Every event is different, so this takes hundreds of sheets.
log = "".join(f"{start + datetime.timedelta(minutes=67 * n):%Y-%m-%d %H:%M} fed her {n}\n"
              for n in range(50_000))

def sheet(number):
    run = subprocess.run([os.environ["PROGRAM"], "-z", "Asia/Tokyo", "--paper", "A4", "--sheet", str(number)],
                         input=log.encode(), capture_output=True, check=True)
    count = int(re.search(rf"sheet {number} of (\d+)", run.stderr.decode())[1])
    return " ".join(tree.fromstring(run.stdout).itertext()), count

words, count = sheet(1)
assert f"And {49_999 - words.count('A house of'):,} more performances on the following sheets" in words
words, _ = sheet(count)
assert f"Sheet {count} of {count}" in words and "A house of" in words
PYTHON
