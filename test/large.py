#!/usr/bin/env python3
# A million positions through every command. The older half arrives last, and shuffled.
import random, sys, time

sys.dont_write_bytecode = True
from flights import audit, fly, run, write_csv

WETLAND, MEADOW = "51.5,12.5,52.5,13.5", "52,11,54,13"
positions = fly(birds=200, fixes_each=5000, seed=1)
older, newer = positions[:500_000], positions[500_000:]
random.Random(2).shuffle(older)
write_csv("older", older)
write_csv("newer", newer)


def timed(*arguments):
    started = time.monotonic()
    printed = run(*arguments)
    print(f"{time.monotonic() - started:5.1f} s  {' '.join(arguments)}")
    return printed


assert timed("import", "hub", "newer") == "500000 imported, 0 already known, 0 rejected\n"
timed("subscribe", "hub", "ann", "--species", "stork", "--area", WETLAND)
assert timed("import", "hub", "older") == "500000 imported, 0 already known, 0 rejected\n"
assert timed("import", "hub", "older") == "0 imported, 500000 already known, 0 rejected\n"
messages = timed("read", "hub", "ann", "--pipe")
timed("subscribe", "hub", "ann", "--species", "stork", "--species", "crane", "--area", MEADOW)
assert timed("status", "hub").startswith("ann: up to date")
audit("ann", messages + timed("read", "hub", "ann", "--pipe"), positions, ["stork", "crane"], MEADOW)
