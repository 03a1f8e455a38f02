#!/usr/bin/env python3
# A million positions through every command. The older half arrives last, and shuffled, with failed
# fixes among it.
import random, sys, time

sys.dont_write_bytecode = True
from flights import MEADOW, WETLAND, audit, fly, run, write_csv

positions = fly(birds=200, fixes_each=5000, seed=1)
older, newer = positions[:500_000], positions[500_000:]
older += [(species, bird, when, 0, 0) for species, bird, when, _, _ in positions[::101]]
random.Random(2).shuffle(older)
write_csv("older", older)
write_csv("newer", newer)


def timed(*arguments, exit_code=0):
    started = time.monotonic()
    printed = run(*arguments, exit_code=exit_code)
    print(f"{time.monotonic() - started:5.1f} s  {' '.join(arguments)}")
    return printed


assert timed("import", "hub", "newer") == "500000 imported, 0 already known, 0 rejected\n"
timed("subscribe", "hub", "ann", "--species", "stork", "--area", WETLAND)
assert timed("import", "hub", "older", exit_code=1) == "500000 imported, 0 already known, 9901 rejected\n"
assert timed("import", "hub", "older", exit_code=1) == "0 imported, 500000 already known, 9901 rejected\n"
messages = timed("read", "hub", "ann", "--pipe")
timed("subscribe", "hub", "ann", "--species", "stork", "--species", "crane", "--area", MEADOW)
assert timed("status", "hub").startswith("ann: up to date")
audit("ann", messages + timed("read", "hub", "ann", "--pipe"), positions, ["stork", "crane"], MEADOW)
