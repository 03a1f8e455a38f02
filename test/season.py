#!/usr/bin/env python3
# A season of 100 storks, 1.44 million positions in order of time. With lengths, delivering them may
# take at most twice as long as without, as history or live.
import random, resource, sys, time

sys.dont_write_bytecode = True
from flights import audit, run, write_csv

AREA, INSIDE, OUTSIDE = "50,10,55,15", 52.0, 49.0
LENGTHS = ["--min-stay", "2h", "--min-absence", "1d"]
rng = random.Random(1)

# Whether a bird is inside at each step. All but the last have one visit that lasts all season, and
# the first three end every message in an absence that's still undecided.
HABITS = [
    lambda step: step % 2 == 0,
    lambda step: step % 10 < 5,
    lambda step: step % 10 < 9,
    lambda step: True,
    lambda step: rng.random() < 0.02,
]

positions = []
for step in range(14_400):
    when = time.strftime("%Y-%m-%dT%H:%M:%S.000Z", time.gmtime(1_800_000_000 + 1200 * step))
    for bird in range(100):
        lat = INSIDE if HABITS[bird % len(HABITS)](step) else OUTSIDE
        positions.append(("stork", f"B{bird}", when, lat, 13.0))
write_csv("season", positions)


def processor_time(*arguments):
    """This leaves out waiting for the disk, which varies too much and is the same either way."""
    before = resource.getrusage(resource.RUSAGE_CHILDREN)
    run(*arguments)
    after = resource.getrusage(resource.RUSAGE_CHILDREN)
    return after.ru_utime + after.ru_stime - before.ru_utime - before.ru_stime


def deliver(hub, lengths):
    """Returns the times to deliver the season live to Ann, and then as history to Bo."""
    terms = ["--species", "stork", "--area", AREA, "--capacity", "10000", *lengths]
    run("subscribe", hub, "ann", *terms)
    return processor_time("import", hub, "season"), processor_time("subscribe", hub, "bo", *terms)


for via, plain, judged in zip(["live", "history"], deliver("plain", []), deliver("hub", LENGTHS)):
    print(f"{via}: {plain:.1f} s without lengths, {judged:.1f} s with them")
    assert judged <= 2 * plain

audit("bo", run("read", "hub", "bo", "--pipe"), positions, ["stork"], AREA, 2 * 3600, 24 * 3600)
assert run("visits", input=run("read", "hub", "ann", "--pipe")) == run("recount", "hub", "ann")
