#!/usr/bin/env python3
# Real processes on a real disk: four stations stream shuffled positions and are killed at random,
# while researchers subscribe, change their minds, follow their inboxes or ignore them.
import os, random, subprocess, sys, time
from concurrent.futures import ThreadPoolExecutor

sys.dont_write_bytecode = True
from flights import MEADOW, PROGRAM, WETLAND, audit, fly, run

positions = fly(birds=20, fixes_each=1000, seed=1)
random.Random(2).shuffle(positions)


def subscription(name, all_species, area, capacity=1000):
    options = [word for species in all_species for word in ("--species", species)]
    limits = ["--capacity", str(capacity), "--message-size", "200"]
    return ["subscribe", "hub", name, *options, "--area", area, *limits]


def station(number):
    """Sends its share in ten parts. After a kill it starts again from the beginning."""
    rng = random.Random(number)
    lines = ["%s,%s,%s,%s,%s\n" % position for position in positions[number::4]]
    for parts in (2, 4, 7, 10):
        with subprocess.Popen(
            [PROGRAM, "import", "hub"], text=True,
            stdin=subprocess.PIPE, stdout=subprocess.DEVNULL, stderr=subprocess.DEVNULL,
        ) as importer:
            for part in range(parts):
                importer.stdin.write("".join(lines[500 * part : 500 * (part + 1)]))
                importer.stdin.flush()
                time.sleep(rng.uniform(0.05, 0.25))
            if parts < 10:
                importer.kill()
    assert importer.returncode == 0


def subscribe_with_kills(arguments):
    for delay in (0.01, 0.02, 0.04):
        with subprocess.Popen([PROGRAM, *arguments]) as subscriber:
            time.sleep(delay)
            subscriber.kill()
    run(*arguments)


def changeable():
    for all_species, area in [
        (["stork"], WETLAND), (["crane"], WETLAND), (["crane"], MEADOW), (["stork", "crane"], MEADOW),
    ]:
        time.sleep(0.6)
        subscribe_with_kills(subscription("changeable", all_species, area))


run(*subscription("absent", ["stork"], WETLAND, capacity=2))
run(*subscription("follower", ["stork"], MEADOW, capacity=3))
with open("followed", "w") as followed:
    follower = subprocess.Popen([PROGRAM, "read", "hub", "follower", "--follow"], stdout=followed)

try:
    with ThreadPoolExecutor(5) as pool:
        for job in [pool.submit(changeable)] + [pool.submit(station, number) for number in range(4)]:
            job.result()

    deadline = time.monotonic() + 60
    while "follower: up to date, 0 of" not in (status := run("status", "hub", exit_code=3)):
        assert time.monotonic() < deadline, status
        time.sleep(0.1)
finally:
    follower.kill()
    follower.wait()

assert "absent: BEHIND, inbox full, 2 of 2 messages unread" in status, status
assert "changeable: up to date" in status, status
assert sorted(os.listdir("hub/subscriptions/absent/inbox"))[2:] == ["BEHIND"]

audit("follower", open("followed").read(), positions, ["stork"], MEADOW)
audit("absent", run("read", "hub", "absent", "--pipe"), positions, ["stork"], WETLAND)
audit("changeable", run("read", "hub", "changeable", "--pipe"), positions, ["stork", "crane"], MEADOW)
run("status", "hub")
