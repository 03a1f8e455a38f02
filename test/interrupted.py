#!/usr/bin/env python3
# Real reads of 144,000 positions are stopped as they write, by signals and by a limit on the file's
# size. A finished read is then added to what they wrote.
import random, resource, signal, subprocess, sys

sys.dont_write_bytecode = True
from flights import PROGRAM, fly, run, visits, write_csv

WETLAND = "51.5,12.5,52.5,13.5"
READ = [PROGRAM, "read", "hub", "ann"]
signal.signal(signal.SIGINT, signal.default_int_handler)  # A background job would ignore it.
rng = random.Random(1)
positions = fly(birds=100, fixes_each=1440, seed=1)
write_csv("history", positions)
run("import", "hub", "history")
run("subscribe", "hub", "ann", "--species", "stork", "--species", "crane", "--area", WETLAND)


def stop_by_signal(file):
    """A message is larger than the pipe, so the read is usually in the middle of a write."""
    with subprocess.Popen(READ, stdout=subprocess.PIPE, pipesize=4096) as reader:
        file.write(reader.stdout.read(rng.randint(1, 200_000)))
        reader.send_signal(rng.choice([signal.SIGINT, signal.SIGTERM, signal.SIGKILL]))
        file.write(reader.stdout.read())


def stop_by_limit(file):
    limit = file.tell() + rng.choice([1, 5, rng.randint(1, 200_000)])
    done = subprocess.run(
        READ, stdout=file, stderr=subprocess.DEVNULL,
        preexec_fn=lambda: resource.setrlimit(resource.RLIMIT_FSIZE, (limit, limit)),
    )
    assert done.returncode != 0 and file.tell() == limit


names = [f"{day}.jsonl" for day in range(10)]
for name in names:
    for _ in range(4):
        with open(name, "ab") as file:
            rng.choice([stop_by_signal, stop_by_limit])(file)

with open(names[-1], "ab") as file:
    stop_by_limit(file)
assert run("visits", *names, exit_code=1) == ""

with open(names[-1], "ab") as file:
    subprocess.run(READ, stdout=file, check=True)
expected = visits(positions, WETLAND)
assert run("recount", "hub", "ann") == expected
assert run("visits", *names) == expected
assert run("visits", input="".join(open(name).read() for name in names)) == expected
