#!/usr/bin/env python3
# Real reads of 144,000 positions are stopped as they write, by signals and by a limit on the file's
# size. A finished read is then added to what they wrote.
import os, random, resource, select, signal, subprocess, sys, time

sys.dont_write_bytecode = True
from flights import PROGRAM, WETLAND, fly, run, visits, write_csv

READ = [PROGRAM, "read", "hub", "ann"]
signal.signal(signal.SIGINT, signal.default_int_handler)  # A background job would ignore it.
rng = random.Random(1)
positions = fly(birds=100, fixes_each=1440, seed=1)
write_csv("history", positions)
run("import", "hub", "history")
run("subscribe", "hub", "ann", "--species", "stork", "--species", "crane", "--area", WETLAND)


def stop_by_signal(file):
    """Signals a read once it has filled its pipe, as it would behind a slow compressor."""
    out, into = os.pipe()
    with open(out, "rb") as pipe, subprocess.Popen([*READ, "--pipe"], stdout=into) as reader:
        file.write(pipe.read(rng.randint(1, 100_000)))
        while select.select([], [into], [], 0)[1]:
            assert reader.poll() is None
            time.sleep(0.01)
        reader.send_signal(rng.choice([signal.SIGINT, signal.SIGTERM, signal.SIGKILL]))
        reader.wait()
        os.close(into)
        rest = pipe.read()
    file.write(rest)
    return not rest.endswith(b"\n")


def stop_by_limit(file):
    limit = file.tell() + rng.choice([1, 5, rng.randint(1, 200_000)])
    done = subprocess.run(
        READ, stdout=file, stderr=subprocess.DEVNULL,
        preexec_fn=lambda: resource.setrlimit(resource.RLIMIT_FSIZE, (limit, limit)),
    )
    assert done.returncode != 0 and file.tell() == limit


names = [f"{day}.jsonl" for day in range(10)]
cut_by_signal = 0
for name in names:
    for _ in range(4):
        with open(name, "ab") as file:
            if rng.random() < 0.5:
                cut_by_signal += stop_by_signal(file)
            else:
                stop_by_limit(file)
assert cut_by_signal > 0

with open(names[-1], "ab") as file:
    stop_by_limit(file)
assert run("visits", *names, exit_code=1) == ""

with open(names[-1], "ab") as file:
    subprocess.run(READ, stdout=file, check=True)
expected = visits(positions, WETLAND)
assert run("recount", "hub", "ann") == expected
assert run("visits", *names) == expected
assert run("visits", input="".join(open(name).read() for name in names)) == expected
