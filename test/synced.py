#!/usr/bin/env python3
# A real read into a file syncs that before it removes each message.
import os, re, shutil, subprocess, sys

sys.dont_write_bytecode = True
from flights import PROGRAM, WETLAND, audit, fly, run, write_csv

if not shutil.which("strace") or subprocess.run(["strace", "-o", "calls", "true"]).returncode != 0:
    with open(os.environ["SKIP_FILE"], "w") as file:
        file.write("strace doesn't run here, so the order of a read's system calls wasn't checked")
    sys.exit()

positions = fly(birds=1, fixes_each=3, seed=1)
write_csv("history", positions)
run("import", "hub", "history")

for name, options in [("ann", []), ("bo", ["--pipe"])]:
    run("subscribe", "hub", name, "--species", "stork", "--area", WETLAND, "--message-size", "1")
    command = ["strace", "-f", "-y", "-o", "calls", PROGRAM, "read", "hub", name, *options]
    with open(f"{name}.jsonl", "a") as file:
        done = subprocess.run(command, stdout=file, stderr=subprocess.PIPE)
    assert (done.returncode, done.stderr) == (0, b""), (name, done)
    assert os.listdir(f"hub/subscriptions/{name}/inbox") == []
    audit(name, open(f"{name}.jsonl").read(), positions, ["stork"], WETLAND)

    steps = re.findall(
        r'(write)v?\(\d+<[^>]*\.jsonl>|(sync)\(\d+<[^>]*\.jsonl>|(unlink)\w*\(.*\d{12}\.json"',
        open("calls").read(),
    )
    assert ["".join(step) for step in steps] == ["write", "sync", "unlink"] * 3, steps
