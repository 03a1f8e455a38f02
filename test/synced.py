#!/usr/bin/env python3
# A real read works with any kind of standard output, and syncs a file before it removes a message.
import os, re, shutil, socket, subprocess, sys, tempfile

sys.dont_write_bytecode = True
from flights import PROGRAM, WETLAND, audit, fly, run, write_csv

positions = fly(birds=1, fixes_each=3, seed=1)
write_csv("history", positions)
run("import", "hub", "history")


def read(name, output, under=(), options=()):
    run("subscribe", "hub", name, "--species", "stork", "--area", WETLAND, "--message-size", "1")
    command = [*under, PROGRAM, "read", "hub", name, *options]
    done = subprocess.run(command, stdout=output, stderr=subprocess.PIPE)
    assert (done.returncode, done.stderr) == (0, b""), (name, done)
    assert os.listdir(f"hub/subscriptions/{name}/inbox") == []


read("null", subprocess.DEVNULL)

with tempfile.TemporaryFile("w+", dir=".") as file:
    read("unnamed", file)
    file.seek(0)
    audit("unnamed", file.read(), positions, ["stork"], WETLAND)

ours, theirs = socket.socketpair()
with theirs:
    read("socket", theirs, options=["--pipe"])
audit("socket", ours.makefile().read(), positions, ["stork"], WETLAND)

if not shutil.which("strace") or subprocess.run(["strace", "-o", "calls", "true"]).returncode != 0:
    with open(os.environ["SKIP_FILE"], "w") as file:
        file.write("strace doesn't run here, so the order of a read's system calls wasn't checked")
    sys.exit()

for name, options in [("ann", []), ("bo", ["--pipe"])]:
    with open(f"{name}.jsonl", "a") as file:
        read(name, file, under=["strace", "-f", "-y", "-o", "calls"], options=options)
    audit(name, open(f"{name}.jsonl").read(), positions, ["stork"], WETLAND)

    steps = re.findall(
        r'(write)v?\(\d+<[^>]*\.jsonl>|(sync)\(\d+<[^>]*\.jsonl>|(unlink)\w*\(.*\d{12}\.json"',
        open("calls").read(),
    )
    assert ["".join(step) for step in steps] == ["write", "sync", "unlink"] * 3, steps
