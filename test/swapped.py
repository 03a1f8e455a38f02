#!/usr/bin/env python3
# Real commands, whose files or hub are swapped under them. Each case runs in a folder of its own.
import contextlib, fcntl, glob, os, subprocess, sys, time

sys.dont_write_bytecode = True
from flights import PROGRAM, run

SUBSCRIBE = ["subscribe", "hub", "ann", "--species", "stork", "--area", "50,10,55,15"]
INBOX = "hub/subscriptions/ann/inbox"
NO_VISITS = "species,bird,entered,left\n"


@contextlib.contextmanager
def case(name):
    print(name, flush=True)
    os.mkdir(name)
    os.chdir(name)
    run(*SUBSCRIBE)
    yield
    os.chdir("..")


@contextlib.contextmanager
def running(*arguments, stdin=subprocess.DEVNULL, stdout=subprocess.PIPE):
    command = [PROGRAM, *arguments]
    with subprocess.Popen(command, stdin=stdin, stdout=stdout, stderr=subprocess.PIPE, text=True) as process:
        try:
            yield process
        finally:
            process.kill()


def outcome(process):
    printed, error = process.communicate(timeout=30)
    return process.returncode, printed, error


def shell(commands):
    subprocess.run(commands, shell=True, check=True)


def wait_until(is_true):
    deadline = time.monotonic() + 30
    while not is_true():
        assert time.monotonic() < deadline
        time.sleep(0.01)


def stork(bird, when="09:00", lat=52):
    return f"stork,{bird},2027-03-01T{when}:00.000Z,{lat},13\n"


@contextlib.contextmanager
def held_up_import(*arguments, meanwhile, stdin=subprocess.DEVNULL):
    """Starts an import, and runs `meanwhile` while its first batch waits for a turn at the archive."""
    with open("hub/positions.csv", "a") as log:
        fcntl.flock(log, fcntl.LOCK_EX)
        with running("import", "hub", *arguments, stdin=stdin) as importer:
            wait_until(lambda: has_open(importer, "hub/positions.csv"))
            shell(meanwhile)
            log.close()
            yield importer


def has_open(process, path):
    for descriptor in glob.glob(f"/proc/{process.pid}/fd/*"):
        with contextlib.suppress(FileNotFoundError):
            if os.path.samefile(descriptor, path):
                return True
    return False


def archived(hub="hub"):
    with open(f"{hub}/positions.csv") as log:
        return log.readlines()[1:]


# A follower's file is swapped between a stork's arrival and its departure.
for name, swap, is_lost in [
    ("output replaced", "cp ann.jsonl new; mv new ann.jsonl", True),
    ("output deleted", "cp ann.jsonl new; rm ann.jsonl; cp new ann.jsonl", True),
    ("linked output replaced", "ln ann.jsonl backup; cp ann.jsonl new; mv new ann.jsonl", True),
    ("output renamed", "mv ann.jsonl kept.jsonl", False),
    ("output's other link deleted", "ln ann.jsonl link; rm link; mv ann.jsonl kept.jsonl", False),
]:
    with case(name):
        run("import", "hub", input=stork("A"))
        with open("ann.jsonl", "a") as file, running("read", "hub", "ann", "--follow", stdout=file) as follower:
            wait_until(lambda: not os.listdir(INBOX))
            shell(swap)
            run("import", "hub", input=stork("A", "10:00", 49))
            wait_until(lambda: follower.poll() is not None or not os.listdir(INBOX))
            if is_lost:
                assert os.listdir(INBOX) == ["000000000002.json"]
                assert outcome(follower) == (1, None, "midflight: the output file was deleted or replaced\n")
            else:
                assert follower.poll() is None

        messages = open("ann.jsonl" if is_lost else "kept.jsonl").read() + run("read", "hub", "ann", "--pipe")
        visit = "stork,A,2027-03-01T09:00:00.000Z,2027-03-01T10:00:00.000Z\n"
        assert run("visits", input=messages) == NO_VISITS + visit

# A station's file is changed during its import, in each way that it can be given.
FIRST = [f"stork,A,2027-03-01T09:00:00.{n:05}1Z,52,13\n" for n in range(99_999)]
NEXT = [f"stork,B,2027-03-02T09:00:00.{n:05}1Z,31,35\n" for n in range(99_999)]
with open("next.csv", "w") as file:
    file.writelines(NEXT)

for name, swap, is_refused in [
    ("input rewritten", "cp ../next.csv station.csv", True),
    ("input rewritten with its time", "touch -r station.csv ../next.csv; cp -p ../next.csv station.csv", True),
    ("input emptied", ": > station.csv", True),
    ("input added to", "cat ../next.csv >> station.csv", False),
    ("input replaced", "cp ../next.csv new; mv new station.csv", False),
]:
    for way, arguments, mode, skipped in [
        ("by name", ["station.csv"], "rb", 0),
        ("redirected", [], "rb", 0),
        ("redirected for writing too", [], "r+b", 0),
        ("redirected after its first line", [], "rb", 1),
    ]:
        with case(f"{name}, {way}"):
            with open("station.csv", "w") as file:
                file.writelines(FIRST)
            with open("station.csv", mode) as file:
                file.seek(skipped * len(FIRST[0]))
                with held_up_import(*arguments, meanwhile=swap, stdin=file) as importer:
                    ending = outcome(importer)

            sent, rows = FIRST[skipped:], archived()
            if is_refused:
                assert rows == sent[: len(rows)], "it imported other lines than the file began with"
                assert ending == (1, "", "midflight: the input changed while it was being imported\n")
            else:
                assert rows == sent
                assert ending == (0, f"{len(sent)} imported, 0 already known, 0 rejected\n", "")

# The hub is swapped while an import waits for its turn, and a follower for its next message.
MOVED = "midflight: the hub was moved or replaced\n"
with case("hub replaced"):
    run("import", "hub", input=stork("A"))
    with open("station.csv", "w") as file:
        file.write(stork("B"))
    with open("ann.jsonl", "a") as file, running("read", "hub", "ann", "--follow", stdout=file) as follower:
        wait_until(lambda: not os.listdir(INBOX))
        with held_up_import("station.csv", meanwhile="cp -a hub copy; mv hub old; mv copy hub") as importer:
            assert outcome(importer) == (1, "", MOVED)
        assert outcome(follower) == (1, None, MOVED)
    assert archived("hub") == archived("old") == [stork("A")]

# Only the folder that the path leads to matters.
for name, swap, ending in [
    ("hub's link pointed elsewhere", "cp -a real copy; ln -sfn copy hub", (1, "", MOVED)),
    ("hub's link made afresh", "mv real moved; ln -sfn moved hub", (0, "1 imported, 0 already known, 0 rejected\n", "")),
]:
    with case(name):
        shell("mv hub real; ln -s real hub")
        with open("station.csv", "w") as file:
            file.write(stork("A"))
        with held_up_import("station.csv", meanwhile=swap) as importer:
            assert outcome(importer) == ending
