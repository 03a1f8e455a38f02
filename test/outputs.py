#!/usr/bin/env python3
# A real read with each kind of standard output and each choice of options. Only a file or a device
# gets a message unless --pipe is given.
import itertools, os, pty, socket, subprocess, sys, tempfile, time, tty

sys.dont_write_bytecode = True
from flights import PROGRAM, WETLAND, audit, fly, run, write_csv

positions = fly(birds=1, fixes_each=3, seed=1)
write_csv("history", positions)
run("import", "hub", "history")


# Each of these returns a descriptor to read from, if there can be one, and one for the program
# to write to.
def file(name):
    into = os.open(name, os.O_WRONLY | os.O_CREAT)
    return os.open(name, os.O_RDONLY), into


def unnamed_file(_):
    with tempfile.TemporaryFile(dir=".") as temporary:
        return os.open(f"/proc/self/fd/{temporary.fileno()}", os.O_RDONLY), os.dup(temporary.fileno())


def null(_):
    return None, os.open(os.devnull, os.O_RDWR)


def terminal(_):
    out, into = pty.openpty()
    tty.setraw(into)
    return out, into


def pipe(_):
    return os.pipe()


def named_pipe(name):
    os.mkfifo(name)
    return os.open(name, os.O_RDONLY | os.O_NONBLOCK), os.open(name, os.O_WRONLY)


def unix_socket(_):
    return [end.detach() for end in socket.socketpair()]


def tcp_socket(_):
    with socket.create_server(("127.0.0.1", 0)) as server:
        into = socket.create_connection(server.getsockname())
        return server.accept()[0].detach(), into.detach()


def drain(out, into):
    """Returns all that was written. A mark of our own shows where that ends."""
    os.write(into, b"\0")
    written = b""
    while not written.endswith(b"\0"):
        written += os.read(out, 65536)
    os.close(out)
    os.close(into)
    return written[:-1].decode()


always_allowed = [file, unnamed_file, null, terminal]
kinds = always_allowed + [pipe, named_pipe, unix_socket, tcp_socket]
for kind, options in itertools.product(kinds, [[], ["--follow"], ["--pipe"], ["--pipe", "--follow"]]):
    name = kind.__name__ + "".join(options)
    run("subscribe", "hub", name, "--species", "stork", "--area", WETLAND, "--message-size", "1")
    inbox = f"hub/subscriptions/{name}/inbox"
    out, into = kind(name)
    command = [PROGRAM, "read", "hub", name, *options]
    with subprocess.Popen(command, stdout=into, stderr=subprocess.PIPE, text=True) as reader:
        try:
            deadline = time.monotonic() + 60
            while reader.poll() is None and ("--follow" not in options or os.listdir(inbox)):
                assert time.monotonic() < deadline, name
                time.sleep(0.01)
            exit_code = reader.poll()
        finally:
            reader.kill()
        error = reader.stderr.read()

    written = None if kind is null else drain(out, into)
    if kind in always_allowed or "--pipe" in options:
        assert (exit_code, error) == (None if "--follow" in options else 0, ""), (name, exit_code, error)
        assert os.listdir(inbox) == [], name
        if kind is not null:
            audit(name, written, positions, ["stork"], WETLAND)
    else:
        assert (exit_code, written, len(os.listdir(inbox))) == (2, "", 3), (name, exit_code)
        assert "into a file, or give --pipe" in error, (name, error)
