#!/usr/bin/env python3
# Tests when the built program, $PROGRAM, warns that standard input isn't read. A simulated machine
# has no /dev/stdin, and a shell can't make a socket or a terminal.
import os
import pty
import socket
import subprocess
from pathlib import Path

WARNING = b"slp: warning: standard input isn't read, since no DATA was given; use - to read it\n"
REPORT = b"""answer      0
speedup     1.00x on 4 cores
cycles      2, against 2 in order
iterations  0 kept, 0 beyond an exit (0 of them faulted)
waits       0 by loads that learned to, 0 for a full buffer
restarts    0
"""


def slp(*args, **options):
    command = [os.environ["PROGRAM"], *args]
    done = subprocess.run(command, capture_output=True, timeout=20, **options)
    return done.returncode, done.stdout, done.stderr


def expect(case, got, expected):
    assert got == expected, f"{case}: expected {expected}, but got {got}"


# The program prints the size of its data.
Path("size.s").write_text("out r2\nhalt\n")
expect("asm", slp("asm", "size.s", "-o", "size", input=b"123"), (0, b"", b""))
expect("piped data", slp("run", "size", input=b"123"), (0, REPORT, WARNING))


def new_file(flags, read_already=0, is_removed=False):
    Path("data").write_bytes(b"123")
    file = os.open("data", flags)
    os.lseek(file, read_already, os.SEEK_SET)
    if is_removed:
        os.remove("data")
    return file


def new_pipe(contents):
    reader, writer = os.pipe()
    os.write(writer, contents)
    return reader  # The writer stays open, so waiting for the end would never finish.


def abandoned_named_pipe():
    os.mkfifo("named")
    reader = os.open("named", os.O_RDONLY | os.O_NONBLOCK)
    Path("named").write_bytes(b"123")
    return reader


def new_socket():
    ours, theirs = socket.socketpair()
    ours.sendall(b"123")
    ours.detach()
    return theirs.detach()


# Every input that can bring data gets the warning, unless there's DATA, and is left unread.
for case, make_input, unread in [
    ("a pipe", lambda: new_pipe(b"123"), b"123"),
    ("an empty pipe", lambda: new_pipe(b""), None),
    ("a named pipe", abandoned_named_pipe, b"123"),
    ("a socket", new_socket, b"123"),
    ("a file", lambda: new_file(os.O_RDONLY), b"123"),
    ("a file that's open for writing too", lambda: new_file(os.O_RDWR), b"123"),
    ("a file that's partly read", lambda: new_file(os.O_RDONLY, read_already=1), b"23"),
    ("a file that's been removed", lambda: new_file(os.O_RDONLY, is_removed=True), b"123"),
]:
    stdin = make_input()
    expect(case, slp("run", "size", stdin=stdin), (0, REPORT, WARNING))
    expect(f"{case}, with DATA", slp("run", "size", "/dev/null", stdin=stdin), (0, REPORT, b""))
    if unread:
        expect(f"what's left of {case}", os.read(stdin, 10), unread)

for case, options in [
    ("a terminal", {"stdin": pty.openpty()[1]}),
    ("/dev/null", {"stdin": subprocess.DEVNULL}),
    ("a folder", {"stdin": os.open(".", os.O_RDONLY)}),
    ("a closed input", {"preexec_fn": lambda: os.close(0)}),
]:
    expect(case, slp("run", "size", **options), (0, REPORT, b""))

# An input that is read gets none, whatever it's called.
for name in ["/dev/stdin", "/dev/fd/0", "/proc/self/fd/0"]:
    expect(f"{name}, piped", slp("run", name, input=Path("size").read_bytes()), (0, REPORT, b""))
    expect(f"{name}, from a file", slp("run", name, stdin=open("size")), (0, REPORT, b""))

expect("PROGRAM's own file", slp("run", "size", stdin=open("size")), (0, REPORT, b""))
expect("-", slp("run", "size", "-", input=b""), (0, REPORT, b""))

# It comes before anything that the run says, and a run that's refused gets none.
stopped = b"slp: the program didn't halt within --max-cycles\n"
expect("stopped", slp("run", "size", "--max-cycles", "0", input=b""), (1, b"", WARNING + stopped))
expect("refused", slp("run", "size.s", input=b""), slp("run", "size.s", stdin=subprocess.DEVNULL))
