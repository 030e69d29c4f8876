#!/usr/bin/env python3
# Tests when the built program, $PROGRAM, warns that standard input isn't read. A simulated machine
# has no /dev/stdin, and a shell can't make a socket or a terminal.
import os
import subprocess
from pathlib import Path

WARNING = b"slp: warning: standard input isn't read, since no DATA was given; use - to read it\n"
REPORT = b"""answer      0
speedup     1.00x on 4 cores
cycles      8, against 8 in order
iterations  1 kept, 3 beyond an exit (0 of them faulted)
waits       0 by loads that learned to, 0 for a full buffer
restarts    0
"""


def slp(*args, **options):
    done = subprocess.run([os.environ["PROGRAM"], *args], capture_output=True, timeout=20, **options)
    return done.returncode, done.stdout, done.stderr


def expect(case, got, expected):
    assert got == expected, f"{case}: expected {expected}, but got {got}"


Path("count.s").write_text("""
        mov  r15, 48
        loop r3
        bge  r3, r2, done
        ld8  r6, [r1+r3]
again:  ld64 r4, [0]
        add  r4, r4, 1
        st64 r4, [0]
        sub  r6, r6, 1
        blt  r15, r6, again
        div  r5, r3, 7
        div  r5, r5, 7
        div  r5, r5, 7
        next
done:   exit
        ld64 r4, [0]
        out  r4
        halt
""")
expect("asm", slp("asm", "count.s", "-o", "count", input=b"123"), (0, b"", b""))
expect("piped data", slp("run", "count", input=b"123"), (0, REPORT, WARNING))
