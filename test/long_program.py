#!/usr/bin/env python3
# Checks that the built program, $PROGRAM, emulates a loop as quickly wherever it is in a program.
import os
import subprocess
from pathlib import Path

PADDING = 1_000_000


# Returns the answer and the counts, and the seconds of processor time that the run took.
def run(source, options):
    Path("p.s").write_text(source)
    subprocess.run([os.environ["PROGRAM"], "asm", "p.s", "-o", "p"], check=True)
    command = [os.environ["PROGRAM"], "run", "p", "data", *options]
    before = os.times()
    report = subprocess.run(command, check=True, stdout=subprocess.PIPE).stdout
    after = os.times()
    seconds = sum(after[2:4]) - sum(before[2:4])
    return report.split(b"\n\n")[0], seconds


def compare(case, source, *options):
    unused = "halt\n" * PADDING
    early_report, early = run(f"jmp 1\n{source}\n{unused}", options)
    late_report, late = run(f"jmp {PADDING + 1}\n{unused}{source}", options)
    print(f"{case}: {early:.2f} s early, and {late:.2f} s late", flush=True)
    assert late_report == early_report
    assert late < 2 * early + 0.3


Path("data").write_text("".join(f"{number + 1}\n" for number in range(300_000)))
compare("histogram.s", (Path(__file__).parent.parent / "examples/histogram.s").read_text())
