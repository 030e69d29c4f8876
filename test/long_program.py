#!/usr/bin/env python3
# Checks that the built program, $PROGRAM, emulates a loop as quickly wherever it is in a program.
import os
import subprocess
from pathlib import Path

PADDING = 1_000_000


# Returns the answer and the counts, and the seconds of processor time that the run took.
def run(source, options):
    Path("p.s").write_text(source)
    subprocess.run([os.environ["PROGRAM"], "asm", "p.s", "-o", "p"], check=True)
    command = [os.environ["PROGRAM"], "run", "p", "data", *options]
    before = os.times()
    report = subprocess.run(command, check=True, stdout=subprocess.PIPE).stdout
    after = os.times()
    seconds = sum(after[2:4]) - sum(before[2:4])
    return report.split(b"\n\n")[0], seconds


def compare(case, source, *options):
    unused = "halt\n" * PADDING
    early_report, early = run(f"jmp 1\n{source}\n{unused}", options)
    late_report, late = run(f"jmp {PADDING + 1}\n{unused}{source}", options)
    print(f"{case}: {early:.2f} s early, and {late:.2f} s late", flush=True)
    assert late_report == early_report
    assert late < 2 * early + 0.3


Path("data").write_text("".join(f"{number + 1}\n" for number in range(300_000)))
compare("histogram.s", (Path(__file__).parent.parent / "examples/histogram.s").read_text())


def loop_over_data(body):
    return f"loop r3\nbge r3, r2, done\n{body}\nnext\ndone: halt\n"


# The same goes for each thing that an iteration can do, and that the processor keeps a record of.
os.truncate("data", 200_000)
total = "ld64 r4, [0]\nadd r4, r4, 1\nst64 r4, [0]"
for case, body in [
    ("loads", "ld8 r4, [r1+r3]"),
    ("stores", "st8 r3, [r1+r3]"),
    ("updates", "stadd r3, [0]\nstmax r3, [8]\nstaddc r3, [16]"),
    ("waits for a store", total),
    ("waits for the finish", f"mov r5, 2\nagain: {total}\nsub r5, r5, 1\nbne r5, r0, again"),
    ("restarts", f"{total}\nsub r4, r4, 1\nst64 r4, [0]"),
]:
    for cores in ["1", "8"]:
        compare(f"{case}, with --cores {cores}", loop_over_data(body), "--cores", cores)

# Nor does a store cost more for all the others that its iteration has run, or an earlier one.
_, few = run(loop_over_data("st8 r3, [0]"), [])
many_stores = "st8 r3, [0]\n" * 200_000
_, many = run(loop_over_data(f"bne r3, r0, last\n{many_stores}last: st8 r3, [0]"), [])
print(f"one long iteration: {many:.2f} s with it, and {few:.2f} s without")
assert many < 4 * few + 0.3
