#!/usr/bin/env python3
# A pipe's writer may die at any byte. If that's in a line, the built program, $PROGRAM, has to
# refuse the input and give no list.
import itertools
import subprocess

from harness import INPUTS, LIST, PROGRAM, on_cores, write_lines

ROWS = {"parts": "1,0,1\r\n2,0,10\n", "bill": "1,2,36\r\n\r\n", "orders": "1,5\n1,12\r\n"}


def expect_refusal(name, text, cores):
    command = [PROGRAM, *("/dev/stdin" if other == name else other for other in INPUTS)]
    env = on_cores(cores)
    ended = subprocess.run(command, input=text, capture_output=True, env=env, timeout=30)
    line = text.count(b"\n") + 1
    assert (ended.returncode, ended.stdout) == (1, b""), f"{text} wasn't refused"
    assert f"stdin:{line}: the last line has no line break" in ended.stderr.decode()


def check_every_cut():
    for name in INPUTS:
        write_lines(name, LIST.header(name), [ROWS[name]])

    for name, cores in itertools.product(INPUTS, [1, 4]):
        whole = (LIST.header(name) + ROWS[name]).encode()
        for size in range(len(LIST.header(name)) - 1, len(whole)):
            if not whole[:size].endswith(b"\n"):
                expect_refusal(name, whole[:size], cores)


check_every_cut()
