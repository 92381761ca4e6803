#!/usr/bin/env python3
# Damages the temporary files of the built program, $PROGRAM, while it runs.
import itertools
import os
import random
import select
import subprocess
import time

from harness import BY_DATE, LIST, PLAN, PROGRAM, TEMP
from harness import on_cores, skip_without_proc, temporary_files, write_lines

PARTS = range(1, 400_001)

rng = random.Random(1)


def write_inputs(mode):
    parts = (mode.unstocked_part(part, lead=1) for part in PARTS)
    write_lines("parts", mode.header("parts"), parts)
    write_lines("bill", mode.header("bill"), [])
    write_lines("orders", mode.header("orders"), (mode.order(part, 5) for part in PARTS))


def whole_output(mode):
    if not mode.is_plan:
        return "part,needed,stock,buy\n" + "".join(f"{part},5,0,5\n" for part in PARTS)

    lines = (f"{part},2027-03-15,5,0,5,2027-03-14\n" for part in PARTS)
    return "part,due,needed,stock,buy,order_by\n" + "".join(lines)


def start(mode, parts_path, *options, cores=1):
    command = [PROGRAM, parts_path, "bill", "orders", *mode.options, *options, "--temp", TEMP]
    pipe = subprocess.PIPE
    return subprocess.Popen(command, stdin=pipe, stdout=pipe, stderr=pipe, env=on_cores(cores))


def damage(path, change):
    with open(path, "r+b") as file:
        data = bytearray(file.read())
        change(data)
        file.seek(0)
        file.write(data)
        file.truncate()


def expect_damage_reported(exit_code, errors):
    message = b"sweep: a temporary file was damaged, so the list can't be used\n"
    assert (exit_code, errors) == (101, message), f"it exited with {exit_code}: {errors}"


def change_last_byte(data):
    data[-1] ^= 0x40


# The start of the list may have been read back already, so these keep to its second half.
def late_offset(data):
    return rng.randrange(len(data) // 2, len(data))


def flip_bit(data):
    data[late_offset(data)] ^= 1 << rng.randrange(8)


def zero_block(data):
    at = late_offset(data) - 4096
    data[at : at + 4096] = bytes(4096)


def cut_short(data):
    del data[late_offset(data) :]


CHANGES = [change_last_byte, flip_bit, zero_block, cut_short]


# The header is printed once the list is finished, and the rest waits for it to be read. It's read
# slowly, so that one core is partway through a line when another finds the damage.
def damage_waiting_list(mode, change, cores):
    with start(mode, "parts", cores=cores) as program:
        assert select.select([program.stdout], [], [], 120)[0], "nothing was printed"
        [path] = temporary_files(program)
        damage(path, change)
        listed = bytearray()
        while piece := program.stdout.read1(1 << 14):
            listed += piece
            time.sleep(0.001)

        errors = program.stderr.read()

    expected = whole_output(mode).encode()
    assert expected.startswith(listed), f"the {mode.name} is wrong, and ends {listed[-30:]}"
    assert listed.endswith(b"\n"), f"the last line is cut off: {listed[-30:]}"
    expect_damage_reported(program.returncode, errors)


# The runs wait while the parts are held back. The blank lines are more than a pipe holds, so once
# they're written, one core has finished with the orders.
def damage_run(mode, change):
    with open("parts", "rb") as file:
        header, rows = file.readline(), file.read()

    with start(mode, "/dev/stdin", "--memory", "1M") as program:
        program.stdin.write(header + b"\n" * (4 << 20))
        program.stdin.flush()
        damage(rng.choice(temporary_files(program)), change)
        listed, errors = program.communicate(rows, timeout=120)

    assert listed == b"", "there's a list"
    if change is cut_short:
        assert program.returncode == 2 and b"changed" in errors, errors
    else:
        expect_damage_reported(program.returncode, errors)


# The sort can't begin until the parts have ended, and by then most of the plan is in its file.
def damage_unsorted_plan(change):
    with open("parts", "rb") as file, start(BY_DATE, "/dev/stdin") as program:
        program.stdin.write(file.read() + b"\n" * (4 << 20))
        program.stdin.flush()
        [path] = temporary_files(program)
        damage(path, change)
        listed, errors = program.communicate(timeout=120)

    assert listed == b"", "there's a plan"
    expect_damage_reported(program.returncode, errors)


def check_unsorted_plan():
    write_inputs(BY_DATE)
    for change in CHANGES:
        print(f"the plan before it's sorted, {change.__name__}", flush=True)
        damage_unsorted_plan(change)


def check_waiting_list_and_runs(mode):
    write_inputs(mode)
    for change, cores in itertools.product(CHANGES, [1] if mode.is_plan else [1, 4]):
        print(f"the {mode.name}, {change.__name__}, {cores} cores", flush=True)
        damage_waiting_list(mode, change, cores)

    for change in [change_last_byte, zero_block, cut_short] + [flip_bit] * 10:
        print(f"a run of the {mode.name}, {change.__name__}", flush=True)
        damage_run(mode, change)


skip_without_proc("temporary files are reached through /proc")
os.mkdir(TEMP)
check_unsorted_plan()
check_waiting_list_and_runs(LIST)
check_waiting_list_and_runs(PLAN)
check_waiting_list_and_runs(BY_DATE)
