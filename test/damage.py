#!/usr/bin/env python3
# Damages the temporary files of the built program, $PROGRAM, while it runs. They have no names, so
# they're reached through /proc.
import itertools
import os
import random
import select
import subprocess
import sys
import time

PARTS = range(1, 400_001)

if not os.path.exists("/proc/self/fd"):
    with open(os.environ["SKIP_FILE"], "w") as reason:
        reason.write("temporary files are reached through /proc")
    sys.exit(0)

rng = random.Random(1)
os.mkdir("temp")
with open("parts", "w") as parts, open("bill", "w") as bill, open("orders", "w") as orders:
    parts.write("part,stock,lot\n" + "".join(f"{part},0,1\n" for part in PARTS))
    bill.write("assembly,component,quantity\n")
    orders.write("part,quantity\n" + "".join(f"{part},5\n" for part in PARTS))

with open("dated_parts", "w") as parts, open("dated_orders", "w") as orders:
    parts.write("part,stock,lot,lead\n" + "".join(f"{part},0,1,1\n" for part in PARTS))
    orders.write("part,quantity,due\n" + "".join(f"{part},5,2027-03-15\n" for part in PARTS))

ARGUMENTS = {
    "list": ["parts", "bill", "orders"],
    "plan": ["dated_parts", "bill", "dated_orders", "--plan"],
    "plan by date": ["dated_parts", "bill", "dated_orders", "--plan", "--by-date"],
}
EXPECTED = {
    "list": "part,needed,stock,buy\n" + "".join(f"{part},5,0,5\n" for part in PARTS),
    "plan": "part,due,needed,stock,buy,order_by\n"
    + "".join(f"{part},2027-03-15,5,0,5,2027-03-14\n" for part in PARTS),
}
EXPECTED["plan by date"] = EXPECTED["plan"]


def start(cores, *arguments):
    command = [os.environ["PROGRAM"], *arguments, "--temp", "temp"]
    env = dict(os.environ, STET_CORES=str(cores))
    pipe = subprocess.PIPE
    return subprocess.Popen(command, stdin=pipe, stdout=pipe, stderr=pipe, env=env)


def temporary_files(program):
    links = [f"/proc/{program.pid}/fd/{fd}" for fd in os.listdir(f"/proc/{program.pid}/fd")]
    return [link for link in links if os.path.realpath(link).startswith(os.path.realpath("temp"))]


def damage(path, change):
    with open(path, "r+b") as file:
        data = bytearray(file.read())
        change(data)
        file.seek(0)
        file.write(data)
        file.truncate()


def expect_damage_reported(exit_code, errors):
    message = b"sweep: a temporary file was damaged, so the list can't be used\n"
    assert (exit_code, errors) == (101, message), f"it exited with {exit_code}: {errors}"


def change_last_byte(data):
    data[-1] ^= 0x40


# The start of the list may have been read back already, so these keep to its second half.
def late_offset(data):
    return rng.randrange(len(data) // 2, len(data))


def flip_bit(data):
    data[late_offset(data)] ^= 1 << rng.randrange(8)


def zero_block(data):
    at = late_offset(data) - 4096
    data[at : at + 4096] = bytes(4096)


def cut_short(data):
    del data[late_offset(data) :]


# The header is printed once the list is finished, and the rest waits for it to be read. It's read
# slowly, so that one core is partway through a line when another finds the damage.
def check_list(mode, change, cores):
    with start(cores, *ARGUMENTS[mode]) as program:
        assert select.select([program.stdout], [], [], 120)[0], "nothing was printed"
        [path] = temporary_files(program)
        damage(path, change)
        listed = bytearray()
        while piece := program.stdout.read1(1 << 14):
            listed += piece
            time.sleep(0.001)

        errors = program.stderr.read()

    expected = EXPECTED[mode].encode()
    assert expected.startswith(listed), f"the {mode} is wrong, and ends {listed[-30:]}"
    assert listed.endswith(b"\n"), f"the last line is cut off: {listed[-30:]}"
    expect_damage_reported(program.returncode, errors)


# The runs wait while the parts are held back. The blank lines are more than a pipe holds, so once
# they're written, one core has finished with the orders.
def check_run(mode, change):
    parts, *others = ARGUMENTS[mode]
    with open(parts, "rb") as file:
        header, rows = file.readline(), file.read()

    with start(1, "/dev/stdin", *others, "--memory", "1M") as program:
        program.stdin.write(header + b"\n" * (4 << 20))
        program.stdin.flush()
        damage(rng.choice(temporary_files(program)), change)
        listed, errors = program.communicate(rows, timeout=120)

    assert listed == b"", "there's a list"
    if change is cut_short:
        assert program.returncode == 2 and b"changed" in errors, errors
    else:
        expect_damage_reported(program.returncode, errors)


# The sort can't begin until the parts have ended, and by then most of the plan is in its file.
def check_unsorted_plan(change):
    parts, *others = ARGUMENTS["plan by date"]
    with open(parts, "rb") as file, start(1, "/dev/stdin", *others) as program:
        program.stdin.write(file.read() + b"\n" * (4 << 20))
        program.stdin.flush()
        [path] = temporary_files(program)
        damage(path, change)
        listed, errors = program.communicate(timeout=120)

    assert listed == b"", "there's a plan"
    expect_damage_reported(program.returncode, errors)


for change in [change_last_byte, flip_bit, zero_block, cut_short]:
    print(f"the plan before it's sorted, {change.__name__}", flush=True)
    check_unsorted_plan(change)

for mode in ARGUMENTS:
    changes = [change_last_byte, flip_bit, zero_block, cut_short]
    for change, cores in itertools.product(changes, [1, 4] if mode == "list" else [1]):
        print(f"the {mode}, {change.__name__}, {cores} cores", flush=True)
        check_list(mode, change, cores)

    for change in [change_last_byte, zero_block, cut_short] + [flip_bit] * 10:
        print(f"a run of the {mode}, {change.__name__}", flush=True)
        check_run(mode, change)
