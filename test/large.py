#!/usr/bin/env python3
# Runs the built program, $PROGRAM, on bills of a few million rows, and compares each list with one
# that's worked out in a plain array. With 1M of memory, it spills enough runs to merge them.
import os
import random
import subprocess

from harness import INPUTS, LIST, PROGRAM, TEMP, on_cores, write_lines

PARTS = 1_000_000
LEVEL = PARTS // 5
REPEATS = 40  # of the orders, to make enough runs

rng = random.Random(1)


def below(limit):
    return int(rng.random() * limit)


# Writes the three files, and returns the list that they should give.
def write_inputs(first, spacing):
    numbers = range(first, first + PARTS * spacing, spacing)
    needed = [0] * PARTS
    expected = ["part,needed,stock,buy\n"]
    lines = []
    for _ in range(2 * LEVEL):
        part, quantity = below(LEVEL), below(20)
        needed[part] += REPEATS * quantity
        lines.append(f"{numbers[part]},{quantity}\n")

    write_lines("orders", LIST.header("orders"), lines * REPEATS)

    with open("parts", "w") as parts, open("bill", "w") as bill:
        parts.write(LIST.header("parts"))
        bill.write(LIST.header("bill"))
        for part, number in enumerate(numbers):
            stock, lot = below(50), 1 + below(12)
            parts.write(f"{number},{stock},{lot}\n")
            ordered = (max(needed[part] - stock, 0) + lot - 1) // lot * lot
            next_level = (part // LEVEL + 1) * LEVEL
            if next_level < PARTS:
                for _ in range(1 + below(9)):
                    component, quantity = next_level + below(PARTS - next_level), 1 + below(4)
                    needed[component] += ordered * quantity
                    bill.write(f"{number},{numbers[component]},{quantity}\n")
            elif ordered > 0:
                expected.append(f"{number},{needed[part]},{stock},{ordered}\n")

    return "".join(expected)


def expect_list_from_files(expected, spacing):
    for memory in ["1M", "8M", "1G"]:
        command = [PROGRAM, *INPUTS, "-m", memory, "--temp", TEMP]
        listed = subprocess.check_output(command, text=True)
        assert listed == expected, f"the list is wrong with a spacing of {spacing}, in {memory}"
        assert os.listdir(TEMP) == [], "temporary files were left behind"


# A pipe is read by whichever core is free, and one core does every job itself.
def expect_list_from_pipe(expected):
    piped = f'cat bill | "$PROGRAM" parts /dev/stdin orders -m 8M --temp {TEMP}'
    for cores in [1, 2, 4]:
        listed = subprocess.check_output(piped, shell=True, env=on_cores(cores), text=True)
        assert listed == expected, f"the list is wrong from a pipe, on {cores} cores"


# Their numbers don't fit in 32 bits.
def check_sparse_parts():
    spacing = 1_000_003
    expect_list_from_files(write_inputs(0, spacing), spacing)


def check_close_parts():
    spacing = 7
    expected = write_inputs(9_000_000, spacing)
    expect_list_from_files(expected, spacing)
    expect_list_from_pipe(expected)


os.mkdir(TEMP)
check_sparse_parts()
check_close_parts()
