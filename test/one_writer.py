#!/usr/bin/env python3
# One writer feeds the built program, $PROGRAM, through named pipes. It has to get the output, the
# messages and the exit code that the same bytes give from files. The argument is the number of
# inputs to draw.
import itertools
import random
import sys
import threading
import time

from harness import BY_DATE, INPUTS, LIST, PLAN
from writer import CLOSE, OPEN_ALL, make_pipes, run_in, run_with_writer

DRAWS = int(sys.argv[1]) if len(sys.argv) > 1 else 60
MODES_AND_CORES = [(LIST, 1), (LIST, 2), (LIST, 4), (PLAN, 4), (BY_DATE, 4)]


def from_files(inputs, mode, cores):
    for name, text in inputs.items():
        with open(name, "w") as file:
            file.write(text)

    return run_in(".", ["--memory", "1M", *mode.options], cores)


# The pipes are small, so that a small input fills them.
def from_pipes(steps, mode, cores, has_ended=None):
    options = ["--memory", "1M", *mode.options]
    return run_with_writer(
        itertools.chain(OPEN_ALL, steps), options, cores, pipe_bytes=4096, has_ended=has_ended
    )


# This is the order that README.md gives.
def in_readme_order(inputs):
    left = {name: text.splitlines(keepends=True)[::-1] for name, text in inputs.items()}

    # Sends lines as far as one whose first number is above `limit`, and returns that number.
    def send_past(name, limit):
        sent, number = [], -1
        while left[name] and number <= limit:
            sent.append(left[name].pop())
            field = sent[-1].split(",")[0]
            number = int(field) if field.isdigit() and len(field) < 20 else -1

        if sent:
            yield name, "".join(sent)
        if not left[name]:
            yield name, CLOSE
        return number

    yield from send_past("orders", float("inf"))
    assembly = -1
    while (part := (yield from send_past("parts", -1))) >= 0:
        if assembly <= part:
            assembly = yield from send_past("bill", part)

    yield from send_past("bill", float("inf"))


# Long stretches of bought parts, of one assembly's rows and of blank lines each fill a pipe.
def draw_inputs(rng, mode):
    parts, bill, part = [], [], 0
    for _ in range(rng.randint(1, 6)):
        for bought in range(part, part + rng.choice([0, 1, 10_000])):
            parts.append(mode.unstocked_part(bought))
            part += 1

        parts.append(mode.unstocked_part(part))
        bill += [f"{part},{100_000 + rng.randrange(9)},1\n"] * rng.choice([1, 2, 20_000])
        part += 1

    parts += map(mode.unstocked_part, range(100_000, 100_000 + rng.choice([9, 10_000])))
    orders = [mode.order(rng.randrange(part), 1) for _ in range(rng.choice([1, 10_000]))]
    inputs = {name: [mode.header(name)] + rows for name, rows in zip(INPUTS, [parts, bill, orders])}

    if rng.random() < 0.4:
        for at in [rng.choice([0, rng.randrange(len(bill))]), rng.randrange(len(bill))]:
            inputs["bill"][1 + at] = bill[at].split(",")[0] + ",0,1\n"

    for name in rng.choices(INPUTS, [3, 3, 1], k=rng.choice([0, 1, 1, 2])):
        spoil(rng, inputs[name])

    return {name: "".join(lines) for name, lines in inputs.items()}


def spoil(rng, lines):
    if not lines:
        return

    at = rng.choice([0, 1, len(lines) - 1, *rng.choices(range(len(lines)), k=3)]) % len(lines)
    first, _, rest = lines[at].partition(",")
    kind = rng.randrange(7)
    if kind == 0:
        lines[at] = rng.choice(["x\n", f"{first},x\n", "7" * 200_000 + "\n"])
    elif kind == 1:
        lines[at] = f"{rng.choice([0, 50_000, 1 << 40])},{rest}"
    elif kind == 2:
        lines[at:at] = ["\n"] * 200_000
    elif kind == 3:
        del lines[at : at + rng.choice([1, 20_000])]
    elif kind == 4:
        del lines[at:]
    elif kind == 5:
        lines[at:] = [lines[at].rstrip("\n")]
    else:
        # This gives a part a lot size of 0, or an assembly only rows of 0.
        lines[:] = [line.replace(",1\n", ",0\n") if line == lines[at] else line for line in lines]


def check_drawn_inputs():
    for seed, (mode, cores) in itertools.product(range(DRAWS), MODES_AND_CORES):
        print(f"seed {seed}, a {mode.name} on {cores} cores", flush=True)
        inputs = draw_inputs(random.Random(seed), mode)
        expected = from_files(inputs, mode, cores)
        found = from_pipes(in_readme_order(inputs), mode, cores)
        assert found == expected, f"{found[::2]} isn't {expected[::2]}"


# These steps send the one order, for part 1, and the header of PARTS.
def order_and_parts_header(mode):
    yield "orders", mode.header("orders") + mode.order(1, 1)
    yield "orders", CLOSE
    yield "parts", mode.header("parts")


# Each part is followed by its one row.
def chain(mode):
    yield from order_and_parts_header(mode)
    yield "bill", mode.header("bill")
    for part in range(1, 100_000):
        yield "parts", mode.unstocked_part(part)
        yield "bill", f"{part},{1 if part in (5, 99_999) else part + 1},1\n"

    yield "parts", mode.unstocked_part(100_000)


def check_chain_with_components_ahead():
    for mode, cores in MODES_AND_CORES:
        print(f"two components that are ahead, a {mode.name} on {cores} cores", flush=True)
        found = from_pipes(chain(mode), mode, cores)
        assert found == (
            1,
            "",
            "sweep: bill:6: component 1 is listed ahead of its assembly 5\n"
            "sweep: bill:100000: component 1 is listed ahead of its assembly 99999\n",
        ), found


def early_wrong_header(mode):
    yield from order_and_parts_header(mode)
    yield "bill", "wrong\n"
    time.sleep(0.5)
    yield "bill", "1,2,1\n"
    yield "parts", mode.unstocked_part(1, lot=0)


# BILL's wrong header is read ahead. The writer has to live to send a mistake that comes sooner.
def check_early_wrong_header():
    for mode, cores in MODES_AND_CORES:
        print(f"a wrong header that's sent early, a {mode.name} on {cores} cores", flush=True)
        found = from_pipes(early_wrong_header(mode), mode, cores)
        assert found == (1, "", "sweep: parts:2: a lot size must be at least 1\n"), found


def unfinished_parts(mode, is_endless, has_ended):
    yield from order_and_parts_header(mode)
    yield "bill", mode.header("bill")
    yield "parts", mode.unstocked_part(1)
    yield "bill", "1,1,1\n"
    yield "parts", "x\n" * 100_000
    yield "bill", CLOSE
    while not has_ended.wait(0 if is_endless else None):
        yield "parts", "x\n" * 100_000


# Once the whole bill has been checked, the run ends, even if PARTS is silent or never stops.
def check_unfinished_parts():
    for (mode, cores), is_endless in itertools.product(MODES_AND_CORES, [False, True]):
        print(f"parts that don't end, a {mode.name} on {cores} cores", flush=True)
        has_ended = threading.Event()
        found = from_pipes(unfinished_parts(mode, is_endless, has_ended), mode, cores, has_ended)
        assert found == (1, "", "sweep: bill:2: part 1 is listed as a component of itself\n"), found


make_pipes()
check_chain_with_components_ahead()
check_drawn_inputs()
check_early_wrong_header()
check_unfinished_parts()
