#!/usr/bin/env python3
# Feeds the built program, $PROGRAM, valid inputs through named pipes. A pipe can only be read from
# front to back, its pieces end anywhere in a line, and a writer may open its pipes in any order.
import itertools
import random

from harness import INPUTS, LIST, PLAN
from writer import CLOSE, OPEN_ALL, make_pipes, run_with_writer

ASSEMBLIES = 40_000
TURN_LINES = 200

rng = random.Random(1)


# The first assembly is made of the last part, the second of the one before, and so on.
def input_lines(mode):
    rows = {
        "parts": [mode.unstocked_part(part, lead=1) for part in range(2 * ASSEMBLIES)],
        "bill": [f"{part},{2 * ASSEMBLIES - 1 - part},3\n" for part in range(ASSEMBLIES)],
        "orders": [mode.order(part, part + 1) for part in range(ASSEMBLIES)],
    }
    return {
        name: [mode.header(name)] + [row.replace("\n", "\r\n") for row in rows[name]]
        for name in INPUTS
    }


def expected_output(mode):
    needs = [(ASSEMBLIES + index, 3 * (ASSEMBLIES - index)) for index in range(ASSEMBLIES)]
    if not mode.is_plan:
        return "part,needed,stock,buy\n" + "".join(f"{part},{n},0,{n}\n" for part, n in needs)

    lines = (f"{part},2027-03-14,{n},0,{n},2027-03-13\n" for part, n in needs)
    return "part,due,needed,stock,buy,order_by\n" + "".join(lines)


# The writer first opens the pipes in `opening`, and gives each `early_lines`. It opens any other
# only when it has to write to it, so the run would hang if it waited for anything too soon. After
# the orders, PARTS and BILL take turns. BILL isn't kept ahead, but each turn fits in a pipe.
def steps_in_turns(lines, opening, early_lines):
    sent = dict.fromkeys(INPUTS, 0)

    def send_through(name, end):
        if sent[name] >= len(lines[name]):
            return

        yield name, ""
        text = "".join(lines[name][sent[name] : end])
        while text:
            size = 1 + rng.randrange(3000)
            yield name, text[:size]
            text = text[size:]

        sent[name] = end
        if end >= len(lines[name]):
            yield name, CLOSE

    for name in opening:
        yield from send_through(name, early_lines)

    yield from send_through("orders", len(lines["orders"]))
    for end in range(1 + TURN_LINES, len(lines["parts"]) + TURN_LINES, TURN_LINES):
        yield from send_through("parts", end)
        yield from send_through("bill", end)


def check_every_opening(mode, core_counts):
    lines, expected = input_lines(mode), expected_output(mode)
    openings = [names for count in range(4) for names in itertools.permutations(INPUTS, count)]
    for opening, early, cores in itertools.product(openings, [0, 1, 1 + TURN_LINES], core_counts):
        print(f"a {mode.name}, {early} lines ahead in {opening}, on {cores} cores", flush=True)
        steps = steps_in_turns(lines, opening, early)
        exit_code, output, errors = run_with_writer(steps, [*mode.options, "--memory", "1M"], cores)
        assert exit_code == 0, errors
        assert output == expected, f"the {mode.name} is wrong"


# Python's `with` opens all its pipes before it writes to any. Short texts are only sent as it
# closes them, which it does in reverse.
def check_opening_all_first():
    steps = list(OPEN_ALL)
    for name, rows in [("orders", "1,5\n"), ("bill", "1,2,3\n"), ("parts", "1,0,1\n2,0,1\n")]:
        steps += [(name, LIST.header(name) + rows), (name, CLOSE)]

    found = run_with_writer(steps, [], cores=4)
    assert found == (0, "part,needed,stock,buy\n2,15,0,15\n", ""), found


make_pipes()
check_every_opening(LIST, core_counts=[1, 2, 4])
check_every_opening(PLAN, core_counts=[4])
check_opening_all_first()
