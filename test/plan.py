#!/usr/bin/env python3
# Runs the built program, $PROGRAM, with --plan on large inputs. Each plan has to be right, the same
# in any memory, and within what README.md allows, with --by-date too. The argument is the number of
# rows in the bill that has a year of weekly orders.
import collections
import os
import random
import subprocess
import sys
import time
import zlib

from harness import DATES, LIST, PROGRAM, TEMP
from harness import measure_memory, on_cores, skip_without_proc, write_plan_inputs, write_rows

ROWS = int(sys.argv[1]) if len(sys.argv) > 1 else 40_000
ALLOWANCE = 24  # on top of --memory, in MB
NEW_YEAR = DATES.index("2027-01-04")
HEADER = "part,due,needed,stock,buy,order_by\n"

rng = random.Random(1)


def checksum_of(lines):
    checksum = zlib.crc32(HEADER.encode())
    for line in lines:
        checksum = zlib.crc32(line.encode(), checksum)
    return checksum


def plain_plan(parts, bill, orders):
    needs, rows = collections.defaultdict(collections.Counter), collections.defaultdict(list)
    for part, quantity, day in orders:
        needs[part][day] += quantity
    for assembly, component, quantity in bill:
        rows[assembly].append((component, quantity))

    for part, stock, lot, lead in parts:
        for day, needed in sorted(needs.pop(part, {}).items()):
            ordered = (max(needed - stock, 0) + lot - 1) // lot * lot
            if ordered > 0 and part in rows:
                for component, quantity in rows[part]:
                    needs[component][day - lead] += ordered * quantity
            elif ordered > 0:
                yield f"{part},{DATES[day]},{needed},{stock},{ordered},{DATES[day - lead]}\n"
            stock += ordered - needed


# An empty order_by is just a line break, and has to come last.
def place_by_date(line):
    fields = line.split(",")
    return fields[-1] == "\n", fields[-1], int(fields[0]), fields[1]


# Holds a run to its memory, and returns a checksum of its plan.
def run(name, memory_mb, *options):
    start = time.monotonic()
    peak, checksum = measure_memory(
        ["--plan", f"-m{memory_mb}M", "--temp", TEMP, *options],
        dict(on_cores(64), TMPDIR="missing"),
        max_files=256,
    )
    seconds = time.monotonic() - start
    print(f"{name},", *options, f"{memory_mb}M: {peak:.1f} MB, {seconds:.1f} s", flush=True)
    assert os.listdir(TEMP) == [], "temporary files were left behind"
    assert peak <= memory_mb + ALLOWANCE, "that's too much memory"
    return checksum


def expect_plan(name, lines):
    lines = list(lines)
    expected, by_date = checksum_of(lines), checksum_of(sorted(lines, key=place_by_date))
    for memory_mb in [1, 16, 66]:
        assert run(name, memory_mb) == expected, "the plan is wrong"

    for memory_mb in [1, 16]:
        assert run(name, memory_mb, "--by-date") == by_date, "the plan by date is wrong"


# There are five levels. An assembly has five rows, and a tenth of the products are ordered weekly.
def weekly_factory():
    level, first = ROWS // 20, 10_000_000
    numbers = range(first, first + 5 * level)
    parts = [(part, rng.randrange(50), rng.randint(1, 12), rng.randrange(22)) for part in numbers]
    bill = [
        (part, numbers[(index // level + 1) * level + rng.randrange(level)], rng.randint(1, 4))
        for index, part in enumerate(numbers[:-level])
        for _ in range(5)
    ]
    weeks = range(NEW_YEAR, NEW_YEAR + 364, 7)
    orders = [(part, rng.randint(1, 20), day) for day in weeks for part in numbers[:level:10]]
    return parts, bill, orders


def printed_lines(parts, orders, *options):
    command = [PROGRAM, parts, "bill", orders, "--temp", TEMP, *options]
    with subprocess.Popen(command, stdout=subprocess.PIPE, text=True) as program:
        program.stdout.readline()
        yield from program.stdout

    assert program.returncode == 0


def bought(parts, orders, column, *options):
    totals = collections.Counter()
    for line in printed_lines(parts, orders, *options):
        fields = line.split(",")
        totals[fields[0]] += int(fields[column])

    assert totals
    return totals


# This takes less time and memory than the plain plan, which can't do a giant bill.
def compare_with_list(name, parts, orders):
    assert len({run(name, memory_mb) for memory_mb in [1, 16, 256]}) == 1, "the plans differ"
    write_rows("undated_parts", LIST.header("parts"), (row[:3] for row in parts))
    write_rows("undated_orders", LIST.header("orders"), (row[:2] for row in orders))
    listed = bought("undated_parts", "undated_orders", 3)
    assert bought("parts", "orders", 4, "--plan") == listed, "the plan doesn't add up to the list"


# A giant plan can't be sorted here, so its lines are compared by the sum of their hashes.
def compare_by_date(name, *options):
    run(name, 1, "--by-date", *options)
    difference, last = sum(map(hash, printed_lines("parts", "orders", "--plan", *options))), ()
    for line in printed_lines("parts", "orders", "--plan", "--by-date", *options):
        place = place_by_date(line)
        assert last < place, f"{line} is out of order"
        difference, last = difference - hash(line), place

    assert last and difference == 0, "the lines aren't the plan's"


def check_weekly_orders():
    name, (parts, bill, orders) = "weekly orders", weekly_factory()
    write_plan_inputs(parts, bill, orders)
    compare_with_list(name, parts, orders)
    compare_by_date(name)
    if ROWS <= 1_000_000:
        compare_by_date(name, "--all")
        assert run(name, 1) == checksum_of(plain_plan(parts, bill, orders)), "the plan is wrong"


# Part 0 is needed on every date, in quantities that make its schedule as large as any can be.
def check_every_date():
    parts = [(part, 3, 2, 0) for part in range(12)]
    bill = [(0, part, 1) for part in range(1, 10)] + [(8, 11, 0), (8, 10, 1), (9, 10, 1)]
    orders = [(0, (1 << 61) + rng.randrange(9), day) for day in reversed(range(len(DATES)))]
    write_plan_inputs(parts, bill, orders)
    expect_plan("every date", plain_plan(parts, bill, orders))


# One assembly has four million rows, which is enough for runs to be merged.
def check_one_assembly():
    components = range(1, 100_001)
    write_plan_inputs(
        ((part, 0, 1, 1) for part in range(components.stop)),
        ((0, 1 + row * 7919 % len(components), 2) for row in range(40 * len(components))),
        [(0, 5, 10), (0, 7, 20)],
    )
    lines = (
        f"{part},{DATES[day - 1]},{80 * made},0,{80 * made},{DATES[day - 2]}\n"
        for part in components
        for made, day in [(5, 10), (7, 20)]
    )
    expect_plan("one assembly", lines)


# The orders fill the queue's heap and leave many runs open. Then a chain of parts that are needed
# on every date fills the room for schedules. Each has one in stock, so that no two are the same.
def check_full_queue():
    last, daily = 200, 100 << 50
    write_plan_inputs(
        ((part, int(part < last), 1, 0) for part in range(last + 1)),
        ((part, part + 1, 1) for part in range(last)),
        ((0, daily // 100, day) for _ in range(100) for day in range(len(DATES))),
    )
    needs = [daily - last] + [daily] * (len(DATES) - 1)
    lines = (f"{last},{date},{need},0,{need},{date}\n" for date, need in zip(DATES, needs))
    expect_plan("full queue", lines)


skip_without_proc("memory is measured through /proc")
os.mkdir(TEMP)
check_weekly_orders()
check_every_date()
check_one_assembly()
check_full_queue()
