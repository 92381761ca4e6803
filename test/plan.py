#!/usr/bin/env python3
# Runs the built program, $PROGRAM, with --plan on large inputs. Each plan has to be right, the same
# in any memory, and within what README.md allows, with --by-date too. The argument is the number of
# rows in the bill that has a year of weekly orders.
import collections
import datetime
import os
import random
import resource
import subprocess
import sys
import time
import zlib

ROWS = int(sys.argv[1]) if len(sys.argv) > 1 else 40_000
ALLOWANCE = 24  # on top of --memory, in MB
DATES = [str(datetime.date(2000, 1, 1) + datetime.timedelta(day)) for day in range(36_525)]
NEW_YEAR = DATES.index("2027-01-04")
HEADER = "part,due,needed,stock,buy,order_by\n"

if not os.path.exists("/proc/self/status"):
    with open(os.environ["SKIP_FILE"], "w") as reason:
        reason.write("memory is measured through /proc")
    sys.exit(0)

rng = random.Random(1)
os.mkdir("temp")


def write(name, header, rows):
    with open(name, "w") as file:
        file.write(header + "\n")
        file.writelines(",".join(map(str, row)) + "\n" for row in rows)


def write_inputs(parts, bill, orders):
    write("parts", "part,stock,lot,lead", parts)
    write("bill", "assembly,component,quantity", bill)
    write("orders", "part,quantity,due", ((part, count, DATES[day]) for part, count, day in orders))


def checksum_of(lines):
    checksum = zlib.crc32(HEADER.encode())
    for line in lines:
        checksum = zlib.crc32(line.encode(), checksum)
    return checksum


def plain_plan(parts, bill, orders):
    needs, rows = collections.defaultdict(collections.Counter), collections.defaultdict(list)
    for part, quantity, day in orders:
        needs[part][day] += quantity
    for assembly, component, quantity in bill:
        rows[assembly].append((component, quantity))

    for part, stock, lot, lead in parts:
        for day, needed in sorted(needs.pop(part, {}).items()):
            ordered = (max(needed - stock, 0) + lot - 1) // lot * lot
            if ordered > 0 and part in rows:
                for component, quantity in rows[part]:
                    needs[component][day - lead] += ordered * quantity
            elif ordered > 0:
                yield f"{part},{DATES[day]},{needed},{stock},{ordered},{DATES[day - lead]}\n"
            stock += ordered - needed


# An empty order_by is just a line break, and has to come last.
def place_by_date(line):
    fields = line.split(",")
    return fields[-1] == "\n", fields[-1], int(fields[0]), fields[1]


# Returns a checksum of the plan. The peak is read while the program waits to print more.
def run(name, memory_mb, *options):
    command = [os.environ["PROGRAM"], "parts", "bill", "orders", "--plan", f"-m{memory_mb}M"]
    peak, checksum, start = 0, 0, time.monotonic()
    with subprocess.Popen(
        command + ["--temp", "temp", *options],
        stdout=subprocess.PIPE,
        env=dict(os.environ, STET_CORES="64", TMPDIR="missing"),
        preexec_fn=lambda: resource.setrlimit(resource.RLIMIT_NOFILE, (256, 256)),
    ) as program:
        while piece := program.stdout.read(1 << 18):
            checksum = zlib.crc32(piece, checksum)
            with open(f"/proc/{program.pid}/status") as status:
                for line in status:
                    if line.startswith("VmHWM:"):
                        peak = int(line.split()[1]) / 1024

    seconds = time.monotonic() - start
    print(f"{name},", *options, f"{memory_mb}M: {peak:.1f} MB, {seconds:.1f} s", flush=True)
    assert program.returncode == 0 and os.listdir("temp") == []
    assert 0 < peak <= memory_mb + ALLOWANCE, "that's too much memory"
    return checksum


def check(name, lines):
    lines = list(lines)
    expected, by_date = checksum_of(lines), checksum_of(sorted(lines, key=place_by_date))
    for memory_mb in [1, 16, 66]:
        assert run(name, memory_mb) == expected, "the plan is wrong"

    for memory_mb in [1, 16]:
        assert run(name, memory_mb, "--by-date") == by_date, "the plan by date is wrong"


def check_against_plain(name, parts, bill, orders):
    write_inputs(parts, bill, orders)
    check(name, plain_plan(parts, bill, orders))


# There are five levels. An assembly has five rows, and a tenth of the products are ordered weekly.
def weekly_factory():
    level, first = ROWS // 20, 10_000_000
    numbers = range(first, first + 5 * level)
    parts = [(part, rng.randrange(50), rng.randint(1, 12), rng.randrange(22)) for part in numbers]
    bill = [
        (part, numbers[(index // level + 1) * level + rng.randrange(level)], rng.randint(1, 4))
        for index, part in enumerate(numbers[:-level])
        for _ in range(5)
    ]
    weeks = range(NEW_YEAR, NEW_YEAR + 364, 7)
    orders = [(part, rng.randint(1, 20), day) for day in weeks for part in numbers[:level:10]]
    return parts, bill, orders


# This takes less time and memory than the plain plan, which can't do a giant bill.
def check_against_list(name, parts, bill, orders):
    write_inputs(parts, bill, orders)
    assert len({run(name, memory_mb) for memory_mb in [1, 16, 256]}) == 1, "the plans differ"
    write("undated_parts", "part,stock,lot", (row[:3] for row in parts))
    write("undated_orders", "part,quantity", (row[:2] for row in orders))
    listed = bought("undated_parts", "undated_orders", 3)
    assert bought("parts", "orders", 4, "--plan") == listed, "the plan doesn't add up to the list"


def printed_lines(parts, orders, *options):
    command = [os.environ["PROGRAM"], parts, "bill", orders, "--temp", "temp", *options]
    with subprocess.Popen(command, stdout=subprocess.PIPE, text=True) as program:
        program.stdout.readline()
        yield from program.stdout

    assert program.returncode == 0


def bought(parts, orders, column, *options):
    totals = collections.Counter()
    for line in printed_lines(parts, orders, *options):
        fields = line.split(",")
        totals[fields[0]] += int(fields[column])

    assert totals
    return totals


# A giant plan can't be sorted here, so its lines are compared by the sum of their hashes.
def check_by_date(name, *options):
    run(name, 1, "--by-date", *options)
    difference, last = sum(map(hash, printed_lines("parts", "orders", "--plan", *options))), ()
    for line in printed_lines("parts", "orders", "--plan", "--by-date", *options):
        place = place_by_date(line)
        assert last < place, f"{line} is out of order"
        difference, last = difference - hash(line), place

    assert last and difference == 0, "the lines aren't the plan's"


factory = weekly_factory()
check_against_list("weekly orders", *factory)
check_by_date("weekly orders")
if ROWS <= 1_000_000:
    check_by_date("weekly orders", "--all")
    assert run("weekly orders", 1) == checksum_of(plain_plan(*factory)), "the plan is wrong"

# Part 0 is needed on every date, in quantities that make its schedule as large as any can be.
check_against_plain(
    "every date",
    [(part, 3, 2, 0) for part in range(12)],
    [(0, part, 1) for part in range(1, 10)] + [(8, 11, 0), (8, 10, 1), (9, 10, 1)],
    [(0, (1 << 61) + rng.randrange(9), day) for day in reversed(range(len(DATES)))],
)

# One assembly has four million rows, which is enough for runs to be merged.
components = range(1, 100_001)
write_inputs(
    ((part, 0, 1, 1) for part in range(components.stop)),
    ((0, 1 + row * 7919 % len(components), 2) for row in range(40 * len(components))),
    [(0, 5, 10), (0, 7, 20)],
)
check(
    "one assembly",
    (
        f"{part},{DATES[day - 1]},{80 * made},0,{80 * made},{DATES[day - 2]}\n"
        for part in components
        for made, day in [(5, 10), (7, 20)]
    ),
)

# The orders fill the queue's heap and leave many runs open. Then a chain of parts that are needed
# on every date fills the room for schedules. Each has one in stock, so that no two are the same.
LAST, NEED = 200, 100 << 50
write_inputs(
    ((part, int(part < LAST), 1, 0) for part in range(LAST + 1)),
    ((part, part + 1, 1) for part in range(LAST)),
    ((0, NEED // 100, day) for _ in range(100) for day in range(len(DATES))),
)
needs = [NEED - LAST] + [NEED] * (len(DATES) - 1)
check("full queue", (f"{LAST},{date},{need},0,{need},{date}\n" for date, need in zip(DATES, needs)))
