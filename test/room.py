#!/usr/bin/env python3
# Holds the room that a plan takes in --temp, with the built program, $PROGRAM, to README.md's rule.
# The argument is the number of orders.
import datetime
import os
import random
import subprocess
import sys

ORDERS = int(sys.argv[1]) if len(sys.argv) > 1 else 4_000_000
DATES = [str(datetime.date(2000, 1, 1) + datetime.timedelta(day)) for day in range(36_525)]

if not os.path.exists("/proc/self/fd"):
    with open(os.environ["SKIP_FILE"], "w") as reason:
        reason.write("files that have no names are measured through /proc")
    sys.exit(0)

os.mkdir("temp")


# README.md's rule. `made_dates` adds up, for each row, the dates on which its assembly is made.
def allowed(plan_bytes, orders, rows, made_dates, options):
    copies = 2 if "--by-date" in options else 1
    return (copies * plan_bytes + 80 * orders + 80 * rows + 20 * made_dates) * 1.01 + 1e6


def write(name, header, rows):
    with open(name, "w") as file:
        file.write(header + "\n")
        file.writelines(",".join(map(str, row)) + "\n" for row in rows)


def room_in_use(pid):
    used, folder = 0, os.path.realpath("temp") + "/"
    try:
        for number in os.listdir(f"/proc/{pid}/fd"):
            path = f"/proc/{pid}/fd/{number}"
            if os.readlink(path).startswith(folder):
                used += -(-os.stat(path).st_size // 4096) * 4096
    except OSError:
        pass  # A file was closed meanwhile, so this look comes out low.

    return used


# Returns the most room that was seen in use, and the size of the plan.
def measure(options):
    command = [os.environ["PROGRAM"], "parts", "bill", "orders", "--plan", "--temp", "temp"]
    peak = 0
    with open("plan", "w") as plan, subprocess.Popen(command + options, stdout=plan) as program:
        while program.poll() is None:
            peak = max(peak, room_in_use(program.pid))

    assert program.returncode == 0
    return peak, os.path.getsize("plan")


# No part has any lead, and each lot is 1.
def check(name, stocks, bill, orders, made_dates, runs):
    write("parts", "part,stock,lot,lead", ((*stocked, 1, 0) for stocked in enumerate(stocks)))
    write("bill", "assembly,component,quantity", bill)
    write("orders", "part,quantity,due", ((part, count, DATES[day]) for part, count, day in orders))
    with open("orders") as file:
        order_count = sum(1 for _ in file) - 1

    for options in runs:
        peak, plan_bytes = measure(options)
        limit = allowed(plan_bytes, order_count, len(bill), made_dates, options)
        print(f"{name},", *options, f"took {peak:,} of {limit:,.0f} bytes", flush=True)
        assert peak <= limit, "that's too much room"
        assert peak > 0 or limit < 50e6, "the temporary files weren't seen"


# This is enough orders for runs to be merged in 1M.
check(
    "a year of orders for ten parts",
    [0] * 10,
    [(part // 2, 5 + part % 5, 1) for part in range(10)],
    ((order % 5, 1, 10_000 + order % 364) for order in range(ORDERS)),
    10 * 364,
    [["-m1M"], ["-m16M"]],
)


# Part 0 goes into each assembly, and each of those into the same components, which are bought or
# all in stock. One large order and one long gap make the schedules as wide as any can be.
def check_factory(assemblies, components, dates, repeats, is_bought, runs):
    first = 1 + assemblies
    days = [0] + list(range(300, 300 + dates - 1))
    bill = [(0, part, 1 + part % 2) for part in range(1, first)]
    bill += [(part, first + part + row, 1) for part in range(1, first) for row in range(components)]
    check(
        f"{assemblies} assemblies of {components} rows, with {repeats} orders on {dates} dates",
        [0] * first + [0 if is_bought else (1 << 63) - 1] * (first + components),
        bill,
        [(0, 1 << 56, 0)] + [(0, 1, day) for _ in range(repeats) for day in days],
        len(bill) * dates,
        runs,
    )


EVERY_WAY = [["-m1M"], ["-m1M", "--all"], ["-m1M", "--by-date"], ["-m1M", "--all", "--by-date"]]

# In the first, wide schedules fill enough runs to be merged. The second is nearly all plan.
check_factory(5000, 1, 3000, 1, False, [["-m1M"]])
check_factory(1, 100, 30_000, 1, True, EVERY_WAY)

for seed in range(12):
    rng = random.Random(seed)
    assemblies, components = rng.randint(1, 2000), rng.randint(1, 100)
    dates = rng.choice([1, 12, 100])
    repeats = rng.choice([1, 300_000 // dates])
    check_factory(assemblies, components, dates, repeats, rng.random() < 0.5, EVERY_WAY)
