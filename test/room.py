#!/usr/bin/env python3
# Holds the room that a plan takes in --temp, with the built program, $PROGRAM, to README.md's rule.
# The argument is the number of orders.
import contextlib
import os
import random
import subprocess
import sys

from harness import INPUTS, PROGRAM, TEMP, skip_without_proc, temporary_files, write_plan_inputs

ORDERS = int(sys.argv[1]) if len(sys.argv) > 1 else 4_000_000
EVERY_WAY = [["-m1M"], ["-m1M", "--all"], ["-m1M", "--by-date"], ["-m1M", "--all", "--by-date"]]


# README.md's rule. `made_dates` adds up, for each row, the dates on which its assembly is made.
def allowed(plan_bytes, orders, rows, made_dates, options):
    copies = 2 if "--by-date" in options else 1
    return (copies * plan_bytes + 80 * orders + 80 * rows + 20 * made_dates) * 1.01 + 1e6


def room_in_use(program):
    used = 0
    with contextlib.suppress(OSError):  # A file was closed meanwhile, so this look comes out low.
        for path in temporary_files(program):
            used += -(-os.stat(path).st_size // 4096) * 4096

    return used


# Returns the most room that was seen in use, and the size of the plan.
def measure(options):
    command = [PROGRAM, *INPUTS, "--plan", "--temp", TEMP]
    peak = 0
    with open("plan", "w") as plan, subprocess.Popen(command + options, stdout=plan) as program:
        while program.poll() is None:
            peak = max(peak, room_in_use(program))

    assert program.returncode == 0
    return peak, os.path.getsize("plan")


# No part has any lead, and each lot is 1.
def expect_room(name, stocks, bill, orders, made_dates, runs):
    write_plan_inputs(((*stocked, 1, 0) for stocked in enumerate(stocks)), bill, orders)
    with open("orders") as file:
        order_count = sum(1 for _ in file) - 1

    for options in runs:
        peak, plan_bytes = measure(options)
        limit = allowed(plan_bytes, order_count, len(bill), made_dates, options)
        print(f"{name},", *options, f"took {peak:,} of {limit:,.0f} bytes", flush=True)
        assert peak <= limit, "that's too much room"
        assert peak > 0 or limit < 50e6, "the temporary files weren't seen"


# Part 0 goes into each assembly, and each of those into the same components, which are bought or
# all in stock. One large order and one long gap make the schedules as wide as any can be.
def expect_factory_room(assemblies, components, dates, repeats, is_bought, runs):
    first = 1 + assemblies
    days = [0] + list(range(300, 300 + dates - 1))
    bill = [(0, part, 1 + part % 2) for part in range(1, first)]
    bill += [(part, first + part + row, 1) for part in range(1, first) for row in range(components)]
    expect_room(
        f"{assemblies} assemblies of {components} rows, with {repeats} orders on {dates} dates",
        [0] * first + [0 if is_bought else (1 << 63) - 1] * (first + components),
        bill,
        [(0, 1 << 56, 0)] + [(0, 1, day) for _ in range(repeats) for day in days],
        len(bill) * dates,
        runs,
    )


# This is enough orders for runs to be merged in 1M.
def check_many_orders():
    expect_room(
        "a year of orders for ten parts",
        stocks=[0] * 10,
        bill=[(part // 2, 5 + part % 5, 1) for part in range(10)],
        orders=((order % 5, 1, 10_000 + order % 364) for order in range(ORDERS)),
        made_dates=10 * 364,
        runs=[["-m1M"], ["-m16M"]],
    )


# They fill enough runs to be merged.
def check_wide_schedules():
    expect_factory_room(5000, components=1, dates=3000, repeats=1, is_bought=False, runs=[["-m1M"]])


def check_mostly_printed_lines():
    expect_factory_room(1, components=100, dates=30_000, repeats=1, is_bought=True, runs=EVERY_WAY)


def check_drawn_factories():
    for seed in range(12):
        rng = random.Random(seed)
        assemblies, components = rng.randint(1, 2000), rng.randint(1, 100)
        dates = rng.choice([1, 12, 100])
        repeats = rng.choice([1, 300_000 // dates])
        expect_factory_room(assemblies, components, dates, repeats, rng.random() < 0.5, EVERY_WAY)


skip_without_proc("files that have no names are measured through /proc")
os.mkdir(TEMP)
check_many_orders()
check_wide_schedules()
check_mostly_printed_lines()
check_drawn_factories()
