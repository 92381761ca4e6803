#!/usr/bin/env python3
# Measures the peak memory of the built program, $PROGRAM, against what README.md allows. The
# argument is the number of rows in each bill.
import random
import sys

from harness import LIST, measure_memory, on_cores, skip_without_proc, write_lines

ROWS = int(sys.argv[1]) if len(sys.argv) > 1 else 10_000_000
ASSEMBLIES = ROWS // 10

# What's allowed on top of --memory in MB, by the number of cores.
USUAL = {1: 6, 4: 20}
SHORT_LINES = {1: 8, 4: 56}

rng = random.Random(1)


# The first half of the parts are assemblies, and each has ten components from the second half.
def write_inputs(spacing):
    assemblies = range(0, ASSEMBLIES * spacing, spacing)
    components = range(ASSEMBLIES * spacing, 2 * ASSEMBLIES * spacing, spacing)
    parts = range(0, components.stop, spacing)
    write_lines("parts", LIST.header("parts"), (f"{part},3,2\n" for part in parts))

    ordered = rng.choices(assemblies, k=ASSEMBLIES)
    write_lines("orders", LIST.header("orders"), (f"{part},9\n" for part in ordered))

    endings = [f",{part},2\n" for part in rng.choices(components, k=500_000)]
    groups = [[""] + endings[at : at + 10] for at in range(0, len(endings), 10)]
    rows = (str(part).join(rng.choice(groups)) for part in assemblies)
    write_lines("bill", LIST.header("bill"), rows)


# The pages that are read ahead take the most room when their lines are as short as can be, and one
# large quantity keeps them from being packed.
def write_short_lines():
    parts = range(100_000)
    write_lines("parts", LIST.header("parts"), map(LIST.unstocked_part, parts))

    orders = [LIST.order(part, 1) for part in parts] + ["3,1\n" * ROWS]
    write_lines("orders", LIST.header("orders"), orders)

    rows = ["1,2,3\n" * 10_000 + f"1,2,{1 << 32}\n"] * (ROWS // 10_000)
    write_lines("bill", LIST.header("bill"), ["\n" * 20_000_000] + rows)


def measure(memory_mb, cores, max_files=None):
    return measure_memory([f"-m{memory_mb}M", "--temp", "."], on_cores(cores), max_files)


def check_allowance(name, allowance):
    checksums = set()
    for memory_mb, cores in [(1, 4), (16, 4), (64, 4), (16, 1), (16, 64)]:
        peak, checksum = measure(memory_mb, cores)
        checksums.add(checksum)
        print(f"{name}, {memory_mb}M, {cores} cores: {peak:.1f} MB", flush=True)
        assert peak <= memory_mb + allowance[min(cores, 4)], "that's too much memory"

    assert len(checksums) == 1, "the list depends on the memory or the cores"


# However large the machine is, a run keeps to its memory and to about 240 open files.
def check_every_machine():
    checksums = set()
    for cores in [1, 2, 3, 4, 5, 8, 16, 32, 128, 256]:
        peak, checksum = measure(16, cores, max_files=256)
        checksums.add(checksum)
        print(f"{cores} cores: {peak:.1f} MB", flush=True)
        assert peak <= 16 + USUAL[4], "that's too much memory"

    assert len(checksums) == 1, "the list depends on the cores"


def check_usual_bills():
    for spacing in [1, 1000, 1_000_003]:
        write_inputs(spacing)
        if spacing == 1:
            check_every_machine()
        check_allowance(f"parts {spacing} apart", USUAL)


def check_short_lines():
    write_short_lines()
    check_allowance("short lines", SHORT_LINES)


skip_without_proc("memory is measured through /proc")
check_usual_bills()
check_short_lines()
