#!/usr/bin/env python3
# Measures the peak memory of the built program, $PROGRAM, against what README.md allows. The
# argument is the number of rows in each bill.
import os
import random
import resource
import subprocess
import sys
import zlib

ROWS = int(sys.argv[1]) if len(sys.argv) > 1 else 10_000_000
ASSEMBLIES = ROWS // 10

# What's allowed on top of --memory in MB, by the number of cores.
USUAL = {1: 6, 4: 20}
SHORT_LINES = {1: 8, 4: 56}

if not os.path.exists("/proc/self/status"):
    with open(os.environ["SKIP_FILE"], "w") as reason:
        reason.write("memory is measured through /proc")
    sys.exit(0)

rng = random.Random(1)


# The first half of the parts are assemblies, and each has ten components from the second half.
def write_inputs(spacing):
    assemblies = range(0, ASSEMBLIES * spacing, spacing)
    components = range(ASSEMBLIES * spacing, 2 * ASSEMBLIES * spacing, spacing)
    with open("parts", "w") as parts:
        parts.write("part,stock,lot\n")
        parts.writelines(f"{part},3,2\n" for part in range(0, components.stop, spacing))

    with open("orders", "w") as orders:
        orders.write("part,quantity\n")
        orders.writelines(f"{part},9\n" for part in rng.choices(assemblies, k=ASSEMBLIES))

    endings = [f",{part},2\n" for part in rng.choices(components, k=500_000)]
    groups = [[""] + endings[at : at + 10] for at in range(0, len(endings), 10)]
    with open("bill", "w") as bill:
        bill.write("assembly,component,quantity\n")
        bill.writelines(str(part).join(rng.choice(groups)) for part in assemblies)


# The pages that are read ahead take the most room when their lines are as short as can be, and one
# large quantity keeps them from being packed.
def write_short_lines():
    parts = range(100_000)
    with open("parts", "w") as file:
        file.write("part,stock,lot\n" + "".join(f"{part},0,1\n" for part in parts))

    with open("orders", "w") as file:
        file.write("part,quantity\n" + "".join(f"{part},1\n" for part in parts))
        file.write("3,1\n" * ROWS)

    with open("bill", "w") as file:
        file.write("assembly,component,quantity\n" + "\n" * 20_000_000)
        file.writelines([("1,2,3\n" * 10_000 + f"1,2,{1 << 32}\n")] * (ROWS // 10_000))


# Returns the peak in MB, and a checksum of the list. The peak that `wait4` gives would include this
# script's own, so it's read from /proc while the program waits to print more.
def measure(memory_mb, cores, max_files=None):
    command = [os.environ["PROGRAM"], "parts", "bill", "orders", f"-m{memory_mb}M", "--temp", "."]
    env = dict(os.environ, STET_CORES=str(cores))
    peak, checksum = 0, 0

    def limit():
        if max_files:
            resource.setrlimit(resource.RLIMIT_NOFILE, (max_files, max_files))

    with subprocess.Popen(command, stdout=subprocess.PIPE, env=env, preexec_fn=limit) as program:
        while piece := program.stdout.read(1 << 16):
            checksum = zlib.crc32(piece, checksum)
            with open(f"/proc/{program.pid}/status") as status:
                for line in status:
                    if line.startswith("VmHWM:"):
                        peak = int(line.split()[1]) / 1024

    assert program.returncode == 0 and peak > 0
    return peak, checksum


def check(name, allowance):
    checksums = set()
    for memory_mb, cores in [(1, 4), (16, 4), (64, 4), (16, 1), (16, 64)]:
        peak, checksum = measure(memory_mb, cores)
        checksums.add(checksum)
        print(f"{name}, {memory_mb}M, {cores} cores: {peak:.1f} MB", flush=True)
        assert peak <= memory_mb + allowance[min(cores, 4)], "that's too much memory"

    assert len(checksums) == 1, "the list depends on the memory or the cores"


# However large the machine is, a run keeps to its memory and to about 240 open files.
def check_every_machine():
    checksums = set()
    for cores in [1, 2, 3, 4, 5, 8, 16, 32, 128, 256]:
        peak, checksum = measure(16, cores, max_files=256)
        checksums.add(checksum)
        print(f"{cores} cores: {peak:.1f} MB", flush=True)
        assert peak <= 16 + USUAL[4], "that's too much memory"

    assert len(checksums) == 1, "the list depends on the cores"


for spacing in [1, 1000, 1_000_003]:
    write_inputs(spacing)
    if spacing == 1:
        check_every_machine()
    check(f"parts {spacing} apart", USUAL)

write_short_lines()
check("short lines", SHORT_LINES)
