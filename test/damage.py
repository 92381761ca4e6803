#!/usr/bin/env python3
# Damages the temporary files of the built program, $PROGRAM, while it runs. They have no names, so
# they're reached through /proc.
import os
import select
import subprocess
import sys

PARTS = range(1, 400_001)

if not os.path.exists("/proc/self/fd"):
    with open(os.environ["SKIP_FILE"], "w") as reason:
        reason.write("temporary files are reached through /proc")
    sys.exit(0)

os.mkdir("temp")
with open("parts", "w") as parts, open("bill", "w") as bill, open("orders", "w") as orders:
    parts.write("part,stock,lot\n" + "".join(f"{part},0,1\n" for part in PARTS))
    bill.write("assembly,component,quantity\n")
    orders.write("part,quantity\n" + "".join(f"{part},5\n" for part in PARTS))

expected = ("part,needed,stock,buy\n" + "".join(f"{part},5,0,5\n" for part in PARTS)).encode()


def start(cores, *arguments):
    command = [os.environ["PROGRAM"], *arguments, "--temp", "temp"]
    env = dict(os.environ, STET_CORES=str(cores))
    pipe = subprocess.PIPE
    return subprocess.Popen(command, stdin=pipe, stdout=pipe, stderr=pipe, env=env)


def temporary_files(program):
    links = [f"/proc/{program.pid}/fd/{fd}" for fd in os.listdir(f"/proc/{program.pid}/fd")]
    return [link for link in links if os.path.realpath(link).startswith(os.path.realpath("temp"))]


def damage(path, change):
    with open(path, "r+b") as file:
        data = bytearray(file.read())
        change(data)
        file.seek(0)
        file.write(data)
        file.truncate()


def change_last_byte(data):
    data[-1] ^= 0x40


# The header is printed once the list is finished, and the rest waits for it to be read.
def check_list(change, cores):
    with start(cores, "parts", "bill", "orders") as program:
        assert select.select([program.stdout], [], [], 120)[0], "nothing was printed"
        [path] = temporary_files(program)
        damage(path, change)
        listed = program.stdout.read()

    assert expected.startswith(listed), f"the list is wrong, and ends {listed[-30:]}"
    assert program.returncode == 101, f"it exited with {program.returncode}"


check_list(change_last_byte, cores=4)
