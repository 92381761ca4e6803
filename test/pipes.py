#!/usr/bin/env python3
# Feeds the built program, $PROGRAM, all three inputs through named pipes, from one writer. A pipe
# can only be read from front to back, and its pieces end anywhere in a line.
import os
import random
import subprocess
import threading

ASSEMBLIES = 40_000
HEADERS = {
    "parts": "part,stock,lot\n",
    "bill": "assembly,component,quantity\n",
    "orders": "part,quantity\n",
}

rng = random.Random(1)
parts = [f"{part},0,1\r\n" for part in range(2 * ASSEMBLIES)]
bill = [f"{part},{2 * ASSEMBLIES - 1 - part},3\r\n" for part in range(ASSEMBLIES)]
orders = [f"{part},{part + 1}\r\n" for part in range(ASSEMBLIES)]
expected = "part,needed,stock,buy\n" + "".join(
    f"{ASSEMBLIES + index},{3 * (ASSEMBLIES - index)},0,{3 * (ASSEMBLIES - index)}\n"
    for index in range(ASSEMBLIES)
)


def write_in_pieces(pipe, lines):
    text = "".join(lines).encode()
    while text:
        text = text[pipe.write(text[: 1 + rng.randrange(3000)]) :]


# The program opens each file and reads its start, and then reads the orders. After that, the parts
# and the bill are written in step, so it would hang if it waited for much more of either.
def write_inputs():
    pipes = {}
    for name, lines in [("parts", parts), ("bill", bill), ("orders", orders)]:
        pipes[name] = open(name, "wb", buffering=0)
        write_in_pieces(pipes[name], [HEADERS[name]] + lines[:200])

    write_in_pieces(pipes["orders"], orders[200:])
    pipes["orders"].close()
    for at in range(200, len(parts), 200):
        write_in_pieces(pipes["parts"], parts[at : at + 200])
        write_in_pieces(pipes["bill"], bill[at : at + 200])
        if at >= len(bill):
            pipes["bill"].close()

    pipes["parts"].close()


for name in HEADERS:
    os.mkfifo(name)

for cores in ["1", "2", "4"]:
    writer = threading.Thread(target=write_inputs, daemon=True)
    writer.start()
    command = [os.environ["PROGRAM"], *HEADERS, "--memory", "1M"]
    env = dict(os.environ, STET_CORES=cores)
    listed = subprocess.check_output(command, env=env, text=True, timeout=120)
    assert listed == expected, f"the list is wrong on {cores} cores"
    writer.join()


# A writer may open all its pipes before it writes to any, as Python's `with` does.
def write_after_opening():
    with open("parts", "w") as first, open("bill", "w") as second, open("orders", "w") as third:
        first.write(HEADERS["parts"] + "1,0,1\n2,0,1\n")
        second.write(HEADERS["bill"] + "1,2,3\n")
        third.write(HEADERS["orders"] + "1,5\n")


threading.Thread(target=write_after_opening, daemon=True).start()
listed = subprocess.check_output([os.environ["PROGRAM"], *HEADERS], text=True, timeout=30)
assert listed == "part,needed,stock,buy\n2,15,0,15\n"
