#!/usr/bin/env python3
# Feeds the built program, $PROGRAM, all three inputs through named pipes, from one writer. A pipe
# can only be read from front to back, and its pieces end anywhere in a line.
import itertools
import os
import random
import subprocess
import threading

ASSEMBLIES = 40_000
HEADERS = {
    "parts": "part,stock,lot\n",
    "bill": "assembly,component,quantity\n",
    "orders": "part,quantity\n",
}

rng = random.Random(1)
parts = [f"{part},0,1\r\n" for part in range(2 * ASSEMBLIES)]
bill = [f"{part},{2 * ASSEMBLIES - 1 - part},3\r\n" for part in range(ASSEMBLIES)]
orders = [f"{part},{part + 1}\r\n" for part in range(ASSEMBLIES)]
lines = {name: [HEADERS[name]] + rows for name, rows in zip(HEADERS, [parts, bill, orders])}
expected = "part,needed,stock,buy\n" + "".join(
    f"{ASSEMBLIES + index},{3 * (ASSEMBLIES - index)},0,{3 * (ASSEMBLIES - index)}\n"
    for index in range(ASSEMBLIES)
)


def write_in_pieces(pipe, batch):
    text = "".join(batch).encode()
    while text:
        text = text[pipe.write(text[: 1 + rng.randrange(3000)]) :]


# The sweep needs all the orders, and then the parts and the bill in step. It would hang if it
# waited for anything sooner. The writer first opens the pipes in `opening`, and gives each `lead`
# lines. It opens any other only when it has to write to it.
def write_inputs(lines, opening, lead):
    pipes, written = {}, dict.fromkeys(HEADERS, 0)

    def write_through(name, end):
        if name not in pipes:
            pipes[name] = open(name, "wb", buffering=0)
        write_in_pieces(pipes[name], lines[name][written[name] : end])
        written[name] = end
        if end >= len(lines[name]):
            pipes[name].close()

    for name in opening:
        write_through(name, lead)

    write_through("orders", len(lines["orders"]))
    for end in range(201, len(parts) + 201, 200):
        write_through("parts", end)
        write_through("bill", end)


for name in HEADERS:
    os.mkfifo(name)

openings = [names for count in range(4) for names in itertools.permutations(HEADERS, count)]
for opening, lead, cores in itertools.product(openings, [0, 1, 201], ["1", "2", "4"]):
    print(f"{lead} lines ahead in {opening}, on {cores} cores", flush=True)
    writer = threading.Thread(target=write_inputs, args=(lines, opening, lead), daemon=True)
    writer.start()
    command = [os.environ["PROGRAM"], *HEADERS, "--memory", "1M"]
    env = dict(os.environ, STET_CORES=cores)
    listed = subprocess.check_output(command, env=env, text=True, timeout=120)
    assert listed == expected, "the list is wrong"
    writer.join()

# The plan takes its pipes in the same order.
dated_lines = {
    "parts": ["part,stock,lot,lead\n"] + [row.replace("\r", ",1\r") for row in parts],
    "bill": lines["bill"],
    "orders": ["part,quantity,due\n"] + [row.replace("\r", ",2027-03-15\r") for row in orders],
}
planned = "part,due,needed,stock,buy,order_by\n" + "".join(
    line.replace(",", ",2027-03-14,", 1) + ",2027-03-13\n" for line in expected.splitlines()[1:]
)
for opening, lead in itertools.product(openings, [0, 1, 201]):
    print(f"{lead} lines ahead in {opening}, for a plan", flush=True)
    writer = threading.Thread(target=write_inputs, args=(dated_lines, opening, lead), daemon=True)
    writer.start()
    command = [os.environ["PROGRAM"], *HEADERS, "--plan", "--memory", "1M"]
    assert subprocess.check_output(command, text=True, timeout=120) == planned, "the plan is wrong"
    writer.join()


# A writer may open all its pipes before it writes to any, as Python's `with` does.
def write_after_opening():
    with open("parts", "w") as first, open("bill", "w") as second, open("orders", "w") as third:
        first.write(HEADERS["parts"] + "1,0,1\n2,0,1\n")
        second.write(HEADERS["bill"] + "1,2,3\n")
        third.write(HEADERS["orders"] + "1,5\n")


threading.Thread(target=write_after_opening, daemon=True).start()
listed = subprocess.check_output([os.environ["PROGRAM"], *HEADERS], text=True, timeout=30)
assert listed == "part,needed,stock,buy\n2,15,0,15\n"

# A pipe's writer may die at any byte. If that's in a line, there's no list.
for name, rows in zip(HEADERS, ["1,0,1\r\n2,0,10\n", "1,2,36\r\n\r\n", "1,5\n1,12\r\n"]):
    with open(f"{name}.csv", "wb") as file:
        file.write((HEADERS[name] + rows).encode())

for name, cores in itertools.product(HEADERS, ["1", "4"]):
    with open(f"{name}.csv", "rb") as file:
        whole = file.read()

    paths = ["/dev/stdin" if other == name else f"{other}.csv" for other in HEADERS]
    env = dict(os.environ, STET_CORES=cores)
    for size in range(len(HEADERS[name]) - 1, len(whole)):
        text = whole[:size]
        if text.endswith(b"\n"):
            continue

        command = [os.environ["PROGRAM"], *paths]
        ended = subprocess.run(command, input=text, capture_output=True, env=env, timeout=30)
        line = text.count(b"\n") + 1
        assert (ended.returncode, ended.stdout) == (1, b""), f"{text} wasn't refused"
        assert f"stdin:{line}: the last line has no line break" in ended.stderr.decode()
