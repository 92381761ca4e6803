#!/usr/bin/env python3
# Runs the built program, $PROGRAM, on a bill of about four million rows, and compares its list with
# one that's worked out in a plain array. With 1M of memory, it spills enough runs to merge them.
import os
import random
import subprocess

PARTS = 1_000_000
LEVEL = PARTS // 5
SPACING = 1_000_003  # so that part numbers are sparse, and don't fit in 32 bits

rng = random.Random(1)
needed = [0] * PARTS
expected = ["part,needed,stock,buy\n"]


def below(limit):
    return int(rng.random() * limit)


with open("orders", "w") as orders:
    orders.write("part,quantity\n")
    for _ in range(2 * LEVEL):
        part, quantity = below(LEVEL), below(20)
        needed[part] += quantity
        orders.write(f"{part * SPACING},{quantity}\n")

with open("parts", "w") as parts, open("bill", "w") as bill:
    parts.write("part,stock,lot\n")
    bill.write("assembly,component,quantity\n")
    for part in range(PARTS):
        stock, lot = below(50), 1 + below(12)
        parts.write(f"{part * SPACING},{stock},{lot}\n")
        ordered = (max(needed[part] - stock, 0) + lot - 1) // lot * lot
        next_level = (part // LEVEL + 1) * LEVEL
        if next_level < PARTS:
            for _ in range(1 + below(9)):
                component, quantity = next_level + below(PARTS - next_level), 1 + below(4)
                needed[component] += ordered * quantity
                bill.write(f"{part * SPACING},{component * SPACING},{quantity}\n")
        elif ordered > 0:
            expected.append(f"{part * SPACING},{needed[part]},{stock},{ordered}\n")

os.mkdir("temp")
for memory in ["1M", "8M", "1G"]:
    command = [os.environ["PROGRAM"], "parts", "bill", "orders", "-m", memory, "--temp", "temp"]
    listed = subprocess.run(command, stdout=subprocess.PIPE, text=True, check=True).stdout
    assert listed == "".join(expected), f"the list is wrong with {memory} of memory"
    assert os.listdir("temp") == [], "temporary files were left behind"
