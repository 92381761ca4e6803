#!/usr/bin/env python3
# One writer feeds the built program, $PROGRAM, through named pipes. It has to get the output, the
# messages and the exit code that the same bytes give from files. The argument is the number of
# inputs to draw.
import contextlib
import fcntl
import itertools
import os
import random
import subprocess
import sys
import threading
import time

DRAWS = int(sys.argv[1]) if len(sys.argv) > 1 else 60
NAMES = ["parts", "bill", "orders"]
RUNS = [([], 1), ([], 2), ([], 4), (["--plan"], 4), (["--plan", "--by-date"], 4)]

os.mkdir("files")
os.mkdir("pipes")
for name in NAMES:
    os.mkfifo(f"pipes/{name}")


def run(folder, options, cores):
    ended = subprocess.run(
        [os.environ["PROGRAM"], *NAMES, "--memory", "1M", *options],
        cwd=folder,
        env=dict(os.environ, STET_CORES=str(cores)),
        capture_output=True,
        text=True,
        timeout=60,
    )
    return ended.returncode, ended.stdout, ended.stderr


# A step is an input's name with some of its text, or with None to close it. Like most writers, this
# one gives up on all its pipes if one breaks.
def write(folder, steps):
    with contextlib.suppress(BrokenPipeError), contextlib.ExitStack() as stack:
        files = {name: stack.enter_context(open(f"{folder}/{name}", "w")) for name in NAMES}
        if folder == "pipes" and hasattr(fcntl, "F_SETPIPE_SZ"):
            for file in files.values():
                fcntl.fcntl(file, fcntl.F_SETPIPE_SZ, 4096)  # so that a small input fills it

        for name, text in steps:
            if text is None:
                files[name].close()
            else:
                files[name].write(text)
                files[name].flush()


def from_pipes(steps, options, cores, has_ended=None):
    writer = threading.Thread(target=write, args=("pipes", steps), daemon=True)
    writer.start()
    found = run("pipes", options, cores)
    if has_ended:
        has_ended.set()

    writer.join(60)
    assert not writer.is_alive(), "the writer is stuck"
    return found


# The columns that only a plan has: their names, and then a lead and a due date.
def dated_columns(options):
    return [",lead", ",due", ",0", ",2027-03-15"] if options else [""] * 4


def opening(options):
    lead_name, due_name, _, due = dated_columns(options)
    yield "orders", f"part,quantity{due_name}\n1,1{due}\n"
    yield "orders", None
    yield "parts", f"part,stock,lot{lead_name}\n"
    yield "bill", "assembly,component,quantity\n"


# Each part is followed by its one row.
def chain(options):
    lead = dated_columns(options)[2]
    yield from opening(options)
    for part in range(1, 100_000):
        yield "parts", f"{part},0,1{lead}\n"
        yield "bill", f"{part},{1 if part in (5, 99_999) else part + 1},1\n"

    yield "parts", f"100000,0,1{lead}\n"


for options, cores in RUNS:
    print("a chain with two components that are ahead,", *options, f"on {cores} cores", flush=True)
    found = from_pipes(chain(options), options, cores)
    assert found == (
        1,
        "",
        "sweep: bill:6: component 1 is listed ahead of its assembly 5\n"
        "sweep: bill:100000: component 1 is listed ahead of its assembly 99999\n",
    ), found


# This is the order that README.md gives.
def in_readme_order(inputs):
    left = {name: text.splitlines(keepends=True)[::-1] for name, text in inputs.items()}

    # Sends lines as far as one whose first number is above `limit`, and returns that number.
    def send_past(name, limit):
        sent, number = [], -1
        while left[name] and number <= limit:
            sent.append(left[name].pop())
            field = sent[-1].split(",")[0]
            number = int(field) if field.isdigit() and len(field) < 20 else -1

        if sent:
            yield name, "".join(sent)
        if not left[name]:
            yield name, None
        return number

    yield from send_past("orders", float("inf"))
    assembly = -1
    while (part := (yield from send_past("parts", -1))) >= 0:
        if assembly <= part:
            assembly = yield from send_past("bill", part)

    yield from send_past("bill", float("inf"))


# Long stretches of bought parts, of one assembly's rows and of blank lines each fill a pipe.
def draw_inputs(rng, options):
    lead_name, due_name, lead, due = dated_columns(options)
    parts, bill, part = [], [], 0
    for _ in range(rng.randint(1, 6)):
        for bought in range(part, part + rng.choice([0, 1, 10_000])):
            parts.append(f"{bought},0,1{lead}\n")
            part += 1

        parts.append(f"{part},0,1{lead}\n")
        bill += [f"{part},{100_000 + rng.randrange(9)},1\n"] * rng.choice([1, 2, 20_000])
        part += 1

    parts += [f"{last},0,1{lead}\n" for last in range(100_000, 100_000 + rng.choice([9, 10_000]))]
    orders = [f"{rng.randrange(part)},1{due}\n" for _ in range(rng.choice([1, 10_000]))]
    inputs = {
        "parts": [f"part,stock,lot{lead_name}\n"] + parts,
        "bill": ["assembly,component,quantity\n"] + bill,
        "orders": [f"part,quantity{due_name}\n"] + orders,
    }

    if rng.random() < 0.4:
        for at in [rng.choice([0, rng.randrange(len(bill))]), rng.randrange(len(bill))]:
            inputs["bill"][1 + at] = bill[at].split(",")[0] + ",0,1\n"

    for name in rng.choices(NAMES, [3, 3, 1], k=rng.choice([0, 1, 1, 2])):
        spoil(rng, inputs[name])

    return {name: "".join(lines) for name, lines in inputs.items()}


def spoil(rng, lines):
    if not lines:
        return

    at = rng.choice([0, 1, len(lines) - 1, *rng.choices(range(len(lines)), k=3)]) % len(lines)
    first, _, rest = lines[at].partition(",")
    kind = rng.randrange(7)
    if kind == 0:
        lines[at] = rng.choice(["x\n", f"{first},x\n", "7" * 200_000 + "\n"])
    elif kind == 1:
        lines[at] = f"{rng.choice([0, 50_000, 1 << 40])},{rest}"
    elif kind == 2:
        lines[at:at] = ["\n"] * 200_000
    elif kind == 3:
        del lines[at : at + rng.choice([1, 20_000])]
    elif kind == 4:
        del lines[at:]
    elif kind == 5:
        lines[at:] = [lines[at].rstrip("\n")]
    else:
        # This gives a part a lot size of 0, or an assembly only rows of 0.
        lines[:] = [line.replace(",1\n", ",0\n") if line == lines[at] else line for line in lines]


for seed in range(DRAWS):
    for options, cores in RUNS:
        print(f"seed {seed},", *options, f"on {cores} cores", flush=True)
        inputs = draw_inputs(random.Random(seed), options)
        write("files", inputs.items())
        expected = run("files", options, cores)
        found = from_pipes(in_readme_order(inputs), options, cores)
        assert found == expected, f"{found[::2]} isn't {expected[::2]}"


# BILL's wrong header is read ahead. The writer has to live to send a mistake that comes sooner.
def wrong_header(options):
    yield from list(opening(options))[:-1]
    yield "bill", "wrong\n"
    time.sleep(0.5)
    yield "bill", "1,2,1\n"
    yield "parts", f"1,0,0{dated_columns(options)[2]}\n"


for options, cores in RUNS:
    print("a wrong header that's sent early,", *options, f"on {cores} cores", flush=True)
    found = from_pipes(wrong_header(options), options, cores)
    assert found == (1, "", "sweep: parts:2: a lot size must be at least 1\n"), found


# Once the whole bill has been checked, the run ends, even if PARTS is silent or never stops.
def unfinished_parts(options, is_endless, has_ended):
    lead = dated_columns(options)[2]
    yield from opening(options)
    yield "parts", f"1,0,1{lead}\n"
    yield "bill", "1,1,1\n"
    yield "parts", "x\n" * 100_000
    yield "bill", None
    while not has_ended.wait(0 if is_endless else None):
        yield "parts", "x\n" * 100_000


for (options, cores), is_endless in itertools.product(RUNS, [False, True]):
    print("parts that don't end,", *options, f"on {cores} cores", flush=True)
    has_ended = threading.Event()
    found = from_pipes(unfinished_parts(options, is_endless, has_ended), options, cores, has_ended)
    assert found == (1, "", "sweep: bill:2: part 1 is listed as a component of itself\n"), found
