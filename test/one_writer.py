#!/usr/bin/env python3
# One writer feeds the built program, $PROGRAM, through named pipes. It has to get the output, the
# messages and the exit code that the same bytes give from files.
import contextlib
import os
import subprocess
import threading

NAMES = ["parts", "bill", "orders"]
RUNS = [([], 1), ([], 2), ([], 4), (["--plan"], 4), (["--plan", "--by-date"], 4)]

os.mkdir("files")
os.mkdir("pipes")
for name in NAMES:
    os.mkfifo(f"pipes/{name}")


def run(folder, options, cores):
    ended = subprocess.run(
        [os.environ["PROGRAM"], *NAMES, "--memory", "1M", *options],
        cwd=folder,
        env=dict(os.environ, STET_CORES=str(cores)),
        capture_output=True,
        text=True,
        timeout=60,
    )
    return ended.returncode, ended.stdout, ended.stderr


# A step is an input's name with some of its text, or with None to close it. Like most writers, this
# one gives up on all its pipes if one breaks.
def write(folder, steps):
    with contextlib.suppress(BrokenPipeError), contextlib.ExitStack() as stack:
        files = {name: stack.enter_context(open(f"{folder}/{name}", "w")) for name in NAMES}
        for name, text in steps:
            if text is None:
                files[name].close()
            else:
                files[name].write(text)
                files[name].flush()


def from_pipes(steps, options, cores):
    writer = threading.Thread(target=write, args=("pipes", steps), daemon=True)
    writer.start()
    found = run("pipes", options, cores)
    writer.join(60)
    assert not writer.is_alive(), "the writer is stuck"
    return found


# The columns that only a plan has: their names, and then a lead and a due date.
def dated_columns(options):
    return [",lead", ",due", ",0", ",2027-03-15"] if options else [""] * 4


def opening(options):
    lead_name, due_name, _, due = dated_columns(options)
    yield "orders", f"part,quantity{due_name}\n1,1{due}\n"
    yield "orders", None
    yield "parts", f"part,stock,lot{lead_name}\n"
    yield "bill", "assembly,component,quantity\n"


# Each part is followed by its one row.
def chain(options):
    lead = dated_columns(options)[2]
    yield from opening(options)
    for part in range(1, 100_000):
        yield "parts", f"{part},0,1{lead}\n"
        yield "bill", f"{part},{1 if part in (5, 99_999) else part + 1},1\n"

    yield "parts", f"100000,0,1{lead}\n"


for options, cores in RUNS:
    print("a chain with two components that are ahead,", *options, f"on {cores} cores", flush=True)
    found = from_pipes(chain(options), options, cores)
    assert found == (
        1,
        "",
        "sweep: bill:6: component 1 is listed ahead of its assembly 5\n"
        "sweep: bill:100000: component 1 is listed ahead of its assembly 99999\n",
    ), found
