# What the scripts in this folder share. Each runs the built program, $PROGRAM, in an empty folder.
import contextlib
import dataclasses
import datetime
import os
import resource
import subprocess
import sys
import zlib

PROGRAM = os.environ["PROGRAM"]

# The input files, in the order of the command line.
INPUTS = ["parts", "bill", "orders"]

# The folder to pass as --temp.
TEMP = "temp"

# Every date that a plan can have, by its number of days from the first.
DATES = [str(datetime.date(2000, 1, 1) + datetime.timedelta(day)) for day in range(36_525)]


# What a run is to print, which decides the columns of its input.
@dataclasses.dataclass(frozen=True)
class Mode:
    name: str
    options: tuple

    @property
    def is_plan(self):
        return "--plan" in self.options

    def header(self, name):
        return {
            "parts": "part,stock,lot,lead\n" if self.is_plan else "part,stock,lot\n",
            "bill": "assembly,component,quantity\n",
            "orders": "part,quantity,due\n" if self.is_plan else "part,quantity\n",
        }[name]

    def unstocked_part(self, part, lot=1, lead=0):
        return f"{part},0,{lot},{lead}\n" if self.is_plan else f"{part},0,{lot}\n"

    def order(self, part, quantity, due="2027-03-15"):
        return f"{part},{quantity},{due}\n" if self.is_plan else f"{part},{quantity}\n"


LIST = Mode("list", ())
PLAN = Mode("plan", ("--plan",))
BY_DATE = Mode("plan by date", ("--plan", "--by-date"))


def skip_without_proc(reason):
    if not os.path.exists("/proc/self"):
        with open(os.environ["SKIP_FILE"], "w") as file:
            file.write(reason)
        sys.exit(0)


# Returns the environment for a run on this many cores.
def on_cores(cores):
    return dict(os.environ, STET_CORES=str(cores))


def write_lines(path, header, lines):
    with open(path, "w") as file:
        file.write(header)
        file.writelines(lines)


def write_rows(path, header, rows):
    write_lines(path, header, (",".join(map(str, row)) + "\n" for row in rows))


# Each row is a tuple of numbers. An order's last is its place in DATES.
def write_plan_inputs(parts, bill, orders):
    dated_orders = ((part, quantity, DATES[day]) for part, quantity, day in orders)
    for name, rows in zip(INPUTS, [parts, bill, dated_orders]):
        write_rows(name, PLAN.header(name), rows)


# Returns a path to each file that a running program has in TEMP. They have no names there, so
# they're reached through /proc.
def temporary_files(program):
    paths, folder = [], os.path.realpath(TEMP) + "/"
    for number in os.listdir(f"/proc/{program.pid}/fd"):
        path = f"/proc/{program.pid}/fd/{number}"
        with contextlib.suppress(FileNotFoundError):  # It has just been closed.
            if os.readlink(path).startswith(folder):
                paths.append(path)

    return paths


# Runs the program on INPUTS, and returns its peak memory in MB and a checksum of what it printed.
# The peak that `wait4` gives would include the script's own, so it's read from /proc while the
# program waits to print more.
def measure_memory(options, env, max_files=None):
    def limit_files():
        if max_files:
            resource.setrlimit(resource.RLIMIT_NOFILE, (max_files, max_files))

    command = [PROGRAM, *INPUTS, *options]
    peak_mb, checksum = 0, 0
    with subprocess.Popen(
        command, stdout=subprocess.PIPE, env=env, preexec_fn=limit_files
    ) as program:
        while piece := program.stdout.read(1 << 16):
            checksum = zlib.crc32(piece, checksum)
            with open(f"/proc/{program.pid}/status") as status:
                for line in status:
                    if line.startswith("VmHWM:"):
                        peak_mb = int(line.split()[1]) / 1024

    assert program.returncode == 0, f"it exited with {program.returncode}"
    assert peak_mb > 0, "its memory wasn't seen"
    return peak_mb, checksum
