# One writer that feeds the program all its inputs through named pipes.
#
# It's given a series of steps. Each is an input's name with some text to send, or with CLOSE. A
# pipe is opened at its first step, and flushed after each.
import contextlib
import fcntl
import os
import subprocess
import threading

from harness import INPUTS, PROGRAM, on_cores

CLOSE = None
OPEN_ALL = [(name, "") for name in INPUTS]

PIPES = "pipes"


def make_pipes():
    os.mkdir(PIPES)
    for name in INPUTS:
        os.mkfifo(f"{PIPES}/{name}")


# Returns the exit code, the output and the messages of a run on the inputs in a folder.
def run_in(folder, options, cores):
    command = [PROGRAM, *INPUTS, *options]
    ended = subprocess.run(
        command, cwd=folder, env=on_cores(cores), capture_output=True, text=True, timeout=60
    )
    return ended.returncode, ended.stdout, ended.stderr


# Returns the same for a run that's fed by the steps. `pipe_bytes` changes how much a pipe holds,
# and `has_ended` is an event that tells the steps when the run is over.
def run_with_writer(steps, options, cores, pipe_bytes=None, has_ended=None):
    writer = threading.Thread(target=write, args=(steps, pipe_bytes), daemon=True)
    writer.start()
    found = run_in(PIPES, options, cores)
    if has_ended:
        has_ended.set()

    writer.join(60)
    assert not writer.is_alive(), "the writer is stuck"
    return found


# Like most writers, this one gives up on all its pipes if one breaks.
def write(steps, pipe_bytes):
    with contextlib.suppress(BrokenPipeError), contextlib.ExitStack() as stack:
        pipes = {}
        for name, text in steps:
            if name not in pipes:
                pipes[name] = stack.enter_context(open(f"{PIPES}/{name}", "w"))
                if pipe_bytes and hasattr(fcntl, "F_SETPIPE_SZ"):
                    fcntl.fcntl(pipes[name], fcntl.F_SETPIPE_SZ, pipe_bytes)

            if text is CLOSE:
                pipes[name].close()
            else:
                pipes[name].write(text)
                pipes[name].flush()
