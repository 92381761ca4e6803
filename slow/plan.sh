#!/bin/sh
# Runs test/plan.py on a bill of ten million rows, which takes some minutes and 16 GB of disk. Run
# it in an empty folder, with the built program's path in PROGRAM.
exec "$(dirname "$0")/../test/plan.py" 10000000
