#!/bin/sh
# Runs test/memory.py on bills of 160 million rows, which takes some minutes and 7 GB of disk. Run
# it in an empty folder, with the built program's path in PROGRAM.
exec "$(dirname "$0")/../test/memory.py" 160000000
