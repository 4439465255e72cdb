#!/bin/sh
# Asks for the team's report with 140,000 different builds, which takes minutes and 5 GB of memory.
# Run it in an empty folder, with the built server's path in PROGRAM and a free port in PORT.
set -e
exec "$(dirname "$0")/../test/varied.py" 10000 500 4
