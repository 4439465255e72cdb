#!/bin/sh
# Fills one customer with 10,000 rollouts, and 100,000 stragglers that each edit 100 workspaces.
# That takes over ten minutes, and 5 GB of memory.
# Run it in an empty folder, with the built server's path in PROGRAM and a free port in PORT.
set -e
exec "$(dirname "$0")/../test/rollouts.py" 100000 10000
