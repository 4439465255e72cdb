#!/bin/sh
# Fills one customer to its quotas of builds, installations and uses, which takes several minutes.
# Run it in an empty folder, with the built server's path in PROGRAM and a free port in PORT.
set -e
exec "$(dirname "$0")/../test/sizes.py" 500 100000
