#!/bin/sh
# Fills one customer to 500 builds and its quotas of installations and uses, which takes minutes.
# Run it in an empty folder, with the built server's path in PROGRAM and a free port in PORT.
set -e
exec "$(dirname "$0")/../test/sizes.py" 500 100000
