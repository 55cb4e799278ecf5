#!/bin/sh
# The most bids allowed, all from one firm, which takes a few minutes. Set PROGRAM and PORT.
set -e
exec "$(dirname "$0")/../test/large_firm.py" 500 20 30
