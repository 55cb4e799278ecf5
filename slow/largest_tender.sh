#!/bin/sh
# The most bids and the largest panel allowed, which takes a few minutes. Set PROGRAM and PORT.
set -e
exec "$(dirname "$0")/../test/large_tender.py" 500 20 30
