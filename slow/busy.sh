#!/bin/sh
# Runs test/busy.py with enough runs to show a rare wrong answer. That takes two minutes.
RUNS=200 exec python3 "$(dirname "$0")/../test/busy.py"
