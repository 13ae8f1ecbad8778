#!/bin/sh
set -e

# Only a built program shows how much memory it takes.
stet build tests/built/memory.stet -o tmp/memory
for attack in endless_noise taking_turns never_finished longest_gap many_gaps backlogs \
  largest_grids; do
  STET_CORES=4 tmp/memory $attack  # Each thread has a heap, so the limits depend on their number.
done
