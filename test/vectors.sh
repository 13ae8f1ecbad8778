#!/bin/sh
set -e

# Only an optimized build uses the processor's vector instructions.
stet build tests/built/every_width.stet -o tmp/every_width
tmp/every_width
