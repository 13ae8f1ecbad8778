#!/bin/sh
set -e

# Only a built program runs parallel loops on threads.
stet build tests/built/long_pass.stet -o tmp/long_pass
tmp/long_pass
