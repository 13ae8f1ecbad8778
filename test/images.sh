#!/bin/sh
set -e

# Only a built program shows how long the widest split readings take.
stet build tests/built/images.stet -o tmp/images
tmp/images
