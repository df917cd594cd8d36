#!/bin/sh
# Tries test/lines.stet on every row and column. Run it from the project's top.
set -eu

stet build test/lines.stet -o tmp/lines
tmp/lines --every
