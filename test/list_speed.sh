#!/bin/sh
# Tests aren't optimized and their clock is simulated, so this builds the benchmark and runs it.
set -e
folder=$(mktemp -d)
trap 'rm -rf "$folder"' EXIT
stet build bench/list.stet -o "$folder/list"
"$folder/list"
