#!/bin/sh
# The largest sheet that the limits allow: 8 million bags. It needs 5 GB of memory and 2.5 GB of
# disk. Run it with the built program's whole path in PROGRAM.
set -e
script="$(cd "$(dirname "$0")/../test" && pwd)/largest.py"
folder="$(mktemp -d)"
trap 'rm -r "$folder"' EXIT
cd "$folder"
"$script" 1 4
