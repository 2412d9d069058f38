#!/bin/sh
# Builds the benchmark, which fails if any of its large runs gives a wrong answer.
set -e
folder=$(mktemp -d)
trap 'rm -r "$folder"' EXIT
stet build bench/main.stet -o "$folder/bench"
"$folder/bench"
