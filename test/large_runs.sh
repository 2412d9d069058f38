#!/bin/sh
# Builds the benchmarks, which fail if any of their large runs gives a wrong answer.
set -e
folder=$(mktemp -d)
trap 'rm -r "$folder"' EXIT
for name in main network limit; do
  stet build "bench/$name.stet" -o "$folder/$name"
  "$folder/$name"
done
