#!/bin/sh
# Runs each example in README.md, and compares what it prints with the text that's shown after it.
set -e
mkdir -p tmp
folder=$(mktemp -d tmp/readme_XXXXXX)
trap 'rm -r "$folder"' EXIT

# Inside this project, the package is imported by its bare name.
sed 's|^import factory/punctual|import punctual|' README.md | awk -v folder="$folder" '
  /^```stet$/ { file = folder "/example_" ++count ".stet"; next }
  /^```text$/ { file = folder "/example_" count ".txt"; next }
  /^```$/     { file = "" }
  file        { print > file }'

for example in "$folder"/*.stet; do
  stet run "$example" | diff "${example%.stet}.txt" -
done
