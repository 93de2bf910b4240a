#!/bin/sh
# Checks that each program in README.md prints the text that's shown below it.
set -eu

rm -rf tmp/readme
mkdir -p tmp/readme

# These programs are inside the package, so they import it by its path.
awk '
  /^```stet$/ { count++; file = "tmp/readme/example_" count ".stet"; next }
  /^```text$/ { file = "tmp/readme/example_" count ".txt"; next }
  /^```$/ { file = ""; next }
  file { sub("local/fieldshuffle", "../../fieldshuffle"); print > file }
' README.md

for program in tmp/readme/example_*.stet; do
  stet run "$program" > tmp/readme/printed.txt
  diff "${program%.stet}.txt" tmp/readme/printed.txt
done

rm -r tmp/readme
