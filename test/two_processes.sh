#!/bin/sh
# Saves a table of a million rows in one process, loads it in another, and compares their answers.
set -eu
folder=$(mktemp -d)
trap 'rm -rf "$folder"' EXIT

stet build bench/saving.stet -o "$folder/saving"
cd "$folder"
./saving save > original.txt
./saving load > loaded.txt
test -s original.txt
diff original.txt loaded.txt
