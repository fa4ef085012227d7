#!/bin/sh
# Builds the README's example as a program of its own, as a user would. It has to print what the
# README says, and mustn't have to repeat this package's proofs.
set -eu

package=$PWD
work=$(mktemp -d)
trap 'rm -rf "$work"' EXIT

cd "$work"
stet new user tool empty
cd user
stet add "$package" local/fugue
rm -f src/*.tests
awk '/^```/ { inside = ($0 == "```stet"); next } inside' "$package/README.md" > src/main.stet

stet prove > ../proved.txt 2>&1 || { cat ../proved.txt; exit 1; }
if grep '^Proved' ../proved.txt; then
  echo "the importer had to prove the package's claims"
  exit 1
fi

stet run > ../printed.txt
printf 'Allemande, Courante, Sarabande, Gigue\nPrelude, Gigue\n3\n' | diff - ../printed.txt
