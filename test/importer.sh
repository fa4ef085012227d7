#!/bin/sh
# Builds the README's examples as programs of their own, as a user would. Each has to print what the
# README says, and mustn't have to repeat this package's proofs.
set -eu

package=$PWD
work=$(mktemp -d)
trap 'rm -rf "$work"' EXIT

cd "$work"
stet new user tool empty
cd user
stet add "$package" local/fugue
rm -f src/*.tests

# Takes an example's number, and what it should print.
try_example() {
  awk -v wanted="$1" '/^```/ { inside = ($0 == "```stet" && ++seen == wanted); next } inside' \
    "$package/README.md" > src/main.stet

  stet prove > ../proved.txt 2>&1 || { cat ../proved.txt; exit 1; }
  if grep '^Proved' ../proved.txt; then
    echo "the importer had to prove the package's claims"
    exit 1
  fi

  stet run > ../printed.txt
  printf "$2" | diff - ../printed.txt
}

try_example 1 'Allemande, Courante, Sarabande, Gigue\nPrelude, Gigue\n3\n'
try_example 2 '2: remove cat\n2: insert dog\nthe dog sat\n'
try_example 3 '3 edits would wait, so catching up\nhello\n'
try_example 4 'they differ\nidentity 1 was reused\nXYabcde\n'

if [ "$(grep -c '^```stet' "$package/README.md")" -ne 4 ]; then
  echo "the README has an example that isn't tried here"
  exit 1
fi
