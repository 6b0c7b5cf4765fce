#!/bin/sh
# A plain `stet test` skips a test that calls browser_only(), so its file needs a script here.
set -e
files=$(grep -l 'browser_only()' site/src/*.tests site/src/*/*.tests)
for file in $files; do
  script="test/$(basename "$file" .tests)-pixels.sh"
  if ! grep -qs "stet test $file --browser --scripts$" "$script"; then
    echo "$script has to run all of $file"
    exit 1
  fi
done
