#!/bin/sh
# Runs the commands in README.md's console blocks, and expects them to print what it shows.
. test/setup.sh

mkdir tmp
ln -s "$PROGRAM" tmp/wells
ln -s "$project/examples" examples

sed -n '/^```console$/,/^```$/p' "$project/README.md" | grep -v '^```' > shown
sed -n 's/^\$ //p' shown > commands
test -s commands

while read -r command; do
  echo "\$ $command"
  sh -c "$command" < /dev/null
done < commands > printed
diff shown printed
