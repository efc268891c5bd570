#!/bin/sh
# Runs the session in README.md through the built program, and compares what it prints.
set -e

project=$(dirname "$0")/..
cp -R "$project/examples" .
mkdir tmp
ln -s "$PROGRAM" tmp/rules

sed -n '/^```console/,/^```$/p' "$project/README.md" | grep -v -e '^```' -e '^$' > expected
[ -s expected ]
sed -n 's/^\$ //p' expected | while read -r command; do
  echo "\$ $command"
  sh -c "$command" 2>&1 || [ $? = 1 ]  # A rejection exits with 1.
done > actual
diff expected actual
