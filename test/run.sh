#!/bin/sh
# Runs the session in README.md with the built program, $PROGRAM, and compares what it prints. It
# starts in an empty folder.
set -eu

project=$(dirname "$0")/..
mkdir examples
cp "$project/examples/shop.sql" examples/
lineage() { "$PROGRAM" "$@"; }

sed -n '/^## A first session/,/^## Commands/s/^    //p' "$project/README.md" > expected
sed -n 's/^\$ //p' expected > commands
test -s commands
while IFS= read -r command; do
  printf '$ %s\n' "$command"
  eval "$command" 2>&1 < /dev/null || echo "$?" >> failures
done < commands > printed
diff expected printed

# Only the removal without CASCADE is refused.
test "$(cat failures)" = 1
