#!/bin/sh
# Adds the library to a new project, as a user would, and plans a week from there.
. test/setup.sh

stet new . tool empty > /dev/null
stet add "$project" lab/wells
rm -f src/main.tests
sed 's|^import wells|import lab/wells|' "$project/examples/from_code.stet" > src/main.stet
test "$(stet run src/main.stet)" = "Ann pays 415.00"
