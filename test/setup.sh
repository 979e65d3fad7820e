# Each script starts by reading this file. It has no #! line, so it isn't run as a test itself.
set -e

# A package's scripts start in the project's folder, so their files go elsewhere.
project="$PWD"
scratch="$(mktemp -d)"
trap 'rm -rf "$scratch"' EXIT
cd "$scratch"

# Prints a made-up week. week.awk lists the settings.
week() { awk -f "$project/test/week.awk" "$@"; }
