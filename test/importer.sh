#!/bin/sh
# Adds the package to a new program, and releases README.md's example there. Some proof lines pass
# here and yet break each importer's release, as `must not panic` in scopegraph.stet does.
set -eu

package=$PWD
work=$(mktemp -d)
trap 'rm -rf "$work"' EXIT
cd "$work"

stet new . tool empty
stet add "$package" lang/scopegraph > added.txt 2>&1 || { cat added.txt; exit 1; }
if grep 'may not terminate' added.txt; then exit 1; fi

sed -n '/^```stet$/,/^```$/p' "$package/README.md" | grep -v '^```' > src/main.stet
stet release
test "$(out/main)" = '314 in math, by [out to app, through prelude.*, through math.*]'
