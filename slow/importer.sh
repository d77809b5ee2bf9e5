#!/bin/sh
# Proves and runs the README's example in a program that imports the package, since a proof that
# passes here can still fail there. Run it from the project's top. It takes several minutes.
set -eu

package=$PWD
work=$(mktemp -d)
trap 'rm -rf "$work"' EXIT

cd "$work"
stet new solver tool empty
cd solver
stet add "$package" crew/pairings
awk '/^```stet/ { inside = 1; next } /^```/ { inside = 0 } inside' "$package/README.md" > src/main.stet
stet prove
test "$(stet run)" = "[0] 18 2
[0] [] [1] 2
[0] 150"
