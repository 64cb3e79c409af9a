#!/bin/sh
# Adds this package to a new program, and proves and runs the README's example there.
#
# An importer proves the package's claims again, without its saved proofs, and without supposing
# that a lemma's lists are small enough for code to hold. So a proof can pass here and fail there.
set -eu
package=$(cd "$(dirname "$0")/.." && pwd)
folder=$(mktemp -d)
trap 'rm -rf "$folder"' EXIT

stet new "$folder/host" tool empty
cd "$folder/host"
stet add "$package" workshop/freshgroups
sed -n '/^```stet/,/^```$/p' "$package/README.md" | grep -v '^```' > src/main.stet
stet prove
stet prove deps
stet run src/main.stet
