#!/bin/sh
# Adds this package to a new program, and proves and runs the README's examples there.
#
# An importer proves the package's claims again, without its saved proofs, and without supposing
# that a lemma's lists are small enough for code to hold. So a proof can pass here and fail there.
set -eu
package=$(cd "$(dirname "$0")/.." && pwd)
folder=$(mktemp -d)
trap 'rm -rf "$folder"' EXIT

# A cache could hold a proof that a new importer wouldn't find.
export STET_CACHE="$folder/cache"

stet new "$folder/host" tool empty
cd "$folder/host"
stet add "$package" workshop/freshgroups
for example in 1 2 3; do
  awk -v wanted="$example" '/^```/ { inside = /^```stet/ && ++seen == wanted; next } inside' \
    "$package/README.md" > src/main.stet
  stet prove
  stet run src/main.stet
done

stet prove deps
