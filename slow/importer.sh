#!/bin/sh
# Adds this package to a new program, proves the README's examples there, and checks that each
# prints what the README shows.
#
# An importer proves the package's claims again, without its saved proofs, and without supposing
# that a lemma's lists are small enough for code to hold. So a proof can pass here and fail there.
set -eu
package=$(cd "$(dirname "$0")/.." && pwd)
folder=$(mktemp -d)
trap 'rm -rf "$folder"' EXIT

# A cache could hold a proof that a new importer wouldn't find.
export STET_CACHE="$folder/cache"

stet new "$folder/host" tool empty
cd "$folder/host"
stet add "$package" workshop/freshgroups

# Prints one of the README's blocks, given its language and its number among those.
block() {
  awk -v fence="\`\`\`$1" -v wanted="$2" \
    '/^```/ { inside = $0 == fence && ++seen == wanted; next } inside' "$package/README.md"
}

for example in 1 2 3; do
  block stet "$example" > src/main.stet
  stet prove
  stet run src/main.stet > "$folder/printed"
  block text "$example" | diff - "$folder/printed"
done

stet prove deps
