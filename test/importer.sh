#!/bin/sh
# Makes a program of README.md's example, as a user would. That program proves the claims that it
# relies on again, without the saved proofs, so a proof that passes here could stop its release.
set -eu

package=$PWD
program=$(mktemp -d)
trap 'rm -rf "$program"' EXIT

block() { sed -n "/^\`\`\`$1\$/,/^\`\`\`\$/p" "$package/README.md" | grep -v '^```'; }

cd "$program"
stet new . tool empty
stet add "$package" local/numbering
rm -f src/*.tests
block stet > src/main.stet
block text > expected
cp "$package/test/importer_claims.txt" src/claims.stet

for promise in $(sed -n 's/^pub proof fn \([a-z_]*\).*/\1/p' "$package/src/proofs/promises.stet"); do
  grep -q "numbering.$promise(" src/claims.stet || { echo "no claim cites $promise"; exit 1; }
done

stet run src/main.stet > printed
diff expected printed
stet prove --thorough
