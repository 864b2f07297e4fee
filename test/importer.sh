#!/bin/sh
# Makes a program of README.md's examples, as a user would. That program proves the claims that it
# relies on again, without the saved proofs, so a proof that passes here could stop its release.
# An argument names a file of claims to add to the program.
set -eu

package=$PWD
program=$(mktemp -d)
trap 'rm -rf "$program"' EXIT

block() { sed -n "/^\`\`\`$1\$/,/^\`\`\`\$/p" "$package/README.md" | grep -v '^```'; }

cd "$program"
stet new . tool empty
stet add "$package" local/numbering
rm -f src/*.tests
block stet > src/main.stet
block text > expected
if [ $# -gt 0 ]; then cp "$package/$1" src/claims.stet; fi

stet run src/main.stet > printed
diff expected printed
stet test
stet prove --thorough
