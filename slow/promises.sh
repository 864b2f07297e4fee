#!/bin/sh
# Proves a user's claim from each of the promises, in a program that imports the package. Run it from
# the project's top after you change one.
set -eu

claims=slow/importer_claims.txt
for promise in $(sed -n 's/^pub proof fn \([a-z_]*\).*/\1/p' src/proofs/promises.stet); do
  grep -q "numbering.$promise(" "$claims" || { echo "no claim cites $promise"; exit 1; }
done

sh test/importer.sh "$claims"
