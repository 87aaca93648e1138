#!/bin/sh
# Proves and runs each of README.md's examples in a new project that imports the package. Such a
# project has neither proofs/found nor our cache, so it has to find each proof that it needs afresh.
# Run this from the package's folder, after any change to a claim or a proof.
set -eu

package=$PWD
scratch=$(mktemp -d)
trap 'rm -rf "$scratch"' EXIT

awk -v folder="$scratch" '
  /^```/ { file = $0 == "```stet" ? folder "/example" ++count ".stet" : ""; next }
  file { print > file }
' README.md

for example in "$scratch"/*.stet; do
  echo "== $(basename "$example" .stet)"
  project=${example%.stet}
  stet new "$project" tool empty > /dev/null
  cp "$example" "$project/src/main.stet"
  (cd "$project" && stet add "$package" local/meshsweep > /dev/null && stet prove --fresh && stet run)
done
