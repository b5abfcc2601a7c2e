#!/bin/sh
# Adds the package to an empty project, and proves the README's examples there, as a user would.
# An importer proves again the claims that the package's guards rest on, and that can fail even
# though they're proved here.
set -eu

package=$PWD
project=$(mktemp -d)
trap 'rm -rf "$project"' EXIT
cd "$project"

# Prints one of the README's blocks of code, given its language and its number among those.
block() {
  awk -v fence="\`\`\`$1" -v wanted="$2" '
    /^```/ { inside = $0 == fence && ++seen == wanted; next }
    inside
  ' "$package/README.md"
}

stet new . tool empty
stet add "$package" local/rack
rm -f src/main.tests
for example in 1 2 3; do
  block stet "$example" > src/main.stet
  stet prove --thorough

  stet run src/main.stet > printed.txt
  block text "$example" | diff - printed.txt
done
