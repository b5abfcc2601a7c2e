#!/bin/sh
# Adds the package to an empty project, and proves the README's example there, as a user would.
# An importer proves again the claims that the package's guards rest on, and that can fail even
# though they're proved here.
set -eu

package=$PWD
project=$(mktemp -d)
trap 'rm -rf "$project"' EXIT
cd "$project"

# Prints the README's block of code in this language.
block() { sed -n "/^\`\`\`$1\$/,/^\`\`\`\$/p" "$package/README.md" | grep -v '^```'; }

stet new . tool empty
stet add "$package" local/rack
rm -f src/main.tests
block stet > src/main.stet
stet prove --thorough

stet run src/main.stet > printed.txt
block text | diff - printed.txt
