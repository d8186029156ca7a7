#!/bin/sh
# Runs README.md's example in a new project, as a user would, and compares what it prints.
set -eu

package=$PWD
project=$(mktemp -d)
trap 'rm -rf "$project"' EXIT

# Prints the block that's marked with this language.
block() { sed -n "/^\`\`\`$1\$/,/^\`\`\`\$/p" "$package/README.md" | sed '1d;$d'; }

cd "$project"
cp "$package/package.stet" .
stet add "$package" imports/byname
block stet > example.stet
stet run example.stet > printed
block text | diff - printed
