#!/bin/sh
# The README's example, in a new project that adds this package, prints just what's shown under it.
set -eu

package=$(pwd)
work=$(mktemp -d)
trap 'rm -rf "$work"' EXIT

# Prints the README's code block in this language.
block() { sed -n "/^\`\`\`$1\$/,/^\`\`\`\$/p" "$package/README.md" | sed '1d; $d'; }

cd "$work"
stet new faults tool empty
cd faults
stet add "$package" local/regimes
block stet > src/main.stet
stet run > "$work/printed"
block text | diff - "$work/printed"
