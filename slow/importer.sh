#!/bin/sh
# Uses the package as its README says, from a new project. Such a project proves some of the
# package's claims again, in a different setting and without proofs/, so a proof that only just
# passes here can fail there. Run it from the package's top.
set -eu

package=$PWD
project=$(mktemp -d)
trap 'rm -rf "$project"' EXIT

readme_block() { sed -n "/^\`\`\`$1\$/,/^\`\`\`\$/p" "$package/README.md" | sed '1d;$d'; }

cd "$project"
stet new . tool empty
stet add "$package" space/sendbuffer
readme_block stet > src/main.stet
stet prove --thorough
stet run src/main.stet > printed.txt
readme_block text | diff - printed.txt
