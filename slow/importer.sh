#!/bin/sh
# Runs each example in the README from a new project. Such a project proves some of the package's
# claims again, in a different setting and without proofs/, so a proof that only just passes here
# can fail there. Run it from the package's top.
set -eu

package=$PWD
project=$(mktemp -d)
trap 'rm -rf "$project"' EXIT

# Prints the README's nth block in this language.
readme_block() {
  awk -v fence="\`\`\`$1" -v n="$2" '
    $0 == "```" { inside = 0 }
    inside { print }
    $0 == fence && ++seen == n { inside = 1 }
  ' "$package/README.md"
}

examples=$(grep -c '^```stet$' "$package/README.md")

cd "$project"
stet new . tool empty
stet add "$package" space/sendbuffer
for n in $(seq "$examples"); do
  readme_block stet "$n" > src/main.stet
  stet prove --thorough
  stet run src/main.stet > printed.txt
  readme_block text "$n" | diff - printed.txt
done
