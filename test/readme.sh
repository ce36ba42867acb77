#!/bin/sh
# Runs README.md's examples in order, as a new user would, and checks what each prints.
set -eu

package=$(pwd)
folder=$(mktemp -d)
trap 'rm -rf "$folder"' EXIT
stet new "$folder/game" tool empty
cd "$folder/game"
stet add "$package" games/outlive

# Prints the block of this language that has this number.
block() {
  awk -v fence="\`\`\`$1" -v wanted="$2" '
    /^```/ { is_inside = $0 == fence && ++count == wanted; next }
    is_inside
  ' "$package/README.md"
}

count=$(grep -c '^```stet' "$package/README.md")
for number in $(seq "$count"); do
  block stet "$number" > example.stet
  stet run example.stet > printed
  block text "$number" | diff - printed
done
