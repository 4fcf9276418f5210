#!/bin/sh
# Follows README.md's first example from an empty folder, and checks what it prints.
set -e
package=$PWD
folder=$(mktemp -d)
trap 'rm -rf "$folder"' EXIT

# Prints README.md's first block in this language.
block() {
  awk -v fence="\`\`\`$1" 'on && /^```/ { exit } on { print } $0 == fence { on = 1 }' "$package/README.md"
}

mkdir "$folder/rangelock" "$folder/program"
cp ./*.stet "$folder/rangelock"
cd "$folder/program"
block sh | sh -e > /dev/null
block stet > src/main.stet
stet run > printed
test -s printed
block text | diff - printed
