#!/bin/sh
# Follows README.md's first steps in a new folder. Its example has to print what it says.
set -e
readme="$PWD/README.md"
block() { sed -n "/^\`\`\`$1\$/,/^\`\`\`\$/p" "$readme" | sed '1d;$d'; }

folder=$(mktemp -d)
trap 'rm -rf "$folder"' EXIT
mkdir "$folder/skipfs"
cp -R package.stet skipfs.stet core "$folder/skipfs"
cd "$folder"

eval "$(block sh)"
block stet > src/main.stet
stet run > "$folder/printed.txt"
block text | diff - "$folder/printed.txt"
