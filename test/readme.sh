#!/bin/sh
# Runs README.md's example as it's shown, in a copy of the library, and compares what it prints.
. hosts/c/script.sh

# Prints the block that's fenced for a language.
block() { sed -n "/^\`\`\`$1\$/,/^\`\`\`\$/p" README.md | sed '1d;$d'; }

copy=$(mktemp -d)
trap 'rm -rf "$copy"' EXIT
cp -R ./*.stet src "$copy"
block c > "$copy/example.c"
block sh > "$copy/commands.sh"
(cd "$copy" && sh -e commands.sh > printed.txt)
block text | diff - "$copy/printed.txt"
