#!/bin/sh
# README.md has to show example/main.stet as it is, and what it prints.
set -e
work=$(mktemp -d)
trap 'rm -rf "$work"' EXIT

# Prints README.md's first block in the language $1.
block() {
  awk -v fence="\`\`\`$1" 'inside && /^```/ { exit } inside; $0 == fence { inside = 1 }' README.md
}

# A user imports the package by the name that they gave it.
block stet > "$work/shown"
sed '1,2d; s|^import heat_matrix|import thermal/heat_matrix|' example/main.stet | diff - "$work/shown"

stet build example/main.stet -o "$work/example" > /dev/null
"$work/example" > "$work/printed"
block text | diff - "$work/printed"
