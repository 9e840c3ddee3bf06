#!/bin/sh
# Follows README.md as a new user would: adds the package to an empty project, runs the example
# there, and compares what it prints with the output that README.md shows.
set -eu

package=$PWD
project=$(mktemp -d)
trap 'rm -rf "$project"' EXIT

# Prints what's inside README.md's fences for this language.
fenced() {
  awk -v fence="\`\`\`$1" '/^```/ { inside = ($0 == fence); next } inside' "$package/README.md"
}

cd "$project"
cp "$package/package.stet" .
fenced stet > main.stet
fenced text > expected.txt
test -s expected.txt

stet add "$package" local/weekbars
stet run main.stet > printed.txt
diff -u expected.txt printed.txt
