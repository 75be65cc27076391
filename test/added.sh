#!/bin/sh
# Adds the package to a new program, as a user would, and runs README.md's examples there. Some
# mistakes, such as an import that starts at the project's root, only show once it's been added.
set -eu

package=$(pwd)
program=$(mktemp -d)
trap 'rm -rf "$program"' EXIT
cd "$program"

stet new . tool empty
stet add "$package" civic/apportion
awk '/^```$/ { file = "" } file { print > file } /^```stet$/ { file = "example" ++count ".txt" }' \
  "$package/README.md"

for example in example*.txt; do
  cp "$example" src/main.stet

  # The example says what it prints, in the comments at the ends of its lines.
  sed -n 's|^  Console\.print(.*) *// ||p' src/main.stet > expected.txt
  test -s expected.txt
  stet run > printed.txt
  diff expected.txt printed.txt
done
