#!/bin/sh
# Adds the package to a new program, as a user would. That program proves the package's claims again
# and may assume less than the package does, so a proof can pass here and fail there.
set -eu

package=$PWD
work=$(mktemp -d)
trap 'rm -rf "$work"' EXIT
cd "$work"
stet new caller tool empty
cd caller
stet add "$package" trees/arborescence

echo "README.md's example proves in a program that must not panic, and prints what its comments say."
{
  printf 'must not panic\n\n'
  sed -n '/^```stet$/,/^```$/p' "$package/README.md" | grep -v '^```'
} > src/main.stet
stet prove
sed -n 's|.*Console.print(.*)  // ||p' src/main.stet > "$work/expected"
stet run src/main.stet > "$work/printed"
diff "$work/expected" "$work/printed"
