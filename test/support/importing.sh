# Helpers for the scripts that use the package from a new program, as a user would. That program may
# assume less than the package does, so a proof can pass in the package and fail there.
# Source this from the package's folder.

package=$PWD
work=$(mktemp -d)
trap 'rm -rf "$work"' EXIT

# Makes an empty program, and moves into its folder.
new_program() {
  cd "$work"
  stet new caller tool empty
  cd caller
}

# Makes README.md's Nth example the program, under `must not panic`.
use_example() {
  {
    printf 'must not panic\n\n'
    awk -v wanted="$1" '
      /^```/ { is_inside = ($0 == "```stet" && ++count == wanted); next }
      is_inside
    ' "$package/README.md"
  } > src/main.stet
}

# Runs a command, which has to print what the example's comments say.
expect_commented_output() {
  sed -n 's|.*Console.print(.*)  // ||p' src/main.stet > "$work/expected"
  "$@" > "$work/printed"
  diff "$work/expected" "$work/printed"
}

prove_example() {
  echo "README.md's example $1 proves under must not panic, and prints what its comments say."
  use_example "$1"
  stet prove
  expect_commented_output stet run src/main.stet
}

# Makes callers/NAME.stet the program, and proves it. What stet says is left in $work/proved.
prove_caller() {
  echo "A program can prove callers/$1.stet."
  sed 's|^import arborescence|import trees/arborescence|' "$package/callers/$1.stet" > src/main.stet
  stet prove -v 2>&1 | tee "$work/proved"
  grep -qx 'prove: passed.' "$work/proved"
}
