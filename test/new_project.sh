#!/bin/sh
# Adds the package to a new project as README.md says, and uses it from there. The project is outside
# this folder, since some code compiles in here that doesn't once it's been added to another.
set -eu

package=$PWD
work=$(mktemp -d)
trap 'rm -rf "$work"' EXIT

stet new "$work/project" tool empty
cd "$work/project"

name=$(sed -n 's/.*`stet add PATH_TO_THIS_FOLDER \([^`]*\)`.*/\1/p' "$package/README.md")
stet add "$package" "$name"

# Each Stet block of README.md is a whole program.
awk -v work="$work" '
  /^```/ { file = ($0 ~ /^```stet/) ? work "/example_" (++count) ".stet" : ""; next }
  file { print > file }
' "$package/README.md"

# Builds an example as the project's program, and compares what it prints with standard input.
check_example() {
  echo "README.md's $(basename "$1" .stet)"
  cp "$1" src/main.stet
  stet build </dev/null
  tmp/main </dev/null >"$work/printed"
  diff -u - "$work/printed"
}

check_example "$work/example_1.stet" <<'END'
[[2, 1, 2]]
[[2, 0, 1], [1, 1, 2], [0, 2, 3]]
[[2, 0, 3], [1, 1, 4], [0, 2, 5]]
1 x [2, 0, 1]
2 x [2, 0, 3]
END

check_example "$work/example_2.stet" <<'END'
[1, 2, 2, 1] leaves [0, 0, 1, 0]
[1, 2, 2, 1] and [0, 3, 3, 0]
END
