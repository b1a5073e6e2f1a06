#!/bin/sh
# Adds the package to a new project as README.md says, and uses it from there. The project is outside
# this folder, since some code compiles in here that doesn't once it's been added to another.
set -eu

package=$PWD
work=$(mktemp -d)
trap 'rm -rf "$work"' EXIT

stet new "$work/project" tool empty
cd "$work/project"

name=$(sed -n 's/.*`stet add PATH_TO_THIS_FOLDER \([^`]*\)`.*/\1/p' "$package/README.md")
stet add "$package" "$name"

# Each Stet block of README.md is a whole program. A comment after a print gives the lines that it
# prints, with ", and then " between them.
awk -v work="$work" '
  /^```stet/ { example = work "/example_" (++count); printf "" >(example ".said"); next }
  /^```/ { example = "" }
  example { print >(example ".stet") }
  example && sub(/.*Console\.print\(.*  \/\/ /, "") {
    gsub(/, and then /, "\n")
    print >(example ".said")
  }
' "$package/README.md"

for source in "$work"/example_*.stet; do
  example=${source%.stet}
  echo "README.md's $(basename "$example")"
  cp "$source" src/main.stet
  stet build
  tmp/main >"$example.printed"
  diff -u "$example.said" "$example.printed"
done

# These hold even if the README's comments are changed.
diff -u - "$work/example_1.printed" <<'END'
[[2, 1, 2]]
[[2, 0, 1], [1, 1, 2], [0, 2, 3]]
[[2, 0, 3], [1, 1, 4], [0, 2, 5]]
1 x [2, 0, 1]
2 x [2, 0, 3]
END

diff -u - "$work/example_2.printed" <<'END'
[1, 2, 2, 1] leaves [0, 0, 1, 0]
[1, 2, 2, 1] and [0, 3, 3, 0]
END

diff -u - "$work/example_3.printed" <<'END'
[0, 4, 0] costs 4
it leaves [1, 0]
END

# The demo and everything in tests/ only use what's public, so they have to work from here too.
copy_into() {
  folder=$1
  shift
  mkdir -p "$folder"
  for file in "$@"; do
    sed "s|^import balance|import $name|" "$file" >"$folder/$(basename "$file")"
  done
}

copy_into src "$package"/demo/*
copy_into tests "$package"/tests/*.tests
copy_into tests/helpers "$package"/tests/helpers/*
stet test

# A project's proofs redo those of the package that they rest on, and proofs/ isn't added with it.
stet prove --thorough
