# Helpers for the scripts that use the package as a separate program would. A script that sources
# this is left in a new program that has added the package as README.md says.

set -eu
package=$PWD
work=$(mktemp -d)
trap 'rm -rf "$work"' EXIT

# Runs a command, and shows its output only if it fails.
quietly() {
  "$@" >"$work/log" 2>&1 || {
    cat "$work/log" >&2
    return 1
  }
}

# Releases the program on standard input as out/main. The argument names it if that fails.
release() {
  cat >src/main.stet
  quietly stet release || {
    echo "can't be released: $1" >&2
    return 1
  }
}

# Checks all that the last release prints.
expect_output() {
  printed=$(out/main)
  [ "$printed" = "$1" ] || {
    printf 'expected:\n%s\nprinted:\n%s\n' "$1" "$printed" >&2
    return 1
  }
}

quietly stet new "$work/program" tool empty
cd "$work/program"
quietly stet add "$package" local/alignment
