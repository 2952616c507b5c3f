#!/bin/sh
# Proves and releases new projects that have just added this package. Their proofs ask more of its
# claims than its own do, so nothing inside this folder can stand in for them.
#
# Run it from the package's folder. It takes a few minutes unless the proofs are cached.
set -eu

package=$PWD
work=$(mktemp -d)
trap 'rm -rf "$work"' EXIT

# Shows a command's output only if it fails.
quietly() {
  "$@" > "$work/log" 2>&1 || {
    echo "\`$*\` exited with $?:"
    cat "$work/log"
    exit 1
  }
}

# Goes to a caller's folder, and adds the package to it.
enter() {
  basename "$1"
  cd "$1"
  cp "$package/package.stet" .
  quietly stet add "$package" local/typos
}

# The folder has src/main.stet, and what that should print.
check_program() {
  enter "$1"
  quietly stet prove
  quietly stet release
  out/main > printed
  diff expected printed
}

mkdir -p "$work/program/src"
echo 'Sed te book' > "$work/program/expected"
cat > "$work/program/src/main.stet" <<'END'
import local/typos

fn main() { Console.print(typos.mistype("Send the book", typos.qwerty, 2, [1, 3]).text) }
END
check_program "$work/program"
