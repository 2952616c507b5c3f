#!/bin/sh
# Proves and releases new projects that have just added this package. Their proofs ask more of its
# claims than its own do, so nothing inside this folder can stand in for them.
#
# Run it from the package's folder. It takes a few minutes unless the proofs are cached.
set -eu

package=$PWD
work=$(mktemp -d)
trap 'rm -rf "$work"' EXIT

# Shows a command's output only if it fails.
quietly() {
  "$@" > "$work/log" 2>&1 || {
    echo "\`$*\` exited with $?:"
    cat "$work/log"
    exit 1
  }
}

# Goes to a caller's folder, and adds the package to it.
enter() {
  basename "$1"
  cd "$1"
  cp "$package/package.stet" .
  quietly stet add "$package" local/typos
}

# The folder has src/main.stet, and what that should print.
check_program() {
  enter "$1"
  quietly stet prove
  quietly stet release
  out/main > printed
  diff expected printed
}

# Each of README.md's examples is a whole program, and the next plain block is what it prints. The
# two blocks of commands set up the first one, and run it.
awk -v work="$work" '
  /^```/ && file { close(file); file = ""; next }
  /^```sh/ { file = sprintf("%s/commands-%d", work, ++commands); next }
  /^```stet/ {
    folder = sprintf("%s/example-at-line-%03d", work, NR)
    system("mkdir -p \"" folder "/src\"")
    file = folder "/src/main.stet"
    next
  }
  /^```/ { file = folder "/expected"; next }
  file { print > file }
' README.md

# The first example runs by just the commands that a newcomer is given.
set -- "$work"/example-*
echo "first-steps"
cd "$work"
sed 's|PATH/TO/THIS/FOLDER|"$package"|' commands-1 > setup
quietly env package="$package" sh -e setup
cd try-typos
cp "$1/src/main.stet" src/
quietly sh -e ../commands-2
tail -n "$(wc -l < "$1/expected")" "$work/log" | diff "$1/expected" -

for example in "$work"/example-*; do
  check_program "$example"
done

# A caller only proves the claims that its calls need, so this one makes every call, and leaves the
# settings to be known at run time.
mkdir -p "$work/every-call/src"
printf '%s\n' 'Send Zoe' 'Send Zoe' '1 true true' > "$work/every-call/expected"
cat > "$work/every-call/src/main.stet" <<'END'
import local/typos

fn main() {
  text = "Send Zoe"
  ignore_case = Random.below(2) == 0
  layout = [typos.qwerty, typos.dvorak, typos.qwertz, typos.azerty][Random.below(4)]
  mix = typos.Mix.only(typos.Kind.all)
  protected = typos.occurrences(text, "Zoe", ignore_case)

  var results = typos.misspellings(text, layout, 2, 1, 7, protected, mix, [], ignore_case)
  results.push(typos.mistype(text, layout, 1, [7], protected, mix, ignore_case))
  for mistyped in results { Console.print(typos.undo(mistyped, mistyped.slips).text) }

  own = typos.Layout.new([typos.Row { indent: 0, left_hand_keys: 1, plain: "ab", shifted: "AB" }])
  if own.keystroke('a') is some(a) {
    has_mirror = own.mirror(a) is not none
    has_capital = own.flip_shift(a) is not none
    Console.print("{own.neighbors(a).size} {has_mirror} {has_capital}")
  }
}
END
check_program "$work/every-call"

# This one names every argument, and proves claims of its own from the package's.
mkdir -p "$work/own-claims/src"
printf '%s\n' 'Send Zoe' '2' > "$work/own-claims/expected"
cat > "$work/own-claims/src/main.stet" <<'END'
must only panic explicitly

import local/typos { Mistyped, Mix, Span }

fn with_a_slip(text: Str, protected: [Span], mix: Mix, ignore_case: Bool) -> Mistyped {
  claim if succeeds { (result.text == text) == result.slips.is_empty() }
  claim if succeeds { typos.undo(result, result.slips).text == text }
  claim if succeeds {
    every slip in result.slips { slip.typed != slip.intended and mix.weight(slip.kind) > 0 }
  }

  typos.mistype(
    text: text,
    layout: typos.qwerty,
    budget: 1,
    numbers: [7],
    protected: protected,
    mix: mix,
    ignore_case: ignore_case,
  )
}

fn two_misspellings(text: Str, ignore_case: Bool) -> List<Mistyped> {
  claim if succeeds {
    every mistyped in result { mistyped.text != text }
  }

  typos.misspellings(
    text: text,
    layout: typos.qwerty,
    slips_each: 1,
    count: 2,
    number: 7,
    protected: [],
    mix: Mix {},
    avoid: [],
    ignore_case: ignore_case,
  )
}

fn main() {
  ignore_case = Random.below(2) == 0
  zoe = typos.occurrences(text: "Send Zoe", part: "Zoe", ignore_case: ignore_case)
  mistyped = with_a_slip("Send Zoe", zoe, Mix {}, ignore_case)
  Console.print(typos.undo(mistyped: mistyped, picks: mistyped.slips).text)
  Console.print("{two_misspellings("Send Zoe", ignore_case).size}")
}
END
check_program "$work/own-claims"

mkdir "$work/library"
cat > "$work/library/library.stet" <<'END'
pub module

import local/typos

export fn mistyped(text: Str, number: u64) -> Text fails typos.RequestError {
  typos.mistype(text, typos.qwerty, 1, [number]).text
}
END
enter "$work/library"
quietly stet prove
quietly stet release
quietly stet release library.stet --lib js -o dist/js
quietly stet release library.stet --lib c -o dist/c

echo "Every caller was released."
