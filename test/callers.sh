#!/bin/sh
# Checks that a program outside the package can prove the rules of showing a frame, with no hints.
# The package's own proof doesn't show that. A caller's prover goes through the lemmas again, with
# none of the saved proofs, and takes less for granted.
set -eu

package=$PWD
work=$(mktemp -d)
trap 'rm -rf "$work"' EXIT

# The cache starts empty, as on a new user's machine.
export STET_CACHE="$work/cache"

# Makes a new program that adds the package, and will show its frames by the call $1.
start_caller() {
  call=$1
  cd "$(mktemp -d "$work/caller.XXXXXX")"
  stet new lamps tool empty >/dev/null
  cd lamps
  stet add "$package" display/backlight >/dev/null
}

# Gives the program one step, which makes the claims in $1, and proves it.
prove_caller() {
  if [ "$call" = show ]; then
    signature='limits: Limits) -> Output'
    claims=$(printf '%s\n' "$1" | sed 's/output/result/g')
    arguments='frame, limits'
    use='output = step(edit dimmer, frame, limits)'
  else
    signature='limits: Limits, edit output: Output)'
    claims=$1
    arguments='frame, limits, edit output'
    use='var output = Output {}; step(edit dimmer, frame, limits, edit output)'
  fi

  cat >src/main.stet <<END
import display/backlight { Dimmer, Glow, Limits, Output, Panel }

fn step(edit dimmer: Dimmer, frame: [u32], $signature {
  $claims

  dimmer.$call($arguments)
}

fn main() {
  var dimmer = Dimmer.new(Panel { width: 4, height: 4, columns: 2, rows: 2 }, Glow.bell(0.6, 2.0))
  (frame, limits) = (List.filled(16, u32(0xffffff)), Limits { budget: 100, fade: 8 })
  $use
  Console.print("{output.levels.sum(level => Int(level))}")
}
END

  rm -rf proofs
  stet prove >../log 2>&1
}

fail() {
  printf 'With %s, %s\n%s\n\n' "$call" "$1" "$(cat ../log)" >&2
  touch "$work/failed"
}

expect_claims() {
  prove_caller "$1" || fail "a caller can't prove: $1"
}

expect_rule() {
  expect_claims "claim if succeeds { $1 }"
}

# Prints the body of the dimmer's method $2, from the package's file $1, in a caller's words.
body_of() {
  sed -n "/^pub .*fn Dimmer\.$2(/,/^}/p" "$package/$1" |
    awk '/^}/ { exit } in_body; /[{]$/ { in_body = 1 }' |
    sed 's/@/dimmer./g; s/self/dimmer/g; s/before/(old dimmer)/g' |
    sed 's/counts_match_view/backlight.&/'
}

# Whatever the package claims, a caller can claim too. These are read from its source, so that a
# rule that's added later is checked as well. Each `grep .` stops the script if it finds nothing.
check_package_claims() {
  claimed=$(body_of backlight.stet "$call" | awk '/^  [^ }]/ { keep = /^  claim / } keep' | grep .)
  expect_claims "${claimed#  }"

  # The rules that `keeps_rules` joins have to be open to a caller who only wants some of them.
  rules=$(body_of rules.stet keeps_rules | sed 's/^/  /' | grep .)
  expect_claims "claim if succeeds {
$rules
  }"

  # These aren't on the calls, but on the whole package and on the type.
  expect_claims 'claim never panics
  claim every columns: Int {
    every rows: Int {
      every lamp: Glow {
        if (old dimmer).has_lamps(columns, rows, lamp) { dimmer.has_lamps(columns, rows, lamp) }
      }
    }
  }

  claim every width: Int {
    every height: Int {
      if (old dimmer).has_pixels(width, height) { dimmer.has_pixels(width, height) }
    }
  }'
}

# Some rules that a driver might pick, each in a program by itself.
check_single_rules() {
  expect_rule 'if output.ceiling == 255 { output.clipped == output.too_dim }'
  expect_rule 'dimmer.obeys(old dimmer.levels, limits)'
  expect_rule 'dimmer.accounts_for(frame, output)'
  expect_rule 'dimmer.serves_nearest_first(frame, limits)'
  expect_rule 'if dimmer.levels.sum() < limits.budget { dimmer.lights(frame, output) }'
  expect_rule 'dimmer.idles(frame, old dimmer.levels, limits)'
  expect_rule 'dimmer.rolls(frame, old dimmer.ceiling, limits)'
  expect_rule 'dimmer.wastes_no_lamp(frame, old dimmer.levels, limits)'
  expect_rule 'dimmer.keeps_to_walls(frame, old dimmer.levels, limits)'
  expect_rule 'dimmer.keeps_rules(old dimmer, frame, limits, output)'
  expect_rule 'output.levels.sum() <= limits.budget'

  # Claims never run, so one run stands for all of those programs.
  if ! stet run src/main.stet >../log 2>&1 || [ "$(cat ../log)" != 100 ]; then
    fail "the levels don't add up to 100."
  fi

  # That run spent the whole budget, so this claim is false. It has to be what the prover refuses.
  if prove_caller 'claim if succeeds { output.levels.sum() < limits.budget }' ||
    ! grep -q "couldn't prove .*levels.sum() < limits.budget" ../log; then
    fail "a false claim isn't refused."
  fi
}

check_call() {
  start_caller "$1"
  check_package_claims
  check_single_rules
}

# The first proof takes most of the time, and fills the cache. The rest can then go side by side.
start_caller show
expect_rule 'dimmer.keeps_rules(old dimmer, frame, limits, output)'

check_call show &
show_job=$!
check_call show_into &
show_into_job=$!
wait $show_job || touch "$work/failed"
wait $show_into_job || touch "$work/failed"
[ ! -e "$work/failed" ]
