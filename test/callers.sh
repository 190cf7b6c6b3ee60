#!/bin/sh
# Checks that a program outside the package can prove the rules of showing a frame, with no hints.
# The package's own proof doesn't show that. A caller's prover goes through the lemmas again, with
# none of the saved proofs, and takes less for granted.
set -eu

package=$PWD
work=$(mktemp -d)
trap 'rm -rf "$work"' EXIT

# The cache starts empty, as on a new user's machine.
export STET_CACHE="$work/cache"

# Makes a new program that adds the package, and will show its frames by the call $1.
start_caller() {
  call=$1
  cd "$(mktemp -d "$work/caller.XXXXXX")"
  stet new lamps tool empty >/dev/null
  cd lamps
  stet add "$package" display/backlight >/dev/null
}

# Gives the program one step, which makes the claims in $1, and proves it.
prove_caller() {
  if [ "$call" = show ]; then
    signature='limits: Limits) -> Output'
    claims=$(printf '%s\n' "$1" | sed 's/output/result/g')
    arguments='frame, limits'
    use='output = step(edit dimmer, frame, limits)'
  else
    signature='limits: Limits, edit output: Output)'
    claims=$1
    arguments='frame, limits, edit output'
    use='var output = Output {}; step(edit dimmer, frame, limits, edit output)'
  fi

  cat >src/main.stet <<END
import display/backlight { Dimmer, Glow, Limits, Output, Panel }

fn step(edit dimmer: Dimmer, frame: [u32], $signature {
  $claims

  dimmer.$call($arguments)
}

fn main() {
  var dimmer = Dimmer.new(Panel { width: 4, height: 4, columns: 2, rows: 2 }, Glow.bell(0.6, 2.0))
  (frame, limits) = (List.filled(16, u32(0xffffff)), Limits { budget: 100, fade: 8 })
  $use
  Console.print("{output.levels.sum(level => Int(level))}")
}
END

  rm -rf proofs
  stet prove >../log 2>&1
}

fail() {
  printf 'With %s, %s\n%s\n\n' "$call" "$1" "$(cat ../log)" >&2
  touch "$work/failed"
}

expect_rule() {
  prove_caller "claim if succeeds { $1 }" || fail "a caller can't prove: $1"
}

check_cases() {
  start_caller "$1"
  expect_rule 'if output.ceiling == 255 { output.clipped == output.too_dim }'
  expect_rule 'dimmer.obeys(old dimmer.levels, limits)'
  expect_rule 'dimmer.accounts_for(frame, output)'
  expect_rule 'dimmer.serves_nearest_first(frame, limits)'
  expect_rule 'if dimmer.levels.sum() < limits.budget { dimmer.lights(frame, output) }'
  expect_rule 'dimmer.idles(frame, old dimmer.levels, limits)'
  expect_rule 'dimmer.rolls(frame, old dimmer.ceiling, limits)'
  expect_rule 'dimmer.wastes_no_lamp(frame, old dimmer.levels, limits)'
  expect_rule 'dimmer.keeps_to_walls(frame, old dimmer.levels, limits)'
  expect_rule 'dimmer.keeps_rules(old dimmer, frame, limits, output)'
  expect_rule 'output.levels.sum() <= limits.budget'

  # Claims never run, so one run stands for all of those programs.
  if ! stet run src/main.stet >../log 2>&1 || [ "$(cat ../log)" != 100 ]; then
    fail "the levels don't add up to 100."
  fi

  # That run spent the whole budget, so this claim is false. It has to be what the prover refuses.
  if prove_caller 'claim if succeeds { output.levels.sum() < limits.budget }' ||
    ! grep -q "couldn't prove .*levels.sum() < limits.budget" ../log; then
    fail "a false claim isn't refused."
  fi
}

# The first proof takes most of the time, and fills the cache. The rest can then go side by side.
start_caller show
expect_rule 'dimmer.keeps_rules(old dimmer, frame, limits, output)'

(check_cases show) &
show_job=$!
(check_cases show_into) &
show_into_job=$!
wait $show_job || touch "$work/failed"
wait $show_into_job || touch "$work/failed"
[ ! -e "$work/failed" ]
