#!/bin/sh
# Tests the output and exit codes of the built program, $PROGRAM. It runs in an empty folder.
set -eu

# Runs a command, saves what it prints in the files out and err, and checks its exit code.
expect_exit() {
  expected_code=$1
  shift
  code=0
  "$@" > out 2> err || code=$?
  if [ "$code" != "$expected_code" ]; then
    echo "$*: expected exit code $expected_code, but got $code: $(cat err)"
    exit 1
  fi
}

expect_text() {
  grep -qF -- "$2" "$1" || { echo "expected '$2' in $1, but got: $(cat "$1")"; exit 1; }
}

examples=$(dirname "$0")/../examples
replay_morning() {
  "$PROGRAM" replay "$examples/chiller.ctl" --readings "$examples/morning.txt" "$@"
}

replay_litres() {
  "$PROGRAM" replay "$examples/litres.ctl" --readings "$examples/litres.txt" "$@"
}

# The examples in README.md.
expect_exit 0 "$PROGRAM" compile "$examples/litres.ctl"
expect_text out 'step 1 {  // needs at most 47'
expect_text out 'litres = litres + poured  // line 9'

expect_exit 0 replay_litres --cut 5
expect_text out 'litres             28           28'
expect_text out '1 power cut in 20 operations.'

expect_exit 3 replay_litres --cut 4 --without-saves
expect_text out 'litres             28           40  CORRUPTED'

expect_exit 0 "$PROGRAM" compile "$examples/chiller.ctl"
expect_text out 'restore litres, owed, deliveries'
expect_text err 'chiller.ctl:31: warning: `print_receipt`'

expect_exit 0 replay_morning --cut 13,28
expect_text out 'The stored totals are the same.'
expect_text out '`print_receipt` on line 31'

expect_exit 3 replay_morning --cut 13 --without-saves
expect_text out '28           40  CORRUPTED'

expect_exit 0 replay_morning --dark --trace
expect_text out 'POWER CUT'

expect_exit 0 "$PROGRAM" compile "$examples/meter.ctl"
expect_text out 'wait 40  // line 8'
expect_text err "but the charge can't run out there"
expect_exit 1 "$PROGRAM" compile "$examples/meter.ctl" --budget 54
expect_text err 'meter.ctl:8: error: this block needs 55, but the budget is 54'

{ cat "$examples/meter.ctl"; echo 'headroom 8'; } > cautious
expect_exit 0 "$PROGRAM" compile cautious
expect_text out 'wait 48  // line 8'
expect_exit 1 "$PROGRAM" compile cautious --budget 59
expect_text err 'cautious:8: error: this block needs 60, but the budget is 59'

expect_exit 2 "$PROGRAM" compile missing
expect_text err 'no such file or folder'

expect_exit 0 "$PROGRAM" --help
expect_text out usage

# A program of 100,000 lines.
grep -E '^(budget|cost)' "$examples/chiller.ctl" > costs
{
  cat costs
  echo 'stored total'
  seq 100000 | sed 's/.*/var v& = total % 2; if v& { total += 3 } else { total += 1 }/'
} > long
expect_exit 0 "$PROGRAM" replay long --dark
expect_text out 'total         200000       200000'

# The same with a large capacitor. It should take a second or two.
expect_exit 0 timeout 60 "$PROGRAM" replay long --dark --budget 1000000
expect_text out 'total         200000       200000'

# Calls that double the program with each line, as far as they're allowed to.
{
  cat costs
  echo 'stored total fn f0() { total += 1 }'
  for level in $(seq 21); do echo "fn f$level() { f$((level - 1))() f$((level - 1))() }"; done
  echo 'f21()'
} > doubling
expect_exit 0 "$PROGRAM" replay doubling
expect_text out 'total        2097152      2097152'
echo 'f21()' >> doubling
expect_exit 1 "$PROGRAM" compile doubling
expect_text err 'doubling:27:1: error: with a copy of `f21` for this call'

# A million readings, into the largest array there can be.
{
  cat costs
  echo 'sensor probe cost 5; stored sum; stored seen[2147483647]'
  echo 'while true { var x = read(probe); sum += x % 10; seen[2147483646 - x % 2] += 1 }'
} > busy
seq 1000000 | sed 's/^/probe /' > readings
expect_exit 0 "$PROGRAM" replay busy --readings readings --dark
expect_text out '4500000      4500000'
expect_text out 'seen[2147483646]         500000       500000'

# With so small a capacitor, the power fails after every read of the meter but the first.
{
  cat costs
  echo 'sensor probe cost 20 unrepeatable; stored sum'
  echo 'while true { var x = read(probe); sum += 1 }'
} > meter
expect_exit 0 "$PROGRAM" replay meter --readings readings --dark --budget 75
expect_text out 'would have lost 999,999 readings.'

# With a little less, it runs out during those reads.
expect_exit 0 "$PROGRAM" replay meter --readings readings --dark --budget 70
expect_text out 'The charge ran out 999,999 times during `probe` on line 5,'

# In a block, it sleeps instead.
yes 'flow 1' | head -n 1000000 > pulses
expect_exit 0 "$PROGRAM" replay "$examples/meter.ctl" --readings pulses --dark --budget 75
expect_text out '0 power cuts in'
expect_text out 'Slept 1,000,000 times to recharge.'

# One block of 100,000 steps, with more paths than could ever be listed. Each line needs up to 35.
{
  cat costs
  echo 'cost gauge 2; action ring() cost 1; stored total; together {'
  seq 50000 | sed 's/.*/if total % 2 { ring(); total += 3 } else { total += 1 }/'
  echo '}'
} > block
expect_exit 1 "$PROGRAM" compile block
expect_text err 'block:4: error: this block needs 1750012, but the budget is 100'
expect_exit 0 "$PROGRAM" replay block --dark --budget 1750012
expect_text out '0 power cuts in'

# One unit less is refused, without trying every smaller budget.
expect_exit 1 timeout 60 "$PROGRAM" compile block --budget 1750011
expect_text err 'this block needs 1750012, but the budget is 1750011'

# Nor are they all tried for a statement that's too costly with its save, however much that costs.
{
  sed 's/save 3/save 1000000000/' costs
  echo 'stored total stored other total = 0'
  seq 100000 | sed 's/.*/other = &/'
  echo 'total += 1'
} > dear
expect_exit 1 timeout 60 "$PROGRAM" compile dear --budget 1000000000
expect_text err 'this statement needs 1000000022, but the budget is 1000000000'

# That block with as much headroom as the largest budget has room for, and then one more.
{ cat block; echo 'headroom 2145883635'; } > roomy
expect_exit 0 "$PROGRAM" replay roomy --dark --budget 2147483647
expect_text out '0 power cuts in'
echo '+ 1' >> roomy
expect_exit 1 "$PROGRAM" compile roomy --budget 2147483647
expect_text err 'this block needs 2147483648, but the budget is 2147483647'

# Blocks and calls, nested as deeply as they're allowed to be.
{
  cat costs
  echo 'cost gauge 2; stored total; fn f0() { total += 1 }'
  for level in $(seq 1249); do echo "fn f$level() { together { f$((level - 1))() } }"; done
  echo 'f1249()'
} > nested
expect_exit 0 "$PROGRAM" replay nested --dark
expect_exit 1 "$PROGRAM" replay nested --budget 20
expect_text err 'this block needs 27'

# The deepest expression there can be, in the last arm of the longest chain, in the deepest blocks.
repeated() { seq "$2" | sed "s/.*/$1/"; }
{
  cat costs
  echo 'cost gauge 2; stored total; stored a[1]; together {'
  repeated 'if 1 {' 998
  repeated 'if total { total = 5 } else' 1500
  echo 'if 1 { total = 7 +'
  repeated 'a[(0 *' 999
  echo 'a[(0)]'
  repeated ')]' 999
  repeated '}' 1000
} > deepest
expect_exit 0 "$PROGRAM" replay deepest --dark --budget 100000
expect_text out 'total               7            7'
expect_exit 0 "$PROGRAM" compile deepest --budget 100000
expect_exit 1 "$PROGRAM" compile deepest
expect_text err 'this block needs'
