#!/bin/sh
# Tests the output and exit codes of the built program, $PROGRAM. It runs in an empty folder.
set -eu

# Runs a command, saves what it prints in the files out and err, and checks its exit code.
expect_exit() {
  expected_code=$1
  shift
  code=0
  "$@" > out 2> err || code=$?
  if [ "$code" != "$expected_code" ]; then
    echo "$*: expected exit code $expected_code, but got $code: $(cat err)"
    exit 1
  fi
}

expect_text() {
  grep -qF -- "$2" "$1" || { echo "expected '$2' in $1, but got: $(cat "$1")"; exit 1; }
}

cat > sod <<END
region 0 0.5 density 1 velocity 0 pressure 1
region 0.5 1 density 0.125 velocity 0 pressure 0.1
ends wall wall
time 0.2
END
expect_exit 0 "$PROGRAM" sod
expect_text out 'shock 3'

{ cat sod; echo 'courant 2'; } > unstable
expect_exit 1 "$PROGRAM" unstable
expect_text err 'stopped at step'

# On a fine grid, every method's mean error in density is below 0.004.
{ cat sod; echo 'cells 4000'; } > fine
expect_exit 0 "$PROGRAM" --profile fine
expect_text out 'Reached time 0.2 '
test "$(grep -c '^  4000 ' out)" = 3
awk '$1 == "density" { for (i = 2; i <= NF; i++) if ($i < 0.004) good++ } END { exit good != 5 }' out

# Pictures change nothing else, even on the fine grid and the largest canvas.
mv out without
{
  cat fine
  echo 'canvas 200 100'
  for quantity in density velocity pressure; do
    printf 'plot %s\nhistory %s 0.45\nmap %s\n' $quantity $quantity $quantity
    printf 'plot %s 0.1234567\nplot %s 0.14\n' $quantity $quantity
  done
} > drawn
expect_exit 0 "$PROGRAM" --profile drawn
test "$(grep -Ec '^(Plot|History|Map) of ' out)" = 78
awk '/^Plot of/ { skip = 1 } /^Reached time/ { skip = 0 } !skip' out | cmp - without

# On a fine grid, ringing and wide rarefactions add no rows to Sod's five reflections.
{ sed 's/time 0.2/time 1.5/' sod; printf 'cells 2000\nmethods godunov muscl\n'; } > echoes
expect_exit 0 "$PROGRAM" echoes
for method in godunov muscl; do
  test "$(awk -v method=$method '/^Reflections/ { printf "%s ", $4; is_listing = 1 }
    is_listing && $1 == method { printf "%s ", $2 }' out)" \
    = 'left rarefaction compression right compression compression rarefaction '
done

# However many times are reported, no two print alike.
{ cat sod; printf 'cells 2\nreports 50000\nprobe 0\nmethods hll\n'; } > many
expect_exit 0 "$PROGRAM" many
test "$(awk '/^Mean/ { exit } $1 ~ /^[0-9]/ { print $1 }' out | sort -u | wc -l)" -eq 50001

if [ -w /dev/full ]; then
  expect_exit 3 sh -c '"$0" sod > /dev/full' "$PROGRAM"
  expect_text err 'the report is incomplete'
fi

expect_exit 2 "$PROGRAM" missing
expect_text err 'no such file or folder'

expect_exit 0 "$PROGRAM" --help
expect_text out usage
