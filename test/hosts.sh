#!/bin/sh
# Builds the library for C, and tests it through the sample caller. It runs in the package's folder.
set -eu

stet build --lib c yarn.stet -o dist/c
flags="-O2 -Wall -Wextra -Werror -iquote dist/c"
cc $flags -fsanitize=address,undefined -fno-sanitize-recover=all \
  hosts/c/inspect.c dist/c/yarn_rt.c dist/c/libyarn.a -pthread -lm -o dist/inspect_checked
cc $flags hosts/c/inspect.c dist/c/libyarn.a -pthread -lm -o dist/inspect
cc $flags hosts/c/spin.c -lm -o dist/spin

fail() { echo "FAILED: $1" >&2; exit 1; }
has() { grep -qx "$1" dist/report.txt || fail "the report has no line '$1'"; }

# A short lot that was worked out by hand. It stops, rolls back, and ends inside a fault.
dist/inspect_checked < test/short_lot/readings.txt > dist/report.txt 2> dist/errors.txt
diff test/short_lot/report.txt dist/report.txt
[ "$(cat dist/errors.txt)" = "Line 6 goes backward, and was skipped." ] || fail "rolling back"

# Its lines may end as they do on Windows.
sed 's/$/\r/' test/short_lot/readings.txt | dist/inspect_checked > dist/report.txt 2> dist/errors.txt
diff test/short_lot/report.txt dist/report.txt

# A damaged reading gives no summary.
for line in "" "5" "5 x" "5 -1" "5 4294967296" "99999999999999999999 5" "5 5 5"; do
  status=0
  echo "$line" | dist/inspect_checked > dist/report.txt 2> dist/errors.txt || status=$?
  [ $status = 1 ] && [ ! -s dist/report.txt ] || fail "'$line' was accepted"
  [ "$(cat dist/errors.txt)" = "Line 1 isn't a length and a thickness." ] || fail "'$line'"
done

# Nor do readings that only a carriage return parts.
if printf '1000 1000\r21000 5000\r' | dist/inspect_checked > dist/report.txt 2> dist/errors.txt; then
  fail "a reading after a carriage return was dropped"
fi

# Prints each byte that's accepted in place of the @ in this input.
accepted_bytes() {
  for byte in $(seq 0 255); do
    input="${1%@*}\\$(printf %03o "$byte")${1#*@}"
    if printf "$input" | dist/inspect > /dev/null 2>&1; then printf '%s ' "$byte"; fi
  done
}

# Only a tab or a space parts two numbers, and only a newline parts two readings.
[ "$(accepted_bytes '5@0')" = "9 32 " ] || fail "the bytes between two numbers"
[ "$(accepted_bytes '5 5@7 7')" = "10 " ] || fail "the bytes between two readings"

# A report that can't be written is a failure.
status=0
echo "1000 1000" | dist/inspect_checked > /dev/full 2> dist/errors.txt || status=$?
[ $status = 1 ] && grep -q "^Can't write the report" dist/errors.txt || fail "a full disk"

# The largest length and thickness are measured like any others.
echo "9223372036854775807 4294967295" | dist/inspect_checked > dist/report.txt
has "Cuts for coarse cloth: 1"

# One worn roller is named.
dist/spin 500 94.2 | dist/inspect_checked > dist/report.txt
has "The front bottom roller shows no pattern."
has "The front top roller is worn."
dist/spin 2000 2544 | dist/inspect_checked > dist/report.txt
has "The front top roller shows no pattern."
has "The back bottom roller is worn."

# Faults every 110 mm, from a part that isn't listed, come 23 to a turn of the back roller.
dist/spin 2000 110 | dist/inspect_checked > dist/report.txt
has "The back bottom roller shows a pattern that also repeats every 111 mm."

# A whole cone from sound rollers blames none, and its summary agrees with the faults it printed.
dist/spin 100000 | dist/inspect > dist/report.txt
[ "$(grep -c 'shows no pattern' dist/report.txt)" = 3 ] || fail "a sound roller was blamed"
has "Length: 100000.000 m, faults: $(grep -c ' m: ' dist/report.txt)"
has "Cuts for fine cloth: $(grep -c 'cut for fine' dist/report.txt)"
has "Cuts for coarse cloth: $(grep -c 'cut for coarse' dist/report.txt)"
in_classes=$(awk '/^thi/ { for (i = 3; i <= NF; i++) sum += $i } END { print sum }' dist/report.txt)
has "Length: 100000.000 m, faults: $in_classes"
