#!/bin/sh
# Builds the library for C, and tests it through the sample caller. It runs in the package's folder.
set -eu

stet build --lib c yarn.stet -o dist/c
flags="-O2 -Wall -Wextra -Werror -iquote dist/c"
cc $flags -fsanitize=address,undefined -fno-sanitize-recover=all \
  hosts/c/inspect.c dist/c/yarn_rt.c dist/c/libyarn.a -pthread -lm -o dist/inspect_checked
cc $flags hosts/c/inspect.c dist/c/libyarn.a -pthread -lm -o dist/inspect
cc $flags hosts/c/spin.c -lm -o dist/spin

fail() { echo "FAILED: $1" >&2; exit 1; }
has() { grep -qx -e "$1" dist/report.txt || fail "the report has no line '$1'"; }

# A short lot that was worked out by hand. It stops, rolls back, and ends inside a fault.
dist/inspect_checked < test/short_lot/readings.txt > dist/report.txt 2> dist/errors.txt
diff test/short_lot/report.txt dist/report.txt
[ "$(cat dist/errors.txt)" = "Line 6 goes backward, and was skipped." ] || fail "rolling back"

# Its lines may end as they do on Windows.
sed 's/$/\r/' test/short_lot/readings.txt | dist/inspect_checked > dist/report.txt 2> dist/errors.txt
diff test/short_lot/report.txt dist/report.txt

# A damaged reading gives no summary.
for line in "" "5" "5 x" "5 -1" "5 4294967296" "99999999999999999999 5" "5 5 5"; do
  status=0
  echo "$line" | dist/inspect_checked > dist/report.txt 2> dist/errors.txt || status=$?
  [ $status = 1 ] && [ ! -s dist/report.txt ] || fail "'$line' was accepted"
  [ "$(cat dist/errors.txt)" = "Line 1 isn't a length and a thickness." ] || fail "'$line'"
done

# Nor do readings that only a carriage return parts.
if printf '1000 1000\r21000 5000\r' | dist/inspect_checked > dist/report.txt 2> dist/errors.txt; then
  fail "a reading after a carriage return was dropped"
fi

# Prints each byte that's accepted in place of the @ in this input.
accepted_bytes() {
  for byte in $(seq 0 255); do
    input="${1%@*}\\$(printf %03o "$byte")${1#*@}"
    if printf "$input" | dist/inspect > /dev/null 2>&1; then printf '%s ' "$byte"; fi
  done
}

# Only a tab or a space parts two numbers, and only a newline parts two readings.
[ "$(accepted_bytes '5@0')" = "9 32 " ] || fail "the bytes between two numbers"
[ "$(accepted_bytes '5 5@7 7')" = "10 " ] || fail "the bytes between two readings"

# Inspects the readings on standard input, and expects no summary because this line goes too far back.
stops_at() {
  status=0
  dist/inspect_checked > dist/report.txt 2> dist/errors.txt || status=$?
  [ $status = 1 ] && ! grep -qv ' m: ' dist/report.txt || fail "line $1 went back, and was let by"
  [ "$(tail -n 1 dist/errors.txt)" = "Line $1 goes back more than 1 m, so the lot can't be judged." ] \
    || fail "the message for line $1"
}

# One wild total after 200 m would hide the slubs in the other 800.
awk 'BEGIN { for (x = 2000; x <= 1e9; x += 2000) {
  printf "%.0f %d\n", x, (x > 201e6 && (x - 2000) % 3e6 < 4000 ? 2600 : 1000)
  if (x == 200e6) print "9000000000 1000" } }' > dist/wild.txt
stops_at 100002 < dist/wild.txt

# The limit is 1 m behind the furthest total, which is zero at first.
totals() { printf '%s 1000\n' "$@"; }
totals 5000000 4000000 6000000 | dist/inspect_checked > dist/report.txt 2> dist/errors.txt
has "Length: 6.000 m, faults: 0"
[ "$(cat dist/errors.txt)" = "Line 2 goes backward, and was skipped." ] || fail "going back 1 m"
totals 5000000 3999999 6000000 | stops_at 2
totals 5000000 4400000 3800000 | stops_at 3
[ "$(head -n 1 dist/errors.txt)" = "Line 2 goes backward, and was skipped." ] || fail "two steps back"
totals -1000001 | stops_at 1
totals 9223372036854775807 -9223372036854775808 | stops_at 2

# However the totals wander, a lot is judged just if none was more than 1 m behind an earlier one.
for seed in $(seq 100); do
  awk -v s=$seed 'BEGIN { for (i = 0; i < 12; i++) {
    s = s * 16807 % 2147483647; x += (s % 9 - 3) * 250000; print x, 1000 } }' > dist/wandering.txt
  line=$(awk '$1 < most - 1e6 { print NR; exit } $1 > most { most = $1 }' dist/wandering.txt)
  if [ -n "$line" ]; then
    stops_at "$line" < dist/wandering.txt
  else
    dist/inspect < dist/wandering.txt > dist/report.txt 2> dist/errors.txt || fail "seed $seed"
    has "First grade that it passes: none"
  fi
done

# A report that can't be written is a failure.
status=0
echo "1000 1000" | dist/inspect_checked > /dev/full 2> dist/errors.txt || status=$?
[ $status = 1 ] && grep -q "^Can't write the report" dist/errors.txt || fail "a full disk"

# The largest length and thickness are measured like any others.
echo "9223372036854775807 4294967295" | dist/inspect_checked > dist/report.txt
has "Cuts for coarse cloth: 1"
has "Offset from the nominal: 429496629.50%"

# Inspects the readings on standard input, and keeps what the report says from the evenness on.
grade() { dist/inspect_checked > dist/report.txt; sed -i -n '/^Evenness/,$p' dist/report.txt; }

# A lot with four long faults, worked out by hand.
printf '%s\n' "10000000 0" "15000000 4000" "20000000 0" "980000000 1000" "1000000000 3000" \
  > dist/four_faults.txt
grade < dist/four_faults.txt
diff - dist/report.txt <<'END'
Evenness (CV): 3.47%
Offset from the nominal: 4.00%
Least even stretch: 20.000 m from 0.000 m, with evenness 173.21% and offset 0.00%
Stretch furthest from the nominal: 20.000 m from 980.000 m, with evenness 0.00% and offset 200.00%
Cuts per 100 km for fine cloth: 400
Splices per 100 km for fine cloth: 200
That's judged as 300, since milder or unlike faults hold a burst together.
Yarn more than 10% off count for fine cloth: 2.00%
The lot fails for fine cloth:
- It's more than 3.00% from the nominal.
- It's judged to need over 200 splices per 100 km.
Cuts per 100 km for coarse cloth: 300
Splices per 100 km for coarse cloth: 100
That's judged as 200, since milder or unlike faults hold a burst together.
The lot passes for coarse cloth.
First grade that it passes: coarse
END

# Builds the caller with its settings changed by this sed command.
vary() {
  sed "$1" hosts/c/inspect.c > dist/varied.c
  cc $flags dist/varied.c dist/c/libyarn.a -pthread -lm -o dist/varied
}

# It fails both grades if they demand cuts instead.
vary '/max_cuts_per_100_km = /d; s/max_splices_per_100_km = /max_cuts_per_100_km = /'
dist/varied < dist/four_faults.txt > dist/report.txt
[ "$(grep -cx -e '- It needs over 200 cuts per 100 km.' dist/report.txt)" = 2 ] || fail "cuts"
has "First grade that it passes: none"

# A burst of three slubs is one splice, and passes.
printf '%s\n' "110000000 1000" "110004000 2600" "110300000 1000" "110304000 2600" \
  "110600000 1000" "110604000 2600" "1000000000 1000" | dist/inspect_checked > dist/report.txt
has "Cuts for fine cloth: 3"
has "Splices for fine cloth: 1"
has "Splices for coarse cloth: 0"
has "Splices per 100 km for fine cloth: 100"
has "First grade that it passes: fine"
if grep -q judged dist/report.txt; then fail "a short burst was judged as more than one splice"; fi

# Prints a kilometer with so many slubs of this length and thickness, from a start and a step in mm.
slubs() {
  awk -v count=$1 -v mm=$2 -v thickness=$3 -v start=$4 -v step=$5 'BEGIN {
    for (i = 0; i < count; i++) {
      at = (start + i * step) * 1000
      printf "%.0f 1000\n%.0f %d\n", at, at + mm * 1000, thickness
    }
    print "1000000000 1000"
  }'
}

misses() { grep '^- ' dist/report.txt || true; }
too_many_cuts="- It needs over 1000 cuts per 100 km."

# A slub in every meter is one splice, but too many cuts.
slubs 1000 4 2600 0 1000 | dist/inspect_checked > dist/report.txt
has "Cuts for fine cloth: 1000"
has "Splices for fine cloth: 1"
[ "$(misses)" = "$too_many_cuts" ] || fail "a slub in every meter"
has "First grade that it passes: coarse"

# However few splices they need, each grade takes ten cuts in a kilometer, and no more.
for step in 50 333 1000; do
  for count in 10 11 40; do
    for slub in "4 2600 fine" "20 3600 coarse"; do
      set -- $slub
      slubs $count $1 $2 110000 $step | dist/inspect > dist/report.txt
      has "Cuts per 100 km for $3 cloth: ${count}00"
      has "Splices per 100 km for $3 cloth: 100"
      case "$count $3" in
        10*) expected="" ;;
        *fine) expected=$too_many_cuts ;;
        *) expected=$(printf '%s\n' "$too_many_cuts" "$too_many_cuts") ;;
      esac
      [ "$(misses)" = "$expected" ] || fail "$count slubs for $3, $step mm apart"
    done
  done
done

# A kilometer with no yarn.
echo "1000000000 0" | grade
has "- Its evenness figure is over 12.00%."
has "- Over 2.00% of it is off count."
has "- Its evenness figure is over 20.00%."

# Good yarn passes, and a slight offset keeps its sign.
printf '%s\n' "500000000 1000" "1000000000 999" | grade
has "Offset from the nominal: -0.05%"
has "The lot passes for fine cloth."
has "First grade that it passes: fine"

# Marks that aren't cut still fail fine.
seq 2000 2000 1000000000 | awk '{ print $1, ($1 % 94200 < 4000 ? 1500 : 1000) }' | grade
has "Evenness (CV): 9.88%"
[ "$(grep '^- ' dist/report.txt)" = "- A roller shows a pattern." ] || fail "a pattern alone"
has "First grade that it passes: coarse"

# A negative demand is refused, and its grade is named.
vary 's/SOME(2000)/SOME(-1)/'
status=0
dist/varied < /dev/null 2> dist/report.txt || status=$?
[ $status = 2 ] || fail "a negative demand was accepted"
has "The settings were refused: the coarse grade has a negative demand."

# One worn roller is named.
dist/spin 500 94.2 | dist/inspect_checked > dist/report.txt
has "The front bottom roller shows no pattern."
has "The front top roller is worn."
dist/spin 2000 2544 | dist/inspect_checked > dist/report.txt
has "The front top roller shows no pattern."
has "The back bottom roller is worn."

# Faults every 110 mm, from a part that isn't listed, come 23 to a turn of the back roller.
dist/spin 2000 110 | dist/inspect_checked > dist/report.txt
has "The back bottom roller shows a pattern that also repeats every 111 mm."

# A whole cone from sound rollers blames none, and its summary agrees with the faults it printed.
dist/spin 100000 | dist/inspect > dist/report.txt
[ "$(grep -c 'shows no pattern' dist/report.txt)" = 3 ] || fail "a sound roller was blamed"
has "Length: 100000.000 m, faults: $(grep -c ' m: ' dist/report.txt)"
has "Cuts for fine cloth: $(grep -c 'cut for fine' dist/report.txt)"
has "Cuts for coarse cloth: $(grep -c 'cut for coarse' dist/report.txt)"
splices=$(awk '/cut for fine/ { n += !n || $1 - end > 1.0005; end = $1 + $7 / 1000 } END { print n }' \
  dist/report.txt)
has "Splices for fine cloth: $splices"
in_classes=$(awk '/^thi/ { for (i = 3; i <= NF; i++) sum += $i } END { print sum }' dist/report.txt)
has "Length: 100000.000 m, faults: $in_classes"
