#!/bin/sh
# Builds the library for C, and tests it through the sample caller. It runs in the package's folder.
# The helpers come first. Each function after them whose name begins with check_ is run in turn.
set -eu

# ---- Building the caller ----

flags="-O2 -Wall -Wextra -Werror -iquote dist/c"

build() {
  stet build --lib c yarn.stet -o dist/c
  cc $flags -fsanitize=address,undefined -fno-sanitize-recover=all \
    hosts/c/inspect.c dist/c/yarn_rt.c dist/c/libyarn.a -pthread -lm -o dist/inspect_checked
  cc $flags hosts/c/inspect.c dist/c/libyarn.a -pthread -lm -o dist/inspect
  cc $flags hosts/c/spin.c -lm -o dist/spin
}

# Builds dist/varied, which is the caller with its settings changed by this sed command.
vary() {
  sed "$1" hosts/c/inspect.c > dist/varied.c
  cc $flags dist/varied.c dist/c/libyarn.a -pthread -lm -o dist/varied
}

# ---- Running it ----

fail() { echo "FAILED in $check: $1" >&2; exit 1; }

# exits_with STATUS PROGRAM runs it on standard input, and keeps its errors.
exits_with() {
  status=0
  "$2" 2> dist/errors.txt || status=$?
  [ $status = "$1" ] || fail "the status is $status and not $1, with '$(cat dist/errors.txt)'"
}

# inspect [STATUS [PROGRAM]] keeps the report too. By default it expects 0, under the sanitizers.
inspect() { exits_with "${1:-0}" "${2:-dist/inspect_checked}" > dist/report.txt; }

# This is for the largest lots and the longest loops, which the sanitizers would slow down.
inspect_quickly() { inspect 0 dist/inspect; }

# Expects no summary, because this line goes too far back.
stops_at() {
  inspect 1
  if grep -qv ' m: ' dist/report.txt; then fail "line $1 went back, and was let by"; fi
  same "$(tail -n 1 dist/errors.txt)" "Line $1 goes back more than 1 m, so the lot can't be judged."
}

# Prints each byte that's accepted in place of the @ in this input.
accepted_bytes() {
  for byte in $(seq 0 255); do
    input="${1%@*}\\$(printf %03o "$byte")${1#*@}"
    if printf "$input" | dist/inspect > /dev/null 2>&1; then printf '%s ' "$byte"; fi
  done
}

# ---- Reading what it printed ----

same() { [ "$1" = "$2" ] || fail "got '$1' and not '$2'"; }
has() { grep -qx -e "$1" dist/report.txt || fail "the report has no line '$1'"; }
lines_with() { grep -c -e "$1" dist/report.txt || true; }
errors_are() { same "$(cat dist/errors.txt)" "$1"; }

# Expects these missed demands, for both grades together.
misses_are() { same "$(grep '^- ' dist/report.txt)" "$(printf '%s\n' "$@")"; }

# Expects standard input to be the rest of the report, from the first line that begins like this.
report_from() {
  sed -n "/^$1/,\$p" dist/report.txt > dist/rest.txt
  diff - dist/rest.txt || fail "the report differs"
}

# ---- Making up readings ----

readings() { printf '%s\n' "$@"; }
totals() { printf '%s 1000\n' "$@"; }

# Prints a kilometer with so many slubs of this length and thickness, from a start and a step in mm.
slubs() {
  awk -v count=$1 -v mm=$2 -v thickness=$3 -v start=$4 -v step=$5 'BEGIN {
    for (i = 0; i < count; i++) {
      at = (start + i * step) * 1000
      printf "%.0f 1000\n%.0f %d\n", at, at + mm * 1000, thickness
    }
    print "1000000000 1000"
  }'
}

four_long_faults() {
  readings "10000000 0" "15000000 4000" "20000000 0" "980000000 1000" "1000000000 3000"
}

# ---- Checks of input and output ----

# It was worked out by hand. It stops, rolls back, and ends inside a fault.
check_a_short_lot() {
  inspect < test/short_lot/readings.txt
  diff test/short_lot/report.txt dist/report.txt || fail "the report differs"
  errors_are "Line 6 goes backward, and was skipped."
}

check_lines_may_end_as_on_windows() {
  sed 's/$/\r/' test/short_lot/readings.txt | inspect
  diff test/short_lot/report.txt dist/report.txt || fail "the report differs"
}

check_a_damaged_reading_gives_no_summary() {
  for line in "" "5" "5 x" "5 -1" "5 4294967296" "99999999999999999999 5" "5 5 5"; do
    echo "$line" | inspect 1
    [ ! -s dist/report.txt ] || fail "'$line' gave a report"
    errors_are "Line 1 isn't a length and a thickness."
  done
}

# Only a tab or a space parts two numbers, and only a newline parts two readings.
check_what_parts_numbers_and_readings() {
  same "$(accepted_bytes '5@0')" "9 32 "
  same "$(accepted_bytes '5 5@7 7')" "10 "
  printf '1000 1000\r21000 5000\r' | inspect 1
}

check_a_last_line_that_is_cut_short_is_a_reading() {
  printf '999998000 1000\n1000000000 10' | inspect
  has "999.998 m: thin by 99% for 2 mm"
  has "Length: 1000.000 m, faults: 1"
}

check_no_input_is_too_short_to_judge() {
  inspect < /dev/null
  has "Length: 0.000 m, faults: 0"
  has "The lot is too short to judge for fine cloth."
  has "The lot is too short to judge for coarse cloth."
}

check_a_full_disk_is_a_failure() {
  totals 1000 | exits_with 1 dist/inspect_checked > /dev/full
  errors_are "Can't write the report."
}

check_the_largest_reading_is_measured() {
  readings "9223372036854775807 4294967295" | inspect
  has "Cuts for coarse cloth: 1"
  has "Offset from the nominal: 429496629.50%"
}

check_a_negative_demand_is_refused() {
  vary 's/SOME(2000)/SOME(-1)/'
  inspect 2 dist/varied < /dev/null
  errors_are "The settings were refused: the coarse grade has a negative demand."
}

# ---- Checks of totals that go back ----

# One wild total after 200 m would hide the slubs in the other 800.
check_a_wild_total_stops_the_lot() {
  awk 'BEGIN { for (x = 2000; x <= 1e9; x += 2000) {
    printf "%.0f %d\n", x, (x > 201e6 && (x - 2000) % 3e6 < 4000 ? 2600 : 1000)
    if (x == 200e6) print "9000000000 1000" } }' > dist/wild.txt
  stops_at 100002 < dist/wild.txt
}

# The limit is 1 m behind the furthest total, which is zero at first.
check_how_far_a_total_may_go_back() {
  totals 5000000 4000000 6000000 | inspect
  has "Length: 6.000 m, faults: 0"
  errors_are "Line 2 goes backward, and was skipped."
  totals 5000000 3999999 6000000 | stops_at 2
  totals 5000000 4400000 3800000 | stops_at 3
  same "$(head -n 1 dist/errors.txt)" "Line 2 goes backward, and was skipped."
  totals -1000001 | stops_at 1
  totals 9223372036854775807 -9223372036854775808 | stops_at 2
}

# However the totals wander, a lot is judged just if none was more than 1 m behind an earlier one.
check_wandering_totals() {
  for seed in $(seq 100); do
    check="check_wandering_totals, seed $seed"
    awk -v s=$seed 'BEGIN { for (i = 0; i < 12; i++) {
      s = s * 16807 % 2147483647; x += (s % 9 - 3) * 250000; print x, 1000 } }' > dist/wandering.txt
    line=$(awk '$1 < most - 1e6 { print NR; exit } $1 > most { most = $1 }' dist/wandering.txt)
    if [ -n "$line" ]; then
      stops_at "$line" < dist/wandering.txt
    else
      inspect_quickly < dist/wandering.txt
      has "First grade that it passes: none"
    fi
  done
}

# ---- Checks of figures and decisions ----

too_many_cuts="- It needs over 1000 cuts per 100 km."

# It was worked out by hand.
check_four_long_faults() {
  four_long_faults | inspect
  report_from Evenness <<'END'
Evenness (CV): 3.47%
Offset from the nominal: 4.00%
Least even stretch: 20.000 m from 0.000 m, with evenness 173.21% and offset 0.00%
Stretch furthest from the nominal: 20.000 m from 980.000 m, with evenness 0.00% and offset 200.00%
Cuts per 100 km for fine cloth: 400
Splices per 100 km for fine cloth: 200
That's judged as 300, since milder or unlike faults hold a burst together.
Yarn more than 10% off count for fine cloth: 2.00%
The lot fails for fine cloth:
- It's more than 3.00% from the nominal.
- It's judged to need over 200 splices per 100 km.
Cuts per 100 km for coarse cloth: 300
Splices per 100 km for coarse cloth: 100
That's judged as 200, since milder or unlike faults hold a burst together.
The lot passes for coarse cloth.
First grade that it passes: coarse
END
}

check_those_fail_both_grades_that_demand_cuts_instead() {
  vary '/max_cuts_per_100_km = /d; s/max_splices_per_100_km = /max_cuts_per_100_km = /'
  four_long_faults | inspect 0 dist/varied
  same "$(lines_with '^- It needs over 200 cuts per 100 km.$')" 2
  has "First grade that it passes: none"
}

check_a_burst_of_three_slubs_is_one_splice() {
  slubs 3 4 2600 110000 300 | inspect
  has "Cuts for fine cloth: 3"
  has "Splices for fine cloth: 1"
  has "Splices for coarse cloth: 0"
  has "Splices per 100 km for fine cloth: 100"
  has "First grade that it passes: fine"
  same "$(lines_with judged)" 0
}

check_a_slub_in_every_meter_is_one_splice_but_too_many_cuts() {
  slubs 1000 4 2600 0 1000 | inspect
  has "Cuts for fine cloth: 1000"
  has "Splices for fine cloth: 1"
  misses_are "$too_many_cuts"
  has "First grade that it passes: coarse"
}

# However few splices they need, each grade takes ten cuts in a kilometer, and no more.
check_the_most_cuts() {
  for step in 50 333 1000; do
    for count in 10 11 40; do
      for slub in "4 2600 fine" "20 3600 coarse"; do
        set -- $slub
        check="check_the_most_cuts, $count slubs for $3, $step mm apart"
        slubs $count $1 $2 110000 $step | inspect_quickly
        has "Cuts per 100 km for $3 cloth: ${count}00"
        has "Splices per 100 km for $3 cloth: 100"
        case "$count $3" in
          10*) misses_are ;;
          *fine) misses_are "$too_many_cuts" ;;
          *) misses_are "$too_many_cuts" "$too_many_cuts" ;;
        esac
      done
    done
  done
}

check_a_kilometer_with_no_yarn() {
  readings "1000000000 0" | inspect
  has "- Its evenness figure is over 12.00%."
  has "- Over 2.00% of it is off count."
  has "- Its evenness figure is over 20.00%."
}

check_good_yarn_passes_and_a_slight_offset_keeps_its_sign() {
  readings "500000000 1000" "1000000000 999" | inspect
  has "Offset from the nominal: -0.05%"
  has "The lot passes for fine cloth."
  has "First grade that it passes: fine"
}

# ---- Checks of rollers ----

check_marks_that_are_not_cut_still_fail_fine() {
  seq 2000 2000 1000000000 | awk '{ print $1, ($1 % 94200 < 4000 ? 1500 : 1000) }' | inspect
  has "Evenness (CV): 9.88%"
  misses_are "- A roller shows a pattern."
  has "First grade that it passes: coarse"
}

check_one_worn_roller_is_named() {
  dist/spin 500 94.2 | inspect
  has "The front bottom roller shows no pattern."
  has "The front top roller is worn."
  dist/spin 2000 2544 | inspect
  has "The front top roller shows no pattern."
  has "The back bottom roller is worn."
}

# README.md shows this lot.
check_a_worn_front_top_roller_in_uneven_yarn() {
  dist/spin 2000 94.2 | inspect
  has "Length: 2000.000 m, faults: 9644"
  has "Evenness (CV): 12.87%"
  has "Cuts for fine cloth: 17"
  has "Splices for fine cloth: 17"
  has "Cuts for coarse cloth: 3"
  has "Splices for coarse cloth: 3"
  has "The front top roller is worn."
  has "The back bottom roller shows a pattern that also fits the front top one."
  has "The lot fails for fine cloth:"
  misses_are "- Its evenness figure is over 12.00%." "- Over 2.00% of it is off count." \
    "- A roller shows a pattern." "- It's judged to need over 200 splices per 100 km."
  has "The lot passes for coarse cloth."
}

# Faults every 110 mm come 23 to a turn of the back roller.
check_an_unlisted_part_has_a_shorter_spacing() {
  dist/spin 2000 110 | inspect
  has "The back bottom roller shows a pattern that also repeats every 111 mm."
}

# Its rollers are sound, so none is blamed. Its summary agrees with the faults that were printed.
check_a_whole_cone() {
  dist/spin 100000 | inspect_quickly
  same "$(lines_with 'shows no pattern')" 3
  has "Length: 100000.000 m, faults: $(lines_with ' m: ')"
  has "Cuts for fine cloth: $(lines_with 'cut for fine')"
  has "Cuts for coarse cloth: $(lines_with 'cut for coarse')"
  splices=$(awk '/cut for fine/ { n += !n || $1 - end > 1.0005; end = $1 + $7 / 1000 }
    END { print n }' dist/report.txt)
  has "Splices for fine cloth: $splices"
  in_classes=$(awk '/^thi/ { for (i = 3; i <= NF; i++) n += $i } END { print n }' dist/report.txt)
  has "Length: 100000.000 m, faults: $in_classes"
}

checks=$(grep -o '^check_[a-z0-9_]*' test/hosts.sh)
build
for check in $checks; do $check; done
