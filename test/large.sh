#!/bin/sh
# Runs each command on more than a real league's whole history: 151 seasons, as many clubs, 25,000
# players and a million moves.
set -eu

awk 'BEGIN {
  printf "{\"days_per_year\": 172, \"option_years\": 3, \"option_days\": 20, \"waiver_days\": 7, "
  printf "\"consent_days\": 7, \"rights\": {\"arbitration\": {\"years\": 3}, "
  printf "\"free_agency\": {\"years\": 6}, \"refuse_trade\": {\"years\": 10}}, \"seasons\": ["
  for (year = 1877; year <= 2027; year++)
    printf "%s{\"first\": \"%d-04-01\", \"last\": \"%d-09-30\"}", (year > 1877 ? "," : ""), year, year
  printf "], \"clubs\": [\"Club\""
  for (year = 1877; year <= 2026; year++) printf ", \"Club%d\"", year
  print "]}"
}' > league.json

# Each player has nine seasons, and spends May of the first two on option.
awk 'BEGIN {
  print "date,player,move,club"
  for (p = 0; p < 25000; p++) {
    first = 1877 + p % 142
    print first "-03-01,P" p ",sign_major,Club"
    for (year = first; year < first + 9; year++) {
      if (year < first + 2) print year "-05-01,P" p ",demote,\n" year "-06-01,P" p ",promote,"
      print year "-06-10,P" p ",injure,\n" year "-06-25,P" p ",activate,"
      print year "-07-01,P" p ",clear_waivers,\n" year "-07-31,P" p ",trade,Club" year
    }
    print first + 8 "-11-01,P" p ",elect_free_agency,"
  }
}' > moves.csv

test "$("$PROGRAM" check league.json moves.csv)" = "1,050,000 moves, 0 refused"

# Seven full years, and two of 152 days.
"$PROGRAM" roster league.json moves.csv --on 2027-01-01 > roster
test "$(grep -c 'unsigned  *8\.132  *1 ' roster)" = 25000

"$PROGRAM" player league.json moves.csv P0 --on 2027-01-01 --json > player
grep -q '"service":{"years":8,"days":132}' player

# Carrying it forward in two stretches ends with the same table as in one.
"$PROGRAM" balances league.json moves.csv --before 2027-01-01 > whole.csv
test "$(grep -c ',unsigned,no,8\.132,' whole.csv)" = 25000
"$PROGRAM" balances league.json moves.csv --before 2000-01-01 > 2000.csv
awk -F, 'NR == 1 || $1 >= "2000-01-01"' moves.csv > since.csv
"$PROGRAM" balances league.json since.csv --balances 2000.csv --before 2027-01-01 > carried.csv
cmp carried.csv whole.csv

"$PROGRAM" roster league.json since.csv --balances 2000.csv --on 2027-01-01 > roster
test "$(grep -c 'unsigned  *8\.132  *1 ' roster)" = 25000

# If every season's 183 days count as 190, each of those with 152 earns 158.
sed 's/-09-30"/&, "counts_as": 190/g' league.json > scaled.json
"$PROGRAM" roster scaled.json moves.csv --on 2027-01-01 > roster
test "$(grep -c 'unsigned  *8\.144  *1 ' roster)" = 25000

# A spreadsheet's leftovers in every row change nothing, and a mistyped year is found among them.
awk -v space="$(printf '\302\240')" '{ gsub(",", space ","); print; print ",," }' moves.csv > sheet.csv
echo "2062-05-01,P0,release," >> sheet.csv
code=0
"$PROGRAM" balances league.json sheet.csv --before 2027-01-01 > carried.csv 2> err || code=$?
test "$code" = 1
cmp carried.csv whole.csv
test "$(cut -d: -f2 err)" = 2100003
