#!/bin/sh
# Settles 100,000 items under three nested limits with the built program, $PROGRAM. Then closes
# the claim, with what was spent and 100,000 earlier payments, and settles it with a waiver.
# Last, it adds slips to those lists.
set -eu

cat > tables.json <<'END'
{
  "insurance_to_value_percent": 80,
  "categories": {
    "walls": {"coverage": "building", "wear_percent_per_year": 2, "max_wear_percent": 50, "in_basement": "covered"},
    "rings": {"coverage": "contents", "wear_percent_per_year": 0, "max_wear_percent": 0, "in_basement": "excluded"},
    "art": {"coverage": "contents", "wear_percent_per_year": 0, "max_wear_percent": 0, "in_basement": "excluded"}
  },
  "limits": [
    {"name": "valuables", "amount": 7000.01, "categories": ["rings", "art"]},
    {"name": "jewelry", "amount": 3000, "categories": ["rings"]}
  ]
}
END

cat > policy.json <<'END'
{
  "building_value": 6000000,
  "building": {"limit": 4900000, "deductible": 1234.56, "basis": "replacement_cost"},
  "contents": {"limit": 6000.01, "deductible": 500, "basis": "actual_cash_value"}
}
END

awk 'BEGIN {
  print "description,category,location,age_years,repair_cost,replacement_cost,finished"
  for (i = 1; i <= 25000; i++) {
    print "Wall,walls,ground_floor,10,100,150,no"
    print "Wall,walls,basement,10,,100,no"
    print "Ring,rings,ground_floor,1,," i ".37,no"
    print "Print,art,upper_floor,1,," i ".91,no"
  }
}' > items.csv

"$PROGRAM" tables.json policy.json items.csv > statement.txt

# The walls cost 5,000,000, a fifth of which is wear. So 4,000,000 less the deductible is paid, and
# the rest of the building's limit is held. The contents are paid their limit.
cat > expected <<'END'
Payable now: 4,004,765.45
Held until repairs are finished: 901,234.56
END
tail -n 2 statement.txt | diff expected -
test "$(grep -cE '^ *[0-9]+  ' statement.txt)" = 100000

# The repaired walls are finished, and each cost 10 less than was claimed, which is half of its wear.
sed -e '1s/$/,spent/' -e '2,$s/$/,/' -e 's/150,no,$/150,yes,90/' items.csv > finished.csv
awk 'BEGIN {
  print "reference,coverage,kind,amount"
  for (i = 1; i <= 25000; i++) {
    print i ",building,refund,1"
    print i ",building,payment,101"
    print i ",contents,payment,0.50"
    print i ",contents,refund,0.25"
  }
}' > payments.csv

"$PROGRAM" tables.json policy.json finished.csv --payments payments.csv --close > statement.txt

# The building is paid 250,000 more than before, and the other walls' wear lapses.
cat > expected <<'END'
          Already paid       Due now  Still held  Overpaid
Building  2,500,000.00  1,748,765.44        0.00      0.00
Contents      6,250.00          0.00        0.00    249.99
Total     2,506,250.00  1,748,765.44        0.00    249.99

Due now: 1,748,765.44
END
tail -n 6 statement.txt | diff expected -
test "$(grep -c 'not spent 10.00' statement.txt)" = 25000
test "$(grep -c 'lapsed 20.00' statement.txt)" = 25000

# Each wall's wear is 20, and it's waived however many walls there are. So nothing is held or goes
# unspent, and both coverages are paid their limits.
sed 's/"categories": {/"holdback_waived_up_to": 20, &/' tables.json > waiver.json
"$PROGRAM" waiver.json policy.json finished.csv > statement.txt

cat > expected <<'END'
Payable now: 4,906,000.01
Held until repairs are finished: 0.00
END
tail -n 2 statement.txt | diff expected -
test "$(grep -c 'not spent' statement.txt)" = 0

# One slip at the end of a long list is found, with its line.
refused() {
  message=$1
  shift
  status=0
  "$PROGRAM" tables.json policy.json "$@" > statement.txt 2> error.txt || status=$?
  test "$status" = 1
  test ! -s statement.txt
  grep -q "$message, on line 100002\$" error.txt
}

{ cat items.csv; echo 'Print,art,upper_floor,1,,25000.91,yes'; } > slip.csv
refused 'slip.csv: this row and line 100001 are alike.*' slip.csv
{ cat items.csv; echo 'Print,art,upper_floor,1,,2.000,no'; } > slip.csv
refused 'slip.csv: replacement_cost: has more than two digits.*' slip.csv
{ cat payments.csv; echo '001,building,payment,101'; } > slip.csv
refused 'slip.csv: an earlier row has the same reference.*' items.csv --payments slip.csv
