#!/bin/sh
# Runs the built program on a million barcodes: 100 pallets, each with 100 cases of 100 packs.
set -eu

container='function container(n,  digits, at, total) {
  digits = sprintf("%017d", n)
  for (at = 1; at <= 17; at++) total += substr(digits, at, 1) * (at % 2 ? 3 : 1)
  return digits (10 - total % 10) % 10
}'

awk "$container"' BEGIN {
  printf "{\"pallets\":["
  for (p = 0; p < 100; p++) {
    printf "%s{\"label\":\"(00)%s\",\"cases\":[", (p ? "," : ""), container(10000 + p)
    for (c = p * 100; c < (p + 1) * 100; c++) {
      printf "%s{\"label\":\"(00)%s\",\"packs\":[", (c % 100 ? "," : ""), container(c)
      for (s = c * 100; s < (c + 1) * 100; s++)
        printf "%s\"(01)05012345678900(21)S%d(10)L%d(17)270700\"", (s % 100 ? "," : ""), s, p
      print "]}"
    }
    print "]}"
  }
  print "]}"
}' > manifest.json

# Every pack is scanned raw, in its own case.
awk "$container"' BEGIN {
  print "scan,code,found_in"
  for (s = 0; s < 1000000; s++) {
    if (s % 100 == 0) label = container(s / 100)
    printf "pack,]d201050123456789001727073110L%d\03521S%d,]C100%s\n", int(s / 10000), s, label
  }
}' > scans.csv

expect_exit() {
  expected=$1
  shift
  code=0
  "$@" || code=$?
  [ "$code" = "$expected" ] || { echo "$*: exited with $code, not $expected" >&2; exit 1; }
}

expect_exit 0 "$PROGRAM" --gs1 --good-until 2027-07-31 manifest.json scans.csv > settled
[ "$(head -n 1 settled)" = "Packs: 1000000 confirmed, 0 inferred, 0 missing, 0 unexpected" ]

# The totals are one more section, with a row for each pallet's lot.
expect_exit 0 "$PROGRAM" --gs1 --good-until 2027-07-31 --totals manifest.json scans.csv > totalled
[ "$(grep -c '  10000 confirmed  0 inferred  0 missing  0 unexpected$' totalled)" -eq 100 ]
sed '/^Totals by product and lot (100)$/,/^$/d' totalled | cmp - settled

# Every pack is scanned with a lot of its own, so there are a million rows.
sed 's/10L[0-9]*\(.21S\([0-9]*\)\)/10M\2\1/' scans.csv > own_lots.csv
expect_exit 1 "$PROGRAM" --gs1 --totals manifest.json own_lots.csv > totalled
grep -qx 'Totals by product and lot (1000000)' totalled
[ "$(grep -c '  lot M[0-9]* *1 confirmed  0 inferred  0 missing  0 unexpected$' totalled)" -eq 1000000 ]

# Every pack has another date than was declared, and one undeclared pack has 200,000 lots.
sed 's/17270731/17270630/' scans.csv > older.csv
awk 'BEGIN {
  print "scan,code,found_in"
  for (n = 0; n < 200000; n++) print "pack,(01)05012345678900(21)X(10)L" n ","
}' > lots.csv
expect_exit 1 "$PROGRAM" --gs1 --good-until 2027-07-01 manifest.json older.csv lots.csv > held
grep -qx 'Mismatches (1000001)' held
grep -qx 'Short-dated packs (1000001)' held
[ "$(grep -c '  expires 2027-06-30, 2027-07-31$' held)" -eq 1000000 ]
[ "$(grep -c '  expires 2027-06-30$' held)" -eq 1000000 ]
[ "$(grep -F '(21)X  ' held | head -n 1 | tr -cd L | wc -c)" -eq 200000 ]

# Each pallet's label is scanned 5,000 times with an early date, which all of its packs take once.
awk "$container"' BEGIN {
  print "scan,code,found_in"
  for (c = 0; c < 10000; c++) {
    p = int(c / 100)
    row = "sealed,(00)" container(c) "(10)L" p ",(00)" container(10000 + p) "(10)L" p "(17)200101"
    for (n = 0; n < 50; n++) print row
  }
}' > labels.csv
expect_exit 1 "$PROGRAM" --gs1 --good-until 2027-07-01 manifest.json labels.csv > held
[ "$(head -n 1 held)" = "Packs: 0 confirmed, 1000000 inferred, 0 missing, 0 unexpected" ]
[ "$(grep -c '  lot L[0-9]* *expires 2020-01-01, 2027-07-31$' held)" -eq 1000000 ]
[ "$(grep -c '  expires 2020-01-01$' held)" -eq 1000000 ]
