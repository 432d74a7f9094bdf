#!/bin/sh
# Runs the built program on a million packs: 100 pallets, each with 100 cases of 100 packs.
set -eu

awk 'BEGIN {
  printf "{\"pallets\":["
  for (p = 0; p < 100; p++) {
    printf "%s{\"label\":\"P%d\",\"cases\":[", (p ? "," : ""), p
    for (c = p * 100; c < (p + 1) * 100; c++) {
      printf "%s{\"label\":\"C%d\",\"packs\":[", (c % 100 ? "," : ""), c
      for (s = c * 100; s < (c + 1) * 100; s++) printf "%s\"S%d\"", (s % 100 ? "," : ""), s
      print "]}"
    }
    print "]}"
  }
  print "]}"
}' > manifest.json

# Every pallet is sealed, and each pack on the first 25 is scanned twice in its case. Then one pack
# from the last pallet turns up loose, and so do 1,000 that weren't declared.
awk 'BEGIN {
  print "scan,code,found_in"
  for (p = 0; p < 100; p++) print "sealed,P" p ","
  for (n = 0; n < 500000; n++) print "pack,S" (n % 250000) ",C" int(n % 250000 / 100)
  print "pack,S999999,"
  for (n = 0; n < 1000; n++) print "pack,X" n ","
}' > scans.csv

expect_exit() {
  expected=$1
  shift
  code=0
  "$@" || code=$?
  [ "$code" = "$expected" ] || { echo "$*: exited with $code, not $expected" >&2; exit 1; }
}

expect_exit 1 "$PROGRAM" manifest.json scans.csv > report
head -n 6 report > top
diff - top <<END
Packs: 250001 confirmed, 740000 inferred, 9999 missing, 1000 unexpected

Cases to open next (1)
  C9999  on P99  99 missing  a pack was found outside it

Cases to find and scan (99)
END

# From the first list of packs on, every pack has one line.
sed -n '/^Unexpected packs/,$p' report | awk '/^  / { print $1 }' > listed
[ "$(wc -l < listed)" -eq 1001000 ]
[ "$(LC_ALL=C sort -u listed | wc -l)" -eq 1001000 ]

expect_exit 1 "$PROGRAM" --json manifest.json scans.csv > report.json
grep -qF '{"cases_to_open":["C9999"],' report.json

# The pallets' labels alone settle the delivery. With the other rows in a second file, and
# backwards, the report is the first one again.
head -n 101 scans.csv > labels.csv
expect_exit 0 "$PROGRAM" manifest.json labels.csv > settled
[ "$(head -n 1 settled)" = "Packs: 0 confirmed, 1000000 inferred, 0 missing, 0 unexpected" ]

awk 'NR == 1; NR > 101 { rows[NR] = $0 } END { for (n = NR; n > 101; n--) print rows[n] }' \
  scans.csv > packs.csv
expect_exit 1 "$PROGRAM" manifest.json packs.csv labels.csv > again
cmp report again

# Each pack that was scanned in its case turns up loose as well.
awk 'BEGIN { print "scan,code,found_in"; for (n = 0; n < 250000; n++) print "pack,S" n "," }' \
  > loose.csv
expect_exit 1 "$PROGRAM" manifest.json scans.csv loose.csv > copies
grep -qx 'Possible copies (250000)' copies
[ "$(grep -c '  found loose, in C[0-9]*$' copies)" -eq 250000 ]

# A report that couldn't be written mustn't pass for a verdict.
[ ! -c /dev/full ] || expect_exit 2 "$PROGRAM" manifest.json scans.csv > /dev/full
