#!/bin/sh
# Runs $PROGRAM on a chain's worth of spans, and on the longest projection that the calendar allows.
set -eu

# Each of 200,000 members is in the export twice.
awk 'BEGIN {
  print "member,plan,joined,entered,ended"
  for (pass = 0; pass < 2; pass++) for (i = 0; i < 200000; i++) {
    joined = sprintf("%d-%02d-%02d", 2020 + i % 5, 1 + i % 12, 1 + i % 28)
    ended = i % 3 ? sprintf("%d-%02d-%02d", 2025 + i % 2, 1 + i % 11, 1 + i % 27) : "active"
    print i ",plan" i % 7 "," joined ",2023-01-01," ended
  }
}' > spans.csv

code=0
"$PROGRAM" spans.csv --as-of 2026-12-31 --by-plan > out 2> err || code=$?
test "$code" = 1
grep -F '200000 counted, 200000 rejected' out
test "$(grep -c '^Median stay' out)" = 7
test "$(grep -c 'rejected: it repeats or overlaps' err)" = 200000

# The same rows as the exports of 2,000 clubs, of which the second thousand repeat the first.
mkdir clubs
awk 'NR == 1 { header = $0; next }
  (NR - 2) % 200 == 0 { close(club); club = sprintf("clubs/%04d", (NR - 2) / 200); print header > club }
  { print > club }' spans.csv

code=0
"$PROGRAM" clubs/* --as-of 2026-12-31 --by-plan > chain 2> err || code=$?
test "$code" = 1
grep -v '^From ' chain | cmp - out
test "$(grep -c '^From clubs/0...: 200 counted, 0 rejected$' chain)" = 1000
test "$(grep -c '^From clubs/1...: 0 counted, 200 rejected$' chain)" = 1000
tail -n 1 err | grep '^churn: clubs/1999 line 201 rejected: .* on clubs/0999 line 201$'

head -n 1000 spans.csv | "$PROGRAM" - --as-of 2026-12-31 --months 95675 > out
tail -n 1 out | grep -F '95675  9999-12-01'

# A million spans of up to 9,000 years are observed for every month that the calendar allows.
# Visiting each span's months in turn would take some 50 billion steps.
awk 'BEGIN {
  print "member,joined,entered,ended"
  for (i = 0; i < 1000000; i++) {
    joined = sprintf("%04d-%02d-%02d", 1 + i % 97, 1 + i % 12, 1 + i % 28)
    ended = i % 5 ? sprintf("%04d-%02d-%02d", 100 + i % 8999, 1 + i % 11, 1 + i % 27) : ""
    print i "," joined "," joined "," ended
  }
}' > spans.csv

timeout 30 "$PROGRAM" spans.csv --as-of 9999-12-31 --cohort 0000-01-01 --months 119999 \
  --observed --joined-in 1,2,3,4,5,6,7,8,9,10,11 > out
grep -F '916667 kept, 83333 set aside' out
grep -E '^ +1 +916667 +0 +100\.0%' out
tail -n 1 out | grep -E '^119999 +0 +0 +- +- +- '
