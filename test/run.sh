#!/bin/sh
# Tests the output and exit codes of the built program, $PROGRAM. It runs in an empty folder.
set -eu

cat > spans.csv <<END
member,joined,entered,ended
1,2024-06-01,2025-01-01,2025-09-30
2,2025-01-06,2025-01-06,2025-02-05
3,2025-09-01,2025-09-01,active
END
"$PROGRAM" spans.csv --as-of 2026-12-31 > out
grep -F '3 counted, 0 rejected' out

code=0
(cat spans.csv; echo 4,2026-05-01,2026-05-01,2026-04-30) |
  "$PROGRAM" - --as-of 2026-12-31 > out 2> err || code=$?
test "$code" = 1
grep -F 'line 5 rejected: the span ends before it starts' err
