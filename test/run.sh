#!/bin/sh
# Tests the output and exit codes of the built program, $PROGRAM. It runs in an empty folder.
set -eu
. "$(dirname "$0")/helpers.sh"

# Runs a command that has to fail as unreadable, where SPEC.md lets one more line come first.
expect_unreadable_last() {
  expect_failure 3 "$@"
  [ "$(wc -l < err)" -le 2 ] && tail -n 1 err | grep -q '^unreadable' \
    || fail "$*: expected unreadable after at most one other line, but got: $(cat err)"
}

cat > sales.csv <<END
id,neighborhood,date,price,assessed
s1,W-2,2023-01-15,100000,112000
s2,W-2,2024-03-31,200000,147000
END
cat > expected <<END
neighborhood,sales,trimmed,used,median,cod,prd,uniformity,equity
W-2,2,0,2,0.8750,14.29,1.041,uniform,regressive
*,2,0,2,0.8750,14.29,1.041,uniform,regressive
END

expect_exit 0 "$PROGRAM" --date 2024-01-01 --rate 100 --min 2 sales.csv
diff expected out
cat sales.csv | expect_exit 0 "$PROGRAM" --date 2024-01-01 --rate 100 --min 2
diff expected out

# A named pipe changes while it's read, and unlike a file, it isn't refused for that.
mkfifo pipe
timeout 20 sh -c '{ head -n 1 sales.csv; sleep 1; tail -n +2 sales.csv; } > pipe' &
expect_exit 0 "$PROGRAM" --date 2024-01-01 --rate 100 --min 2 pipe
diff expected out
wait

expect_exit 1 "$PROGRAM" --date 2024-01-01 expected
expect_text err bad-header

expect_exit 2 "$PROGRAM" --help
expect_text err bad-option

for file in absent.csv absent/sales.csv . ''; do
  expect_exit 3 "$PROGRAM" --date 2024-01-01 "$file"
  expect_text err unreadable
done

if [ -w /dev/full ]; then
  expect_exit 3 sh -c '"$PROGRAM" --date 2024-01-01 sales.csv > /dev/full'
  expect_text err unwritable
fi

# No more files can be opened.
expect_unreadable_last sh -c 'ulimit -n 3; exec "$PROGRAM" --date 2024-01-01 sales.csv'

# In a working folder with a very long path, a relative FILE is refused. An absolute one is still
# read.
top=$(pwd)
(
  name=$(printf '%0199d' 0)
  for _ in $(seq 25); do mkdir "$name"; cd -P "$name"; done
  cp "$top/sales.csv" .
  expect_unreadable_last "$PROGRAM" --date 2024-01-01 sales.csv

  expect_exit 0 "$PROGRAM" --date 2024-01-01 --rate 100 --min 2 "$top/sales.csv"
  diff "$top/expected" out
  rm -rf "${top:?}/$name"
)
