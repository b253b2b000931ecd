#!/bin/sh
# Runs a million sales with the most extreme amounts through the built program, $PROGRAM.
set -eu
. "$(dirname "$0")/helpers.sh"

# Runs a command that has to refuse its input, with exactly the file `expected` on standard error.
expect_refused() {
  expect_failure 1 "$@"
  cmp expected err || fail "$*: expected $(head -n 5 expected), but got: $(head -n 5 err)"
}

# Of each ten sales in "high", eight have the largest ratio, and the other two are outliers.
# "low" has the smallest ratio and the largest price.
awk 'BEGIN {
  print "id,neighborhood,date,price,assessed"
  for (i = 0; i < 500000; i++) {
    print "h" i ",high,2024-01-01,1," (i % 10 < 8 ? "999999999999" : "1")
    print "l" i ",low,2024-01-01,999999999999,1000000"
  }
}' > sales.csv

cat > expected <<END
neighborhood,sales,trimmed,used,median,cod,prd,uniformity,equity
high,500000,100000,400000,999999999999.0000,0.00,1.000,low,neutral
low,500000,0,500000,0.0000,0.00,1.000,low,neutral
*,1000000,100000,900000,0.0000,44444444444399999955.56,555554861111.868,uneven,regressive
END
"$PROGRAM" --date 2024-01-01 sales.csv > out
diff expected out

cat > expected <<END
neighborhood,sales,trimmed,used,median,lower,upper,level,relative,factor
high,500000,100000,400000,999999999999.0000,999999999999.0000,999999999999.0000,high,above,0.0000
low,500000,0,500000,0.0000,0.0000,0.0000,low,within,1000000.0000
*,1000000,100000,900000,0.0000,0.0000,0.0000,low,-,1000000.0000
END
"$PROGRAM" --date 2024-01-01 --level 100 sales.csv > out
diff expected out

# The nth smallest of these ratios is n ten-thousandths, so the bounds show that k is 499020.
awk 'BEGIN {
  print "id,neighborhood,date,price,assessed"
  for (i = 0; i < 1000000; i++) print "s" i ",N,2024-01-01,10000," (i * 7919 % 1000000 + 1)
}' > ranked.csv
"$PROGRAM" --date 2024-01-01 --level 100 ranked.csv > out
[ "$(tail -n 1 out)" = '*,1000000,0,1000000,50.0001,49.9020,50.0981,high,-,0.0200' ]

awk -F, 'BEGIN { print "id,neighborhood,adjusted,ratio" } $5 == "1" { print $1 ",high,1,1.000000" }' \
  sales.csv > expected
"$PROGRAM" --date 2024-01-01 --trimmed < sales.csv > out
cmp expected out

# Nearly all of the ranked ratios are beyond these limits, and each such line is named.
awk -F, 'NR > 1 && $5 > 20000 { print "line " NR ": beyond-limits" }' ranked.csv > expected
for output in '' '--level 100' --trimmed; do
  expect_refused "$PROGRAM" --date 2024-01-01 --limits 0,200 $output ranked.csv
done

# At a hundred times the price, the 99999 lowest and the 100000 highest are beyond these limits,
# though not the fences. The cap has room for them all.
sed 's/,10000,/,1000000,/' ranked.csv > scaled.csv
awk -F, 'NR == 1 || $5 < 100000 || $5 > 900000 { print $1 }' scaled.csv > expected
"$PROGRAM" --date 2024-01-01 --limits 10,90 --trimmed scaled.csv > out
cut -d, -f1 out | cmp expected -
for output in '' '--level 100'; do
  "$PROGRAM" --date 2024-01-01 --limits 10,90 $output scaled.csv > out
  [ "$(tail -n 1 out | cut -d, -f1-5)" = '*,1000000,199999,800001,0.5000' ]
done

# The number of neighborhoods has no limit. Here each sale has its own.
awk -F, -v OFS=, 'NR > 1 { $2 = $1 } { print }' sales.csv > scattered.csv
{
  echo neighborhood,sales,trimmed,used,median,cod,prd,uniformity,equity
  awk -F, 'NR > 1 { print $1 ",1,0,1,-,-,-,suppressed,suppressed" }' sales.csv | LC_ALL=C sort
} > expected
"$PROGRAM" --date 2024-01-01 scattered.csv > out
sed '$d' out | cmp expected -
[ "$(tail -n 1 out | cut -d, -f1-4)" = '*,1000000,0,1000000' ]

cut -d, -f1-5 out > expected
"$PROGRAM" --date 2024-01-01 --level 100 scattered.csv > out
cut -d, -f1-5 out | cmp expected -

# An id is remembered however long ago it was seen, and a bad last line leaves no report.
{ cat sales.csv; echo h0,high,2024-01-01,1,1; } > repeated.csv
echo 'line 1000002: repeated-id' > expected
expect_refused "$PROGRAM" --date 2024-01-01 repeated.csv

# A line has no limit on its length.
{ head -n 1 sales.csv; head -c 50000000 /dev/zero | tr '\0' a; echo ,N,2024-01-01,1,1; } > long.csv
echo 'line 2: bad-id' > expected
expect_refused "$PROGRAM" --date 2024-01-01 long.csv
