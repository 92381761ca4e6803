#!/bin/sh
# Tests the output and exit codes of the built program, $PROGRAM. It runs in an empty folder.
set -eu

# Runs a command, saves what it prints in the files out and err, and checks its exit code.
expect_exit() {
  expected_code=$1
  shift
  code=0
  "$@" > out 2> err || code=$?
  if [ "$code" != "$expected_code" ]; then
    echo "$*: expected exit code $expected_code, but got $code: $(cat err)"
    exit 1
  fi
}

expect_text() {
  grep -qF -- "$2" "$1" || { echo "expected '$2' in $1, but got: $(cat "$1")"; exit 1; }
}

printf 'part,stock,lot\n1,2,1\n10,4,10\n20,100,500\n' > parts
printf 'assembly,component,quantity\n1,10,2\n10,20,36\n' > bill
printf 'part,quantity\n1,12\n' > orders
printf 'part,needed,stock,buy\n20,720,100,1000\n' > expected
expect_exit 0 "$PROGRAM" parts bill orders
diff expected out

# A pipe can't be read twice or out of order.
cat bill | expect_exit 0 "$PROGRAM" parts /dev/stdin orders
diff expected out

# A pipe whose writer stopped partway through a line gives no list.
printf 'part,quantity\n1,1' | expect_exit 1 "$PROGRAM" parts bill /dev/stdin
expect_text err 'stdin:2: the last line has no line break'
test ! -s out

# A list that couldn't be printed isn't a success.
if [ -w /dev/full ]; then
  expect_exit 2 sh -c '"$PROGRAM" parts bill orders > /dev/full'
fi

# The same goes for a plan.
printf 'part,stock,lot,lead\n1,2,1,3\n10,4,10,5\n20,100,500,21\n' > dated_parts
printf 'part,quantity,due\n1,12,2027-03-15\n' > dated_orders
expect_exit 0 "$PROGRAM" dated_parts bill dated_orders --plan
expect_text out 20,2027-03-07,720,100,1000,2027-02-14
printf 'part,quantity,due\n1,12,2027-03-15' |
  expect_exit 1 "$PROGRAM" dated_parts bill /dev/stdin --plan
expect_text err 'stdin:2: the last line has no line break'
test ! -s out
if [ -w /dev/full ]; then
  expect_exit 2 sh -c '"$PROGRAM" dated_parts bill dated_orders --plan > /dev/full'
fi

# A plan by date can take its bill from a pipe, and adds up repeated rows.
printf 'part,stock,lot,lead\n1,0,2,4\n2,1,1,3\n3,5,10,7\n' > three_parts
printf 'part,quantity,due\n1,3,2027-01-12\n' > one_order
printf 'assembly,component,quantity\n1,2,1\n1,3,1\n1,2,1\n2,3,3\n' |
  expect_exit 0 "$PROGRAM" three_parts /dev/stdin one_order --plan --by-date --all
diff - out << END
part,due,needed,stock,buy,make,order_by
3,2027-01-05,21,5,20,0,2026-12-29
2,2027-01-08,8,1,0,7,2027-01-05
1,2027-01-12,3,0,0,4,2027-01-08
3,2027-01-08,4,4,0,0,
END

printf '20,10,1\n' >> bill
expect_exit 1 "$PROGRAM" parts bill orders
expect_text err 'bill:4: component 10 is listed ahead of its assembly 20'
test ! -s out

# Once a component is ahead, a mistake further on in a pipe of parts isn't reached.
printf 'assembly,component,quantity\n1,1,2\n20,10,1\n' > ahead
sed 's/^10,4/10,x/' dated_parts | expect_exit 1 "$PROGRAM" /dev/stdin ahead dated_orders --plan
expect_text err 'ahead:3: component 10 is listed ahead of its assembly 20'
test ! -s out

expect_exit 2 "$PROGRAM" parts missing orders
expect_text err 'no such file or folder'

expect_exit 0 "$PROGRAM" --help
expect_text out usage
