#!/bin/sh
# Runs the built driver, $PROGRAM, on longer and harsher plans than the other tests do.
set -eu

passes() {
  "$PROGRAM" "$@" > out || { echo "failed with: $*"; exit 1; }
  grep -q '^Every form was completed or cancelled' out
}

for seed in $(seq 1 30); do
  passes --seed "$seed" --days 10 --counties $((seed % 6 + 1)) \
    --drop 50 --repeat 50 --delay 2000 --crashes 6
done

# A year, and then each option at its extreme.
passes --days 365
passes --days 65535 --forms 0 --counties 1
passes --days 1 --forms 65535
passes --days 2 --counties 100
passes --counties 254  # Texas
passes --days 2 --counties 1000
passes --days 5 --drop 100
passes --days 1 --forms 10 --repeat 100 --delay 65535
passes --days 5 --crashes 65535

# A seed repeats its run.
passes --seed -7
"$PROGRAM" --seed -7 | cmp - out

code=0
"$PROGRAM" --counties 0 2> err || code=$?
test "$code" = 2
grep -q 'must be 1 to 1000' err

# A script over the whole century, in the most counties, with a crash and a cut that last decades.
cat > century <<END
2000-01-01 00:00|1|register|Ann Lee|1990-08-06|2|12 Elm St
2001-01-01 00:00|500|down|2099-12-31 23:59
2001-01-01 00:00|1000|cut|2099-12-31 23:59
2050-01-01 00:00|500|retire|Ann Lee|1990-08-06
2099-12-31 23:59|1000|move|Ann Lee|1990-08-06|9999|5 Oak Ave
END
"$PROGRAM" --play century --counties 1000 > out
grep -q '^  line 5: move cancelled, as the record has been retired$' out

# 20,000 forms for 5,000 voters, whose report doesn't depend on the faults.
seq 0 19999 | awk '{
  printf "2027-03-%02d 09:%02d|%d|%s|Voter %d|1990-08-%02d|%d|%d Elm St\n", $1 % 7 + 1, $1 % 60,
    $1 % 3 + 1, $1 % 11 < 5 ? "register" : "move", $1 % 5000, $1 % 25 + 1, $1 % 9999 + 1, $1
}' > many
"$PROGRAM" --play many --drop 0 --repeat 0 --delay 0 --crashes 0 > out
test "$(grep '^  line ' out | cut -d: -f1 | sort -u | wc -l)" = 20000
echo '2027-03-02 00:00|2|cut|2027-03-05 00:00' >> many
"$PROGRAM" --play many --seed 9 --drop 60 --repeat 40 --delay 600 --crashes 9 | cmp - out

# Withdrawing every one of those moves cancels them all, and no registration.
awk -F'|' '$3 == "move" { printf "2027-03-%02d 10:00|%d|withdraw|%d\n", substr($1, 9, 2) + NR % 2, $2, NR }' \
  many > withdrawals
cat many withdrawals > regretted
"$PROGRAM" --play regretted --seed 9 --drop 60 --repeat 40 --delay 600 --crashes 9 > withdrawn
test "$(grep -c ': move cancelled, as it was withdrawn$' withdrawn)" = "$(wc -l < withdrawals)"
grep ': registration ' out > registrations
grep ': registration ' withdrawn | cmp - registrations

# 20,000 moves are withdrawn on one desk, in a script with bare carriage returns, and nobody leaves
# the roll.
seq 1 20000 | awk '{
  printf "2027-03-01 09:00|1|register|Voter %d|1990-08-06|1|x\r", $1
  printf "2027-03-02 10:00|2|move|Voter %d|1990-08-06|1|x\r", $1
  printf "2027-03-02 11:00|2|withdraw|%d\r", 3 * $1 - 1
}' > desk
echo '2027-03-02 08:00|2|down|2027-03-02 12:00' >> desk
"$PROGRAM" --play desk --counties 2 --trace > out
test "$(grep -c ' deactivates ' out)" = 0
grep -q '^Moves  *0 completed, 20,000 cancelled$' out
