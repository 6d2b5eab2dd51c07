#!/bin/sh
# Plays the built program, $PROGRAM, through a pipe.
set -eu

# A voyage, and then the rest of the season.
"$PROGRAM" --seed 15 > out <<'END'
order wren sail fennick; buy grain max 110
order wren sail corvessa; sell grain min 120 else dunmarrow min 100
send wren 3000
wait 30
wait 999
END
grep -q 'Corvessa    Fell back on Dunmarrow' out
grep -q 'the voyage gained 3,743 crowns' out
grep -q 'The books are closed on 31 Oct' out

# Bytes that aren't text, and a last line with no ending.
printf '\377\000 \033[2J\norder wren buy \303\251\nquit' | "$PROGRAM" > out
grep -q 'walk away' out

# Nothing limits the length of a captain's instructions. These keep him at sea for a century.
{
  printf 'order wren '
  yes 'sail fen; buy 5 grain max 90; sail cor; sell grain;' | head -n 5000 | tr -d '\n'
  printf '\nsend wren 9000\nwait 999999\nwait 999999\n'
} | "$PROGRAM" --seed 1 > out
sed -n "/Captain Sable's account/,\$p" out > account
test "$(grep -c 'Sailed for Fennick' account)" -eq 5000
test "$(grep -c 'Corvessa    Sold' account)" -eq 5000
grep -q 'You are bankrupt' out

# If he calls at home after all that, his letter has all of it.
{
  printf 'order wren '
  yes 'sail fen; buy 5 grain max 90; sail cor; sell grain;' | head -n 5000 | tr -d '\n'
  printf 'sail home; sail dun\nsend wren 9000\nwait 999999\nwait 999999\n'
} | "$PROGRAM" --seed 1 > out
sed -n '/your Wren from Corvessa/,/Aldermouth  Sailed for Dunmarrow/p' out > letter
test "$(grep -c 'Corvessa    Sold' letter)" -eq 5000

# The worst day is found without trying every route. The first crossing takes 6 days at worst, and
# so does the last, and the 99,999 between them take 7 each.
{
  printf 'order wren '
  yes 'sail fen or cor to buy salt;' | head -n 50000 | tr -d '\n'
  printf 'sell salt'
  yes ' else fen else cor' | head -n 25000 | tr -d '\n'
  printf '\nsend wren 0\n'
} | "$PROGRAM" --seed 1 > out
test "$(grep -c '^At worst he could be home as late as 27 Dec 3638,' out)" -eq 2

# The clerk works through long instructions too, and a line with 50,000 fallbacks. In fair winds the
# first crossing takes 3 days, and so does the last, and the 149,999 between them take 4 each.
{
  printf 'order wren '
  yes 'sail fen or fen to buy grain; buy 1 grain; sail cor; sell 1 grain;' | head -n 50000 | tr -d '\n'
  printf 'buy salt max 1'
  yes ' else fen else cor' | head -n 25000 | tr -d '\n'
  printf '\nestimate wren 9000\n'
} | "$PROGRAM" --seed 1 > out
test "$(grep -c 'Corvessa    Would sell' out)" -eq 50000
test "$(grep -c 'Would buy no salt' out)" -eq 50001
grep -q '^  After 10,800,054 in wages for 600,003 days, it would lose' out
grep -q '^  After 359,855,400 in fees for 599,759 days late, it would lose' out

# A ship's date is found from long instructions, before she sails and from her first letter. Her
# first crossing takes 3 days, and so does the last, and the 99,999 between them take 4 each.
{
  printf 'order wren '
  yes 'sail fen or jor to buy grain; sail cor; sell grain else lan;' | head -n 50000 | tr -d '\n'
  printf '\nsend wren 0\ndue\nwait 1\ndue\n'
} | "$PROGRAM" --seed 1 > out
grep -q 'expect him on 23 Jan 2817\.' out
grep -q '^The Wren should be home on 23 Jan 2817, in 400,003 days\. That' out
grep -q '^The Wren should be home on 23 Jan 2817, in 400,002 days\. That' out

# Each of 50,000 lines has its remark, and a wait finds the worst day of them all. The first crossing
# takes 6 days at worst, and so does the last, and the 99,999 between them take 7 each.
{
  printf 'order wren '
  yes 'sell salt else fen else cor;' | head -n 50000 | tr -d '\n'
  printf '\nwait 1\n'
} | "$PROGRAM" --seed 1 > out
test "$(grep -c '^Line [0-9]* has no limit before an "else"' out)" -eq 50000
grep -q '^If you send the Wren now, she could be home as late as 28 Dec 3638,' out
