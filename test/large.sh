#!/bin/sh
# Runs the built program, $PROGRAM, on large lists of several shapes.
set -eu

# Each list takes a few seconds at most. The limit is on CPU time, so a busy machine doesn't matter.
compare() { (ulimit -t 15; "$PROGRAM" old.csv new.csv > out); }

# Plans for 10, with one of every number on hand and one on order.
plan() {
  { echo part,on_hand,on_order; awk -F, 'FNR > 1 && !seen[$2]++ { print $2 ",1,1" }' old.csv new.csv; } > stock.csv
  (ulimit -t 15; "$PROGRAM" old.csv new.csv "$@" --build 10 --stock stock.csv > out)
}

# Marks the numbers that match a pattern as bought in both lists, and the rest as made.
buy() {
  for file in old.csv new.csv; do
    awk -F, -v bought="$1" '{ print $0 "," (NR == 1 ? "make_buy" : $2 ~ bought ? "buy" : "make") }' "$file" > marked.csv
    mv marked.csv "$file"
  done
}

# 10,000 assemblies in 210,000 lines. The new revision renumbers every assembly, and in each, moves
# one part up a level and takes one more screw.
wide() {
  awk -v prefix="$1" -v is_new="$2" 'BEGIN {
    print "assembly,part,quantity"
    for (n = 0; n < 10000; n++) {
      parent = n ? int((n - 1) / 8) : 0
      if (n) print prefix parent "," prefix n ",1"
      print prefix n ",SCREW," (4 + is_new)
      print prefix (is_new ? parent : n) ",MOVER" n ",1"
      for (k = 0; k < 18; k++) print prefix n ",P" n "-" k ",0.25"
    }
  }'
}

wide A 0 > old.csv
wide B 1 > new.csv
compare
test "$(grep -c '^  renumbered  A\([0-9]*\) is now B\1$' out)" = 9999
test "$(grep -c '^  moved  *1 MOVER' out)" = 9999
test "$(grep '^  [^ ]*: ' out)" = '  SCREW: +10000 (40000 -> 50000)'
test "$(grep -c '^      +1 in ' out)" = 10000
plan
test "$(wc -l < out)" -eq 210000
grep -qx 'P9-0,,1.5,0,1,0.5,0,0,0.5,0,0,' out

# Every row is marked. Assembly 2 is bought, and has 1,807 others inside it.
buy '^[AB]2$|^P'
compare
test "$(grep -c '^  renumbered  ' out)" = 8191
grep -qxF '  B2: +1 (0 -> 1)' out
grep -qxF '  SCREW: +8192 (32768 -> 40960)' out
plan
grep -qx 'B2,,10,0,1,1,8,0,0,0,0,' out
test "$(grep -c '^P17-' out)" = 0

# 100,000 levels, with a different part at the bottom.
deep() {
  awk -v last="$1" 'BEGIN {
    print "level,part,quantity"
    for (n = 0; n < 100000; n++) print n ",A" n ",1"
    print n "," last ",3"
  }'
}

deep P > old.csv
deep Q > new.csv
compare
test "$(grep '^  [^ ]*: ' out | tr -d '\n')" = '  P: -3 (3 -> 0)  Q: +3 (0 -> 3)'
plan
grep -qx 'A1,,10,0,0,0,0,10,1,0,1,' out
grep -qx 'Q,,30,0,1,1,28,0,0,0,0,' out

# The lower half is bought, so the change is the supplier's.
buy '^A50000$'
compare
test "$(grep -cxF '  (none)' out)" = 3
plan
test "$(wc -l < out)" -eq 50001

# Every level is renumbered, so each is paired in a turn of its own.
deep P > old.csv
sed 's/,A/,B/' old.csv > new.csv
compare
test "$(grep -c '^  renumbered  A\([0-9]*\) is now B\1$' out)" = 99999

# 100,000 parts that are all used up by the one that replaces them.
awk 'BEGIN { print "assembly,part,quantity"; for (n = 0; n < 100000; n++) print "TOP,P" n ",1" }' > old.csv
printf 'assembly,part,quantity\nTOP,Q,20000\n' > new.csv
awk 'BEGIN { print "old,new,use_up"; for (n = 0; n < 100000; n++) print "P" n ",Q,yes" }' > replaced.csv
plan replaced.csv
grep -q '^Q,,200000,100000,1,1,99998,0,0,0,0,1 P0; 1 P1; 1 P10; ' out
test "$(grep -c '^P[0-9]*,,0,0,0,0,0,0,1,1,0,$' out)" = 100000

# 5,000 variants of one assembly in 100,000 lines, which share 12 parts and differ in their options.
# The new revision renumbers each, and gives it a label.
variants() {
  awk -v prefix="$1" -v is_new="$2" 'BEGIN {
    print "assembly,part,quantity"
    for (n = 0; n < 5000; n++) {
      print "TOP," prefix n ",1"
      for (k = 0; k < 12; k++) print prefix n ",P" k "," (1 + int(n / 3 ^ (k % 8)) % 3)
      for (k = 0; k < 13; k++) if (int(n / 2 ^ k) % 2) print prefix n ",OPTION" k ",1"
      if (is_new) print prefix n ",LABEL,1"
    }
  }'
}

variants A 0 > old.csv
variants B 1 > new.csv
compare
test "$(grep -c '^  renumbered  A\([0-9]*\) is now B\1$' out)" = 5000
test "$(grep '^  [^ ]*: ' out)" = '  LABEL: +5000 (0 -> 5000)'

# 2,000 assemblies that are all equally alike. Each new one has a few more parts, so the old ones
# all want the same partner, and have to look again and again.
rivals() {
  awk -v prefix="$1" -v is_new="$2" 'BEGIN {
    print "assembly,part,quantity"
    for (n = 0; n < 2000; n++) {
      print "TOP," prefix n ",1"
      for (k = 0; k < 24; k++) print prefix n ",P" k ",1"
      for (k = 0; is_new && k <= n % 12; k++) print prefix n ",EXTRA" k ",1"
    }
  }'
}

rivals A 0 > old.csv
rivals B 1 > new.csv
compare
test "$(grep -c '^  renumbered  ' out)" = 2000
test "$(grep -c '^  [^ ]*: ' out)" = 12

# 100,000 subassemblies in 300,000 lines, with units. It's refused if each one's row is given twice,
# and if the very last row has another unit.
kits() {
  awk -v second="$1" -v last_unit="$2" 'BEGIN {
    print "assembly,part,quantity,unit"
    for (n = 0; n < 100000; n++) print "TOP,KIT" n ",1,ea\nKIT" n ",WIRE,1,m\nKIT" n ",WIRE," second ",m"
    print "TOP,WIRE,1," last_unit
  }'
}

expect_refusal() {
  code=0
  compare 2> err || code=$?
  test "$code" = 1
  test ! -s out
}

kits 2 m > old.csv
kits 1 m > new.csv
expect_refusal
test "$(grep -o 'KIT[0-9]*' err | sort -u | wc -l)" -eq 100000

kits 2 ft > new.csv
expect_refusal
grep -qF 'new.csv: line 300002: WIRE has the unit "ft", but "m" on line 3 of old.csv' err
