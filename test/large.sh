#!/bin/sh
# Runs the built program, $PROGRAM, on a long viaduct and on a pier of the largest size allowed.
set -eu

design() {
  cat <<'END'
stock 12000
stagger 450
diameter 16 overlap 800
  bend 90 radius 32 allowance -33
  bend 135 radius 32 allowance -2
diameter 32 overlap 1600
  bend 90 radius 112 allowance -87
design D
  no-overlaps base-1200 to base
  vertical main
    cover 66
    levels base-1200 to top+900
    start-hook 90 600 out
    faces front right back left
      from start
      32 at 150 to end
  horizontal links
    cover 50
    start-hook 135 160 in
    end-hook 135 160 in
    faces front right back left
      from base+50
      16 at 100 to base+2500
      16 at 200 to top-50
END
}

# Checks that the lists in the file out cover this many piers, and that no piece exceeds the stock.
check_lists() {
  [ "$(grep -c '^Bending list' out)" = "$1" ]
  awk '/^Bending list/ { inside = 1; getline; next } /^$/ { inside = 0 }
       inside && $4 > 12000 { print "too long: " $0; exit 1 }' out
}

{
  design
  for n in $(seq 500); do
    echo "pier P$n D height $((5000 + n * 110)) base $((4000 + n * 5)) x $((2500 + n * 3)) top 4000 x 2500"
  done
} > viaduct
"$PROGRAM" viaduct > out
check_lists 500

{
  design
  echo "pier P D height 1000000 base 1000000 x 1000000 top 1000000 x 1000000"
} > largest
"$PROGRAM" largest > out
check_lists 1

# Each of the second rule's 26,000 bars has neighbours in the first, and room to be staggered.
{
  design
  cat <<'END'
  vertical short
    cover 66
    levels base to top-3000
    faces front right back left
      from start+75
      32 at 150 to end-75
END
  echo "pier P D height 1000000 base 1000000 x 1000000 top 1000000 x 1000000"
} > two-rules
"$PROGRAM" two-rules > out
check_lists 1
[ "$(grep -c '^Note' out)" = 0 ]

# The largest pier in 223 pours. With the footing and the cap, they have all of its pieces.
{
  design
  echo "  pours 4500 projection 6500"
  echo "pier P D height 1000000 base 1000000 x 1000000 top 1000000 x 1000000"
} > poured
"$PROGRAM" poured > out
check_lists 1
awk '/^all +total/ { ordered = $3 } inside { rows += 1; delivered += $4 } /^Pour +From/ { inside = 1 }
     END { exit !(rows == 225 && delivered == ordered) }' out

# The most pours that a pier can have. They leave no room for a vertical overlap.
{
  design
  echo "  pours 1 projection 1000000"
  echo "pier P D height 1000000 base 400 x 400 top 400 x 400"
} > thinnest
code=0
"$PROGRAM" thinnest --pour 1000000 > out 2> err || code=$?
[ "$code" = 1 ]
[ "$(grep -c 'between the joints' out)" = 8 ]
grep -Eq '^1000000 +999999 +1000000 +0 +0.0$' out

# The largest pier, and the most joints that leave room for its links. Each link has one clear level
# within reach, and any gap of over 200 gets another link.
{
  design | sed '/^  vertical/,/to end$/d'
  echo "  pours 18 projection 1000000 clear 1"
  echo "pier P D height 1000000 base 1000000 x 1000000 top 1000000 x 1000000"
} > cleared
"$PROGRAM" cleared --list bars > out
awk '$2 == "links" { if ($4 % 18 != 9 || $4 - below > 200) bad = 1; below = $4 }
     END { exit bad || below < 999900 }' out

# The widest clearance and the most joints leave no level for a link.
sed 's/pours 18 projection 1000000 clear 1/pours 1 projection 1000000 clear 1000000/' cleared > no-level
code=0
"$PROGRAM" no-level > out 2> err || code=$?
[ "$code" = 2 ]
grep -q 'has no level' err

# At each of 9,999 joints, a bar moves up to 31 from the next, which leaves 15 for concrete, and one
# is added as near the bar below.
{
  design | sed '/^  vertical/,$d'
  cat <<'END'
  pours 100 projection 6500 clear 11
  horizontal close
    cover 50
    faces front
      from base
      16 at 50 to top
END
  echo "pier P D height 1000000 base 1000 x 116 top 1000 x 116"
} > cramped
"$PROGRAM" cramped --list cutting > out
[ "$(grep -c 'too little room for concrete' out)" = 19998 ]
