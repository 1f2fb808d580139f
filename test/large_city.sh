#!/bin/sh
# Prints a city of 45,300 blocks and 900 teams. Each team has a square of five blocks by five, and
# leaves its north and east edges to its neighbors, so only those edges of the city are missed.
set -e

awk 'BEGIN {
  for (i = 0; i <= 150; i++) {
    row = "street Row " i ":"; avenue = "street Avenue " i ":"
    for (j = 0; j <= 150; j++) { row = row " " j * 120 "," i * 100; avenue = avenue " " i * 120 "," j * 100 }
    print row > "city.map"; print avenue > "city.map"
  }
  for (x = 0; x < 150; x += 5) for (y = 0; y < 150; y += 5) {
    print "area " x "-" y ": " x * 120 "," y * 100 " " (x + 5) * 120 "," (y + 5) * 100 > "city.map"
    print "Team " x "-" y
    for (k = 0; k < 5; k++) {
      print "Start at Row " y + k " and Avenue " x " facing north."
      print "Turn right on Row " y + k " and continue to Avenue " x + 5 "."
      print "Start at Row " y " and Avenue " x + k " facing east."
      print "Turn left on Avenue " x + k " and continue to Row " y + 5 "."
    }
  }
}' > walks.txt

"$PROGRAM" city.map walks.txt --print --out sheets.txt
grep -qx 'Blocks missed: 300' sheets.txt
grep -qx 'Blocks counted twice: 0' sheets.txt
grep -qx 'Blocks counted once: 45000' sheets.txt
test "$(grep -cx 'Counting 5,500 m, passing through 0 m.' sheets.txt)" = 900
