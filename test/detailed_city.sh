#!/bin/sh
# Prints a city of 45,300 blocks and 900 areas, drawn plainly and then in a surveyor's detail. The
# detail changes no block, and mustn't make the map slow to open. Each run takes about a second.
set -e

# The arguments are the distances between the points of an outline, and between those of a street.
print_city() {
  awk -v step="$1" -v pace="$2" 'BEGIN {
    for (i = 0; i <= 15000; i += 100) {
      printf "street Row %d:", i
      for (j = 0; j <= 15000; j += pace) printf " %d,%d", j, i
      printf "\nstreet Avenue %d:", i
      for (j = 0; j <= 15000; j += pace) printf " %d,%d", i, j
      print ""
    }
    for (x = 0; x < 15000; x += 500) for (y = 0; y < 15000; y += 500) {
      printf "area %d-%d:", x, y
      for (k = 0; k < 500; k += step) printf " %d,%d", x + k, y
      for (k = 0; k < 500; k += step) printf " %d,%d", x + 500, y + k
      for (k = 0; k < 500; k += step) printf " %d,%d", x + 500 - k, y + 500
      for (k = 0; k < 500; k += step) printf " %d,%d", x, y + 500 - k
      print ""
    }
  }' > city.map
  timeout 20 "$PROGRAM" city.map walks.txt --print
}

: > walks.txt
print_city 500 100 > plain.txt
grep -qx 'Blocks missed: 45300' plain.txt
for distances in '500 20' '4 100' '4 20'; do
  print_city $distances > detailed.txt
  cmp plain.txt detailed.txt
done
