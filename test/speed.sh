#!/bin/sh
# Tests that the largest jobs are quick, whatever their shape on the ground. Each takes well under a
# second, and comparing every bay with every other would take several times the limit.
set -eu

max_cpu_seconds=3

# Writes an open run of nearly 100,000 bays and returns, packed as tightly as its shape allows. No
# bay is longer than `longest`, and sizes are in millimetres.
write_job() {
  awk -v shape="$1" -v width="$2" -v longest="$3" '
    # Adds a return and then a wall. No bay of the wall is shorter than 50 mm.
    function add(turn, wall,    bays, size, over, text) {
      bays = int((wall + longest - 1) / longest)
      if (bays * 50 > wall) bays--
      size = int(wall / bays)
      over = wall % bays
      text = (bays - over) " x" size / 1000 "@1"
      if (over) text = text "\n" over " x" (size + 1) / 1000 "@1"
      sections += bays + 1
      if (sections > 100000) return
      turns[++count] = turn
      walls[count] = text
    }

    BEGIN {
      row = int(sqrt(100000 * longest * (width + 50)))
      for (n = 0; sections <= 100000; n++) {
        if (shape == "stairs") add(n % 2 ? "L" : "R", longest)
        else if (shape == "rows") add(n % 4 < 2 ? "L" : "R", n % 2 ? row : 50)
        else add("L", (int(n / 2) + 1) * (width + 50))
      }

      print "width", width / 1000
      for (n = 1; n <= count; n++) {
        if (n > 1) print turns[n]
        print walls[shape == "inward" ? count + 1 - n : n]
      }
    }' > job
}

failures=0
for shape in stairs rows outward inward; do
  for width in 50 1200 6400; do
    for longest in 50 2400 6400; do
      write_job $shape $width $longest
      sections=$(awk '/@/ { n += $1 } /^[LR]$/ { n++ } END { print n }' job)
      if ! (ulimit -t $max_cpu_seconds; exec "$PROGRAM" job) > out; then
        echo "$shape, $width mm wide, bays of $longest mm: too slow, or refused"
        failures=$((failures + 1))
      elif ! grep -qF "Total: $((2 * sections + 2)) standards" out; then
        echo "$shape, $width mm wide, bays of $longest mm, $sections in all: $(tail -1 out)"
        failures=$((failures + 1))
      fi
    done
  done
done

# A run of 100,000 bays in 1,000 heights, from 20 lengths that go down from `longest` by `step`
# millimetres. Close lengths give the most swaps to a standard, and short ones the most tubes.
for lengths in '6400 1' '6400 317' '6399 2' '250 1' '250 10'; do
  set -- $lengths
  awk -v longest="$1" -v step="$2" 'BEGIN {
    printf "width 0.05 lift-height 6.397 stock ("
    for (n = 0; n < 20; n++) printf " %s", (longest - n * step) / 1000
    print ")"
    for (n = 0; n < 100000; n++) print (50 + n % (longest - 249)) / 1000 "@" 1 + int(n / 100)
  }' > job
  if ! (ulimit -t $max_cpu_seconds; exec "$PROGRAM" job) > out; then
    echo "a stock from $1 mm down by $2 mm: too slow, or refused"
    failures=$((failures + 1))
  elif [ "$(grep -c ' standard ' out)" != 1000 ] || ! grep -q '^Weight: ' out; then
    echo "a stock from $1 mm down by $2 mm: $(tail -1 out)"
    failures=$((failures + 1))
  fi
done

test $failures = 0
