#!/bin/sh
# Runs large traces and the largest picture through the built program, $PROGRAM.
set -eu

same() {
  [ "$1" = "$2" ] || { echo "expected '$2', but got '$1'"; exit 1; }
}

# About 850,000 lines of the example server, whose live totals awk can add up by itself.
awk -v requests=100000 -f "$(dirname "$0")/../examples/server.awk" > server.trace
live=$(awk '
  $1 == "alloc" { size[$2] = $3; live += $3 }
  $1 == "free" { live -= size[$2]; delete size[$2] }
  $1 == "checkpoint" { printf "%d\n", live }' server.trace)

for placement in first-fit best-fit size-class; do
  "$PROGRAM" server.trace --placement $placement > table
  same "$(awk 'NR > 2 { print $3 }' table)" "$live"
  same "$(tail -n 1 maps/$placement-0003.svg)" '</svg>'
done

# At each checkpoint the rows add up to the top, and the table is as it was.
"$PROGRAM" server.trace --placement size-class --sites 2 --mark cache_put > sites
same "$(head -n 5 sites)" "$(cat table)"
same "$(awk '/^sites at/ { n++ } n && $1 ~ /^[0-9]/ { sum[n] += $1 + $3 + $4 }
  END { for (i = 1; i <= n; i++) printf "%d\n", sum[i] }' sites)" "$(awk 'NR > 2 { print $2 }' table)"
grep -q '>Marked site: cache_put<' maps/size-class-0003.svg

# A process that's killed just before its peak's checkpoint is still shown at that peak.
sed '/^checkpoint peak/,$d' server.trace | "$PROGRAM" - --placement size-class --out killed > killed.table
same "$(sed 1d killed.table)" "$(sed -n '2,4 { s/peak traffic/end of trace/; p; }' table)"
grep -q '>Checkpoint 2: end of trace<' killed/size-class-0002.svg

# A site for each of 200,000 blocks. Work that compared each site with every other wouldn't finish.
awk 'BEGIN { for (n = 1; n <= 200000; n++) print "alloc", n, 16, "site", n }' > sites.trace
"$PROGRAM" sites.trace --sites 1 --mark 'site 7' --format ppm --side 4096 --out largest > sites
same "$(tail -n 1 sites | tr -s ' ')" ' 0 3198976 3199984 0 199999 2 (199999 more)'

# 440,000 reallocs, more than half of them of null, and the same calls as frees and allocs.
awk 'BEGIN {
  for (n = 1; n <= 440000; n++) {
    slot = n * 7919 % 240007
    from = slot in held ? held[slot] : "(nil)"
    to = from != "(nil)" && n % 3 == 0 ? from : n
    size = n * 31 % 601
    print "realloc", from, to, size, "grow" > "joined.trace"
    print "free", from "\nalloc", to, size, "grow" > "apart.trace"
    held[slot] = to
  }
}'

for placement in first-fit size-class; do
  "$PROGRAM" joined.trace --placement $placement --out joined > table
  same "$(cat table)" "$("$PROGRAM" apart.trace --placement $placement --out apart)"
  cmp joined/$placement-0001.svg apart/$placement-0001.svg
done

# 100,000 reallocs with no room. Trying each on a copy of the heap wouldn't finish in time.
awk 'BEGIN {
  for (n = 1; n <= 200000; n++) print "alloc", n, 16
  for (n = 1; n <= 200000; n += 2) print "free", n
  for (n = 2; n <= 200000; n += 2) print "realloc", n, n, "0x1000000000000000"
}' > refused.trace
code=0
"$PROGRAM" refused.trace > table 2> refusals || code=$?
same "$code $(grep -c 'no room' refusals) $(awk 'NR == 3 { print $3 }' table)" '1 100000 1600000'

# 200,000 holes, and then as many requests that fit none of them. A search that visited each hole
# wouldn't finish in time.
awk 'BEGIN {
  for (n = 1; n <= 400000; n++) print "alloc", n, 16
  for (n = 1; n <= 400000; n += 2) print "free", n
  for (n = 1; n <= 400000; n += 2) print "alloc", n, 32
}' > comb.trace

for placement in first-fit best-fit; do
  "$PROGRAM" - --placement $placement --format ppm --side 4096 --out largest < comb.trace > table
  same "$(awk 'NR == 3 { print $2, $3, $4, $5, $6, $7 }' table)" '12800000 9600000 3200000 0 200000 16'
  same $(($(wc -c < largest/$placement-0001.ppm))) $((17 + 3 * 4096 * 4096))
done

# libxml2 refuses an attribute of over ten million bytes. Each of the SVG's paths has its own line.
"$PROGRAM" comb.trace --side 4096 --out largest > table
same "$(awk 'length > 10000000 { n++ } END { print n + 0 }' largest/first-fit-0001.svg)" 0
