# Prints the trace of a made-up server. Its requests free most of what they allocate, but now and
# then one leaves a cache entry behind, and those pin the heap after a burst of traffic has passed.
# To make it longer, pass -v requests=N.

# Park and Miller's generator, so that every awk prints the same trace.
function below(n) { seed = seed * 16807 % 2147483647; return seed % n }

# Allocates a block, and plans to free it when that many more requests have come, or never for 0.
function alloc(site, size, lifetime) {
  address += 16
  printf "alloc 0x%x %d %s\n", address, size, site
  if (lifetime) due[now + lifetime] = due[now + lifetime] sprintf("free 0x%x\n", address)
}

function serve(count, in_flight,    last, n) {
  for (last = now + count; now < last; now++) {
    printf "%s", due[now]
    delete due[now]
    for (n = 2 + below(5); n > 0; n--) alloc("parse_header", 16 + below(240), 1 + below(in_flight))
    if (below(4) == 0) alloc("read_body", 1024 * (1 + below(12)), 1 + below(in_flight))
    if (below(12) == 0) alloc("cache_put", 200 + below(1200), below(2) ? 0 : 1 + below(requests))
  }
}

BEGIN {
  if (!requests) requests = 20000
  seed = 1
  now = 0
  for (n = 0; n < 60; n++) alloc("load_config", 64 * (1 + below(100)), 0)
  serve(int(requests * 0.4), int(requests / 50) + 1)
  print "checkpoint warmed up"
  serve(int(requests * 0.3), int(requests / 5) + 1)
  print "checkpoint peak traffic"
  serve(int(requests * 0.3), int(requests / 50) + 1)
  print "checkpoint quiet again"
}
