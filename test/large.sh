#!/bin/sh
# Runs the built program, $PROGRAM, on the largest files that it has to understand.
set -eu

mkdir -p drop/acme/deep
cd drop/acme

# A manifest with as many names as it may have, none of which has arrived.
{ seq -f 'font %g.otf' 100000; echo end; } > many.job

# A chain of lists, each of which names the next.
printf 'file 1.list\nend\n' > deep/chain.job
for n in $(seq 999); do printf 'file %s.list\nend\n' $((n + 1)) > "deep/$n.list"; done
printf 'file chain.job\nend\n' > deep/1000.list

# That chain sent twice, which has to be compared to its end.
mkdir twice
printf 'file 1.list\nend\n' > twice/both.job
for package in cover text; do
  mkdir twice/$package
  cp deep/*.list twice/$package
  printf 'file 1.list\nend\n' > twice/$package/1000.list
done

# An SVG at the limit of 256 MiB, and one that's a byte over it.
{ printf '<svg><image href="data:'; head -c $((268435456 - 32)) /dev/zero | tr '\0' A; printf '"/></svg>'; } > full.svg
truncate -s 268435457 over.svg
for name in full over; do printf 'artwork %s.svg\nend\n' $name > $name.job; done

cd ../..
"$PROGRAM" watch --drop drop --shop shop --quiet 10ms --once
test "$(grep -c "hasn't arrived" shop/waiting/acme_many-*)" = 100000
diff -r drop/acme/deep shop/ready/acme_deep_chain-*/files/deep
diff -r drop/acme/twice/cover shop/ready/acme_twice_both-*/files/twice/cover
test "$(grep text/ shop/ready/acme_twice_both-*/RELEASE.txt)" = 'COPY LEFT OUT: twice/text/1.list'
test "$(stat -c %s drop/acme/full.svg)" = 268435456
cmp drop/acme/full.svg shop/ready/acme_full-*/files/full.svg
grep -q 'over 256 MiB' shop/waiting/acme_over-*
