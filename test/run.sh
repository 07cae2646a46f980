#!/bin/sh
# Tests the built program, $PROGRAM, on real files. It runs in an empty folder.
set -eu

mkdir -p drop/acme
printf 'font Brand.otf\nend\n' > drop/acme/flyer.job
"$PROGRAM" watch --drop drop --shop shop --quiet 100ms --once
grep -q "Brand.otf.*hasn't arrived" shop/waiting/acme_flyer-*.note.txt

echo brand > drop/acme/Brand.otf
"$PROGRAM" watch --drop drop --shop shop --quiet 100ms --once
diff -r drop/acme shop/ready/acme_flyer-*-r1/files
