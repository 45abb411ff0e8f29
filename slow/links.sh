#!/bin/sh
# Checks that the link for every set of three initials opens the puzzle that it always has. It takes
# about 20 minutes of CPU time. If it fails, mend the code and not links.txt.
set -e
cd "$(dirname "$0")/.."
stet build slow/links.stet
for first in a b c d e f g h i j k l m n o p q r s t u v w x y z; do
  echo "$first $(FIRST=$first tmp/links | cksum)" > "tmp/links-$first.txt" &
done
wait
cat tmp/links-?.txt | diff slow/links.txt -
echo "All 17,576 links are unchanged."
