#!/bin/sh
# Builds and inspects every dam, or those from seed FIRST to seed LAST. It stops at the first batch
# that has a failure, and stet names the seed. Run it after a change to the builder (site/src/build),
# the rules (site/src/rules) or where the numbers go (marker_places.stet and layers.stet, in
# site/src/picture).
#
#     slow/every_seed.sh [FIRST [LAST]]
#
# The test is written to tmp/, since `stet test` would run one that was kept in the project.
set -eu
cd "$(dirname "$0")/.."

first=${1:-1}
last=${2:-$(sed -n 's/^pub const last_seed = //p' site/src/build/dam.stet | tr -d _)}
batch=2500

mkdir -p tmp/every_seed
for from in $(seq "$first" "$batch" "$last"); do
  to=$((from + batch - 1 < last ? from + batch - 1 : last))
  cat > tmp/every_seed/batch.tests <<END
import /site/src/inspection { inspect }

test "every dam passes inspection" { inspect(each($from..=$to)) }
END
  echo "Seeds $from to $to"
  stet test --optimized tmp/every_seed/batch.tests
done

echo "Seeds $first to $last passed."
