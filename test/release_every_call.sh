#!/bin/sh
# Releases tests/every_call.stet as the program of a new project that adds the package.
set -eu

package=$PWD
scratch=$(mktemp -d)
trap 'rm -rf "$scratch"' EXIT

for call in $(sed -n 's/^pub fn Coordinator\.\([a-z_]*\).*/\1/p' timegrant.stet); do
  grep -q "\.$call(" tests/every_call.stet || { echo "every_call.stet doesn't call $call"; exit 1; }
done

stet new "$scratch/app" tool empty > /dev/null
cd "$scratch/app"
sed 's,^import timegrant,import sim/timegrant,' "$package/tests/every_call.stet" > src/main.stet
stet add "$package" sim/timegrant
stet release
out/main > "$scratch/printed"
printf '1 handed back\n1 handed back\n1 handed back\n' | diff - "$scratch/printed"
