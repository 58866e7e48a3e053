#!/bin/sh
# Releases tests/every_call.stet as the program of a new project that adds the package.
set -eu

. test/support/project.sh

for call in $(sed -n 's/^pub fn Coordinator\.\([a-z_]*\).*/\1/p' timegrant.stet); do
  grep -q "\.$call(" tests/every_call.stet || { echo "every_call.stet doesn't call $call"; exit 1; }
done

sed 's,^import timegrant,import sim/timegrant,' tests/every_call.stet |
  expect_release app "$(printf '1 handed back\n1 handed back\n1 handed back')"
