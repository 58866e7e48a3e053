#!/bin/sh
# Follows README.md's commands for a first run, and then releases each of its examples in a new
# project that adds the package. Each has to print what README.md shows.
set -eu

. test/support/project.sh

# Prints the nth block in this language.
readme_block() {
  awk -v opening="\`\`\`$1" -v n="$2" '
    /^```/ { is_inside = ($0 == opening && ++count == n); next }
    is_inside
  ' "$package/README.md"
}

# The commands make a project beside the package, so they run in a copy of it.
mkdir "$scratch/timegrant"
cp -R README.md package.stet timegrant.stet claims core "$scratch/timegrant"
(
  cd "$scratch/timegrant"
  eval "$(readme_block sh 1)" < /dev/null
  readme_block stet 1 > src/main.stet
  eval "$(readme_block sh 2)" > "$scratch/printed"
  readme_block text 1 | diff - "$scratch/printed"
)

for n in $(seq "$(grep -c '^```stet$' README.md)"); do
  readme_block stet "$n" | expect_release "example$n" "$(readme_block text "$n")"
done

{
  readme_block stet 1 | sed '
    s/Coordinator<Text>/Coordinator<Flow>/
    s/"water"/Flow { substance: "water", liters: 2.5 }/
    s/message\.payload/message.payload.substance/
  '
  printf '\ndata Flow { substance: Text, liters: F64 }\n'
} | expect_release record "$(readme_block text 1)"
