#!/bin/sh
# Makes each of README.md's examples the program of a new project that adds the package. Each has to
# release, and print what README.md shows.
set -eu

. test/support/project.sh

# Prints the nth block in this language.
readme_block() {
  awk -v opening="\`\`\`$1" -v n="$2" '
    /^```/ { is_inside = ($0 == opening && ++count == n); next }
    is_inside
  ' "$package/README.md"
}

for n in $(seq "$(grep -c '^```stet$' README.md)"); do
  readme_block stet "$n" | expect_release "example$n" "$(readme_block text "$n")"
done

{
  readme_block stet 1 | sed '
    s/Coordinator<Text>/Coordinator<Flow>/
    s/"water"/Flow { substance: "water", liters: 2.5 }/
    s/message\.payload/message.payload.substance/
  '
  printf '\ndata Flow { substance: Text, liters: F64 }\n'
} | expect_release record "$(readme_block text 1)"
