# The steps that the release scripts share. They run in the package's folder, and source this.

package=$PWD
scratch=$(mktemp -d)
trap 'rm -rf "$scratch"' EXIT

# expect_release NAME OUTPUT reads a program, and releases it in a new project that adds the
# package. The release has to print OUTPUT.
expect_release() (
  stet new "$scratch/$1" tool empty < /dev/null > /dev/null
  cd "$scratch/$1"
  cat > src/main.stet
  stet add "$package" sim/timegrant
  stet release
  out/main > "$scratch/printed"
  printf '%s\n' "$2" | diff - "$scratch/printed"
)
