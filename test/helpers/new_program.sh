# A script sources this to start in a new program that has added the package. What `stet add`
# printed is in added.txt.
set -eu

package=$PWD
program=$(mktemp -d)
trap 'rm -rf "$program"' EXIT
cd "$program"

stet new . tool empty
stet add "$package" me/tree_edit > added.txt 2>&1 || { cat added.txt; exit 1; }

# Proves and releases the program that's on standard input, and checks what it prints.
ships() {
  cat > src/main.stet
  stet prove --thorough
  stet release
  echo "$1" > expected.txt
  stet run | diff expected.txt -
  out/main | diff expected.txt -
}
