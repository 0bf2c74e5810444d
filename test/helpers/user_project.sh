# Each release script begins by reading this file, from the package's top. It adds the package to a
# new project, and leaves the script in that project's folder.
set -eu

package=$PWD
folder=$(mktemp -d)
trap 'rm -rf "$folder"' EXIT

stet new "$folder/user" tool empty > /dev/null
cd "$folder/user"
stet add "$package" local/automata

# Releases the program on the standard input, and compares what it prints with the argument.
release_and_expect() {
  cat > src/main.stet
  stet release -o out/program < /dev/null
  out/program < /dev/null > "$folder/printed"
  printf '%s\n' "$1" | diff - "$folder/printed"
}
