#!/bin/sh
# Callers copy the README's examples, so this releases each, and checks that it prints what's shown.
. test/helpers/user_project.sh

# Prints the README's block that has this language and this number, counting from 1.
readme_block() {
  awk -v language="$1" -v wanted="$2" '
    /^```/ { is_wanted = $0 == "```" language && ++number == wanted; next }
    is_wanted
  ' "$package/README.md"
}

count=$(grep -c '^```stet$' "$package/README.md")
for number in $(seq "$count"); do
  readme_block stet "$number" | release_and_expect "$(readme_block text "$number")"
done
