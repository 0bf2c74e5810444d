#!/bin/sh
# Callers copy the README's examples, so this releases them, and checks what they print.
. test/helpers/user_project.sh

# Each program begins with an import.
readme_program() {
  awk -v wanted="$1" '
    /^```/ { is_code = /stet/; next }
    is_code && /^import/ { number++ }
    is_code && number == wanted
  ' "$package/README.md"
}

readme_program 1 | release_and_expect '(5, 4) is true
(4, 5) is false
(6, 5) is false
(5, 6) is true
(5, 4) is false
(4, 5) is true
(6, 5) is true
(5, 6) is false
repeating(2)'

readme_program 2 | release_and_expect '2986 trees burned in 112 steps'

readme_program 3 | release_and_expect 'With walls at 30, the center reaches 25.7
With walls at 5, the center reaches 9.8'
