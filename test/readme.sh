#!/bin/sh
# Runs each example of README.md, and checks that it prints the text that follows it there.
set -eu

mkdir -p tmp
trap 'rm -f tmp/readme.stet tmp/readme tmp/readme.log tmp/readme.out' EXIT

# Prints one of the fenced blocks of a language, counting from 1.
block() {
  awk -v fence="\`\`\`$1" -v wanted="$2" '
    $0 == "```" { inside = 0 }
    inside { print }
    $0 == fence { inside = ++seen == wanted }
  ' README.md
}

examples=$(grep -c '^```stet$' README.md)
for number in $(seq "$examples"); do
  # Inside its own folder, the package has no scope.
  block stet "$number" | sed 's|^import survey/damp|import damp|' > tmp/readme.stet
  stet build tmp/readme.stet --dev -o tmp/readme > tmp/readme.log 2>&1 || { cat tmp/readme.log; exit 1; }
  tmp/readme > tmp/readme.out
  block text "$number" | diff - tmp/readme.out || { echo "Example $number prints other lines."; exit 1; }
done
