#!/bin/sh
# Checks that a program builds with a margin of 0, and doesn't build with none.
set -eu

mkdir -p tmp

build_style() {
  cat > tmp/margin.stet <<END
import damp { Point, Style }

fn main() {
  style = Style { $1 }
  Console.print("{style.margin}")
}
END
  stet build tmp/margin.stet --dev -o tmp/margin > tmp/margin.log 2>&1
}
trap 'rm -f tmp/margin.stet tmp/margin tmp/margin.log' EXIT

fail() {
  echo "$1"
  cat tmp/margin.log
  exit 1
}

build_style 'dry_spot: Point { x: 600, y: 400 }, margin: 0' || fail "A margin of 0 was refused."
build_style 'dry_spot: Point { x: 600, y: 400 }' && fail "A style with no margin was built."
grep -q 'missing .margin.' tmp/margin.log || fail "A style with no margin was refused for another reason."
