#!/bin/sh
# Checks that a property can't get round the record of what it inspected, as that wouldn't compile.
set -eu

folder=tmp/misuse
mkdir -p "$folder"
trap 'rm -r "$folder"' EXIT

# Checks a program whose property begins with the given line.
check() {
  cat > "$folder/main.stet" <<END
import smallfirst { Limits, Part, Schema, numbers }

fn main() {
  digits = Schema.new("Digit", [numbers("Digit", 0, 9)])
  var kept: Part? = none
  _ = smallfirst.explore(digits, Limits { max_size: 1 }, (edit input, digit) => {
    $1
    if input.number(kept else digit) < 5 { :passed } else { :failed }
  })
}
END
  stet check "$folder/main.stet" > "$folder/said" 2>&1
}

expect_refusal() {
  if check "$1" || ! grep -q "$2" "$folder/said"; then
    echo "expected \`$1\` to be refused with: $2"
    cat "$folder/said"
    exit 1
  fi
}

check "_ = input.number(digit)" || { cat "$folder/said"; exit 1; }
expect_refusal "kept = digit" "it may contain a check"
expect_refusal "var other = copy input; _ = other.number(digit)" "can't be copied"
expect_refusal "_ = smallfirst.explore(digits, Limits { max_size: 2 }, (edit inner, _) => {
      swap(edit input, edit inner)
      :passed
    })" "borrow-escapes"
