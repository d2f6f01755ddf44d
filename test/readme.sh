#!/bin/sh
# Follows README.md as a new user would: adds the package to an empty project, and runs the examples.
set -eu

package=$PWD
scratch=$(mktemp -d)
trap 'rm -rf "$scratch"' EXIT

fail() {
  echo "$1" >&2
  exit 1
}

stet new "$scratch/user" tool empty
cd "$scratch/user"

stet add "$package" acme/daterules > ../added 2>&1 || fail "$(cat ../added)"
if grep -E 'unproved|may not terminate' ../added; then fail "stet add warns the user"; fi

# Each print in an example has a comment that gives its line, up to any comma.
for example in 1 2; do
  awk -v wanted=$example '/^```/ { inside = /stet/ && ++seen == wanted; next } inside' \
    "$package/README.md" > src/main.stet
  sed -n 's|.*Console\.print(.*)  // \([^,]*\).*|\1|p' src/main.stet > ../expected
  [ -s ../expected ] || fail "README.md's example $example doesn't say what it prints"
  stet run > ../printed
  diff ../expected ../printed || fail "README.md's example $example doesn't print what it says"
done

# Rules have no ==, which would compare their spelling. The same program has to pass without it.
write_comparison() {
  printf 'import acme/daterules { Rule }\n\nfn main() { Console.print("{%s}") }\n' "$1" > src/main.stet
}

write_comparison 'Rule([]).is_same_as(Rule([]))'
stet check
write_comparison 'Rule([]) == Rule([])'
if stet check; then fail "a user can compare rules with =="; fi
