#!/bin/sh
set -e

# Releases README.md's examples as a user would, and a program that makes every call, and checks
# what they print. A user's release proves the package's claims again, without proofs/found/ or this
# machine's cache, so it can fail where this project's own proof passes. It takes minutes. Run it
# from the project's top.
package=$PWD
work=$(mktemp -d)
trap 'rm -rf "$work"' EXIT

# A full example is a block of code that's followed at once by a block of what it prints.
awk -v work="$work" '
  /^```stet/ { code = ""; inside = "code"; next }
  /^```text/ { name = work "/example" ++count; printf "%s", code > (name ".stet"); inside = "text"; next }
  /^```/ { inside = "" }
  inside == "code" { code = code $0 "\n" }
  inside == "text" { print > (name ".txt") }
' README.md

sed 's|^import weaver|import orbiter/weaver|' tests/built/every_call.stet > "$work/every_call.stet"
echo ok > "$work/every_call.txt"

for program in "$work"/*.stet; do
  app=${program%.stet}
  export STET_CACHE="$app.cache"  # Or one program's proofs could stand in for another's.
  stet new "$app" tool > /dev/null
  cd "$app"
  stet add "$package" orbiter/weaver > /dev/null
  rm -r src/* test
  cp "$program" src/main.stet
  stet release -o out/app
  out/app > printed.txt
  diff "$app.txt" printed.txt
done
