#!/bin/sh
# Releases README.md's examples as a user would, and checks what they print. `stet add` leaves out
# proofs/found/, so a proof that only passes with its saved file would pass here in `stet prove`,
# and fail in every user's release.
set -eu

package=$(pwd)
folder=$(mktemp -d)
trap 'rm -rf "$folder"' EXIT

stet new "$folder/user" tool empty
cd "$folder/user"
stet add "$package" art/bonetrim

examples=$(grep -c '^```stet' "$package/README.md")
fresh=--fresh
for wanted in $(seq "$examples"); do
  awk -v wanted="$wanted" '
    /^```/ { inside = /^```stet/ && ++seen == wanted; next }
    inside' "$package/README.md" > src/main.stet
  stet release $fresh
  fresh=
  out/main > printed
  sed -n 's|.*Console.print.*  // ||p' src/main.stet | diff - printed
done
