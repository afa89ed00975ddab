#!/bin/sh
# Releases README.md's example as a user would. `stet add` leaves out proofs/found/, so a proof that
# only passes with its saved file would pass here in `stet prove`, and fail in every user's release.
set -eu

package=$(pwd)
folder=$(mktemp -d)
trap 'rm -rf "$folder"' EXIT

stet new "$folder/user" tool empty
cd "$folder/user"
stet add "$package" art/bonetrim
sed -n '/^```stet/,/^```$/p' "$package/README.md" | grep -v '^```' > src/main.stet
stet release --fresh
out/main > printed
sed -n 's|.*Console.print.*  // ||p' src/main.stet | diff - printed
