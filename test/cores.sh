#!/bin/sh
# Runs large.stet with other numbers of cores, and without AVX-512. It holds every answer to a
# checksum, so none can depend on those.
set -eu

folder=$(mktemp -d)
trap 'rm -rf "$folder"' EXIT

stet build test/large.stet --no-avx512 -o "$folder/large"
for cores in 1 3 16; do
  echo "on $cores cores"
  STET_CORES=$cores "$folder/large"
done
