#!/bin/sh
# Runs the real vector instructions, with and without AVX-512, on a large list and on every u32.
set -e

mkdir -p tmp
for flag in "" --no-avx512; do
  stet build stress/main.stet $flag -o tmp/stress
  test "$(tmp/stress 20000001)" = ok
done
