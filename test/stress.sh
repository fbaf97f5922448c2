#!/bin/sh
# Runs the real vector instructions, with and without AVX-512, on large plain and sorted lists, and
# on every u32.
set -e

mkdir -p tmp
for flag in "" --no-avx512; do
  stet build stress/main.stet $flag -o tmp/stress
  test "$(tmp/stress 20000001)" = ok
  stet build stress/sorted.stet $flag -o tmp/stress_sorted
  test "$(tmp/stress_sorted 20000001)" = ok
done
