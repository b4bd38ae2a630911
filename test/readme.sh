#!/bin/sh
# Runs each example in README.md, and checks that it prints what its comments say.
set -eu

mkdir -p tmp
folder=$(mktemp -d tmp/readme.XXXXXX)
trap 'rm -rf "$folder"' EXIT

awk -v folder="$folder" '
  /^```stet/ { file = folder "/example" ++examples ".stet"; next }
  /^```/ { file = "" }
  file { sub("local/threebit", "threebit"); print > file }
' README.md

for example in "$folder"/example*.stet; do
  sed -n 's|.*Console\.print.*  // ||p' "$example" > "$folder/expected"
  stet run "$example" > "$folder/printed"
  diff "$folder/expected" "$folder/printed"
done
