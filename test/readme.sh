#!/bin/sh
# Follows README.md's steps in an empty folder. Then runs each of its examples there, and checks
# that it prints what its comments say.
set -eu

export package="$PWD"
folder=$(mktemp -d)
trap 'rm -rf "$folder"' EXIT

awk -v folder="$folder" '
  /^```sh/ { file = folder "/steps.sh"; next }
  /^```stet/ { file = folder "/example" ++examples ".stet"; next }
  /^```/ { file = "" }
  file { sub("PATH/TO/THIS/FOLDER", "\"$package\""); print > file }
' README.md

mkdir "$folder/empty"
cd "$folder/empty"
sh -eu ../steps.sh

for example in ../example*.stet; do
  cp "$example" src/main.stet
  sed -n 's|.*Console\.print.*  // ||p' "$example" > ../expected
  stet run > ../printed
  diff ../expected ../printed
done
