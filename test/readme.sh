#!/bin/sh
# Runs each program in README.md, and checks that it prints the block that follows it.
set -e
folder=tmp/readme
rm -rf $folder
mkdir -p $folder

# Inside this project, the package is imported without a scope.
sed 's|plant/responsecurve|responsecurve|' README.md | awk -v folder=$folder '
  /^```stet$/ { count++; file = folder "/example" count ".stet"; next }
  /^```$/ { file = file ? "" : folder "/example" count ".txt"; next }
  file { print > file }'

for program in $folder/*.stet; do
  stet run $program > $folder/printed
  diff ${program%.stet}.txt $folder/printed
done
rm -r $folder
