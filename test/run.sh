#!/bin/sh
# Splits a real folder with the built program, $PROGRAM, from the listing that find prints.
set -e

mkdir -p stage/usr/bin stage/usr/include
printf 'code' > 'stage/usr/bin/my tool'
printf 'header' > stage/usr/include/foo.h
chmod -R u=rwX,go=rX stage
find stage -printf '%y\t%m\t%s\t/%P\t%l\n' > list
printf 'system /usr /usr/*\nruntime /**\ndevelopment /usr/include/**\n' > policy

"$PROGRAM" foo 1.0 --listing list --policy policy --first-release --out out
printf 'f\t644\t4\t/usr/bin/my tool\n' | diff - out/foo.manifest
printf 'f\t644\t6\t/usr/include/foo.h\n' | diff - out/foo-dev.manifest

# The example in README.md, with the policy that it shows.
project="$(dirname "$0")/.."
cp -R "$project/example" example

# Prints one of README.md's examples, from the first line that matches $1 to the next that matches $2.
shown() { sed -n "/^    $1/,\$p" "$project/README.md" | sed -n "s/^    //; p; /^$2/q"; }

shown '# Directories' 'external' | diff - example/policy
"$PROGRAM" greet 1.0 --listing example/listing-1.0 --policy example/policy \
  --first-release --out greet-1.0 > printed
shown 'package  *files' 'greet-lang-pt-br is folded' | diff - printed
"$PROGRAM" greet 2.0 --listing example/listing-2.0 --policy example/policy \
  --exceptions example/exceptions --previous greet-1.0 --out greet-2.0 > printed
cat greet-2.0/greet-dev.description >> printed
shown 'package           files' '  .usr.bin.greet-config' | diff - printed
