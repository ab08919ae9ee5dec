#!/bin/sh
# Splits a real folder with the built program, $PROGRAM, from the listing that find prints.
set -e

mkdir -p stage/usr/bin stage/usr/include
printf 'code' > 'stage/usr/bin/my tool'
printf 'header' > stage/usr/include/foo.h
chmod -R u=rwX,go=rX stage
find stage -printf '%y\t%m\t%s\t/%P\t%l\n' > list
printf 'system /usr /usr/*\nruntime /**\ndevelopment /usr/include/**\n' > policy

"$PROGRAM" foo 1.0 --listing list --policy policy --first-release --out out
printf 'f\t644\t4\t/usr/bin/my tool\n' | diff - out/foo.manifest
printf 'f\t644\t6\t/usr/include/foo.h\n' | diff - out/foo-dev.manifest

# The example in README.md.
cp -R "$(dirname "$0")/../example" example
"$PROGRAM" greet 1.0 --listing example/listing-1.0 --policy example/policy \
  --first-release --out greet-1.0
"$PROGRAM" greet 2.0 --listing example/listing-2.0 --policy example/policy \
  --exceptions example/exceptions --previous greet-1.0 --out greet-2.0
diff - greet-2.0/greet-dev.description <<'END'
Package: greet-dev
Version: 2.0
Program: greet
Summary: Development files for greet
Installed-Size: 5113
Requires: greet = 2.0
  for the link /usr/lib/libgreet.so
Takes-Over: greet < 2.0
  /usr/bin/greet-config
END
