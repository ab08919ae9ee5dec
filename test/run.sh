#!/bin/sh
# Splits a real folder with the built program, $PROGRAM, from the listing that find prints.
set -e

mkdir -p stage/usr/bin stage/usr/include
printf 'code' > 'stage/usr/bin/my tool'
printf 'header' > stage/usr/include/foo.h
chmod -R u=rwX,go=rX stage
find stage -printf '%y\t%m\t%s\t/%P\t%l\n' > list
printf 'system /usr /usr/*\nruntime /**\ndevelopment /usr/include/**\n' > policy

"$PROGRAM" foo 1.0 --listing list --policy policy --first-release --out out
printf 'f\t644\t4\t/usr/bin/my tool\n' | diff - out/foo.manifest
printf 'f\t644\t6\t/usr/include/foo.h\n' | diff - out/foo-dev.manifest
