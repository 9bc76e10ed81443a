#!/bin/sh
# Builds the library and its callers in C, and runs them. It runs in the package's folder.
set -eu

stet build --lib c curb.stet -o dist/c

compile() {
  cc -O2 -Wall -Wextra -Werror -iquote dist/c "hosts/c/$1.c" dist/c/curb_rt.c dist/c/libcurb.a -pthread -o "dist/$1"
}

compile parkhere
sh hosts/c/parkhere_cases.sh >dist/parkhere.txt 2>&1
diff -u hosts/c/parkhere_expected.txt dist/parkhere.txt

sh hosts/c/readme_examples.sh

compile local_time_test
dist/local_time_test dist/parkhere

compile library_test
dist/library_test

sed -n '/^\/\/ guard\.h/,/^```/p' README.md | sed '$d' >dist/c/guard.h
compile guard_test
dist/guard_test

compile zone_file_test
dist/zone_file_test tests/zones/los_angeles.tzif

compile largest_test
dist/largest_test

compile work_test
dist/work_test
