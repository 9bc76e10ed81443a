# Runs each example in README.md that shows its output, and compares the two. The library and the
# small caller have to be built in dist/ already.
set -eu

# The examples run in a folder of their own, whose out/ has what README.md's first commands make.
rm -rf dist/readme
mkdir -p dist/readme/out
cp dist/c/curb* dist/c/libcurb.a dist/parkhere dist/readme/out
cd dist/readme

# Each block of code becomes a numbered file, such as 02.sh or 03.text.
awk '/^```/ { file = $0 == "```" ? "" : sprintf("%02d.%s", ++count, substr($0, 4)); next }
     file { print >file }' ../../README.md
program=$(grep -l '^// example\.c' ??.c)
cp "$program" example.c

# Runs example.c with more lines before it drops the zone, and leaves out the line that it prints anyway.
run_with_lines() {
  { sed '/curb_drop_TimeZone/,$d' "$program"; cat "$1"; sed -n '/curb_drop_TimeZone/,$p' "$program"; } >longer.c
  cc -Wall -Werror -iquote out longer.c out/curb_rt.c out/libcurb.a -pthread -o longer
  ./longer | sed 1d
}

for block in ??.*; do
  case $block in
    *.text)
      case $example in
        *.sh) sh -e "$example" ;;
        *.c) run_with_lines "$example" ;;
      esac | diff -u "$block" -
      ;;
    *) example=$block ;;
  esac
done
