#!/bin/sh
# Tests the output and exit codes of the built program, $PROGRAM. It runs in an empty folder.
set -eu

# Runs a command, saves what it prints in the files out and err, and checks its exit code.
expect_exit() {
  expected_code=$1
  shift
  code=0
  "$@" > out 2> err || code=$?
  if [ "$code" != "$expected_code" ]; then
    echo "$*: expected exit code $expected_code, but got $code: $(cat err)"
    exit 1
  fi
}

expect_text() {
  grep -qF -- "$2" "$1" || { echo "expected '$2' in $1, but got: $(cat "$1")"; exit 1; }
}

cat > kitchen.toml <<'END'
[menus.lunch]
name = "Lunch"
dishes = [{ name = "Soup & bread", price = 4.35 }]
END
echo 'services.dashly = { max_depth = 1, max_options = 5, max_items_per_dish = 1 }' > services.toml

expect_exit 0 "$PROGRAM" kitchen.toml services.toml export
expect_text export/dashly/lunch.xml 'name="Soup &amp; bread" price="4.35"'
expect_text export/dashly/lunch.csv 'Soup & bread'
diff out export/report.txt

mkdir empty
expect_exit 0 "$PROGRAM" kitchen.toml services.toml empty
diff -r export empty

expect_exit 3 "$PROGRAM" kitchen.toml services.toml kitchen.toml
expect_text kitchen.toml Soup

expect_exit 2 "$PROGRAM" missing services.toml other
expect_text err 'no such file or folder'

expect_exit 0 "$PROGRAM" --help
expect_text out usage
