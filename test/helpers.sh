# What the scripts here share. It has no #! line, so it isn't run as a test.

# expect_line FILE PATTERN: some line of the file has to match the extended regular expression.
expect_line() {
  grep -qE -- "$2" "$1" || { echo "expected '$2' in $1, but got:"; head -c 20000 "$1"; exit 1; }
}
