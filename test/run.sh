#!/bin/sh
# Tests the output and exit codes of the built program, $PROGRAM. It runs in an empty folder.
set -eu

# Runs a command, saves what it prints in the files out and err, and checks its exit code.
expect_exit() {
  expected_code=$1
  shift
  code=0
  "$@" > out 2> err || code=$?
  if [ "$code" != "$expected_code" ]; then
    echo "$*: expected exit code $expected_code, but got $code: $(cat err)"
    exit 1
  fi
}

expect_text() {
  grep -qF -- "$2" "$1" || { echo "expected '$2' in $1, but got: $(cat "$1")"; exit 1; }
}

cat > in <<'END'
parent: Top
threshold: 50%
company: Top
hotel: Inn
holding: Top | Inn | 1/3 | 60%
END

expect_exit 0 "$PROGRAM" table in
expect_text out 'Controlled, low stake  ≈33.33%'

expect_exit 0 "$PROGRAM" chart in -o chart.svg
expect_text chart.svg 'Stake ≈33.33%'

# However the listing comes in and the output is named, the listing is kept and any other file is
# replaced.
cp in listed
ln -s in link
ln in twin
for reading in \
  '"$PROGRAM" chart in' \
  '"$PROGRAM" chart link' \
  '"$PROGRAM" chart - < in' \
  '"$PROGRAM" chart - <> in' \
  '"$PROGRAM" chart /dev/stdin < in' \
  'cat in | "$PROGRAM" chart -' \
  'cat in | "$PROGRAM" chart /dev/stdin'
do
  for output in in ./in link twin; do
    expect_exit 2 sh -c "$reading -o $output"
    expect_text err 'would overwrite the listing'
    cmp in listed
    cmp twin listed
  done

  tr T X < in > other
  expect_exit 0 sh -c "$reading -o other"
  cmp other chart.svg
done

mkdir empty
for folder in empty new/inner slash/; do
  expect_exit 0 "$PROGRAM" sheets in -o $folder
  expect_text $folder/sheet-001.svg 'Sheet 1 of 1'
  expect_exit 2 "$PROGRAM" sheets in -o $folder
  expect_text err "isn't empty"
done

expect_exit 3 "$PROGRAM" sheets in -o other
expect_exit 3 "$PROGRAM" sheets in -o other/inner
cmp other chart.svg

expect_exit 2 "$PROGRAM" table missing
expect_text err 'no such file or folder'

echo 'holding: Inn | Top | 1%' >> in
expect_exit 1 "$PROGRAM" table in
expect_text err 'circular holding: "Inn" -> "Top" -> "Inn"'

expect_exit 0 "$PROGRAM" --help
expect_text out usage
