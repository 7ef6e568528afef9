#!/bin/sh
# Tests the output and exit codes of the built program, $PROGRAM. It runs in an empty folder.
set -eu

# Runs a command, saves what it prints in the files out and err, and checks its exit code.
expect_exit() {
  expected_code=$1
  shift
  code=0
  "$@" > out 2> err || code=$?
  if [ "$code" != "$expected_code" ]; then
    echo "$*: expected exit code $expected_code, but got $code: $(cat err)"
    exit 1
  fi
}

expect_text() {
  grep -qF -- "$2" "$1" || { echo "expected '$2' in $1, but got: $(cat "$1")"; exit 1; }
}

cp -R "$(dirname "$0")/../examples" .

# README.md shows all of its example's template, form and output.
expect_exit 1 "$PROGRAM" --templates examples/small/template.txt examples/small/form.txt
for shown in examples/small/template.txt examples/small/form.txt out; do
  case "$(cat "$(dirname "$0")/../README.md")" in
    *"$(sed 's/^./    &/' "$shown")"*) ;;
    *) echo "README.md doesn't show $shown: $(cat "$shown")"; exit 1 ;;
  esac
done

expect_exit 1 "$PROGRAM" -t examples/templates examples/forms
expect_text out 'acme.txt: follows examples/templates/subscription.txt, but needs review'
expect_text out 'removed at line 12: Fees are not refundable.'
expect_text out 'added at line 12: Customer may cancel at any time.'

expect_exit 0 "$PROGRAM" -t examples/templates examples/forms/globex.txt

expect_exit 2 "$PROGRAM" -t examples/templates missing
expect_text err 'no such file or folder'

expect_exit 0 "$PROGRAM" --help
expect_text out usage
