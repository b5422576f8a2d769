#!/bin/sh
# A change that fails saves nothing, so an export could take a code and then refuse with it, leaving
# no viewing. This adds one to a copy of the project for each way to a code, and expects the compiler
# to refuse them both.
set -eu
copy=$(mktemp -d)
trap 'rm -rf "$copy"' EXIT
cd "$(dirname "$0")/.."
cp -R package.stet saved share site src test "$copy"
cd "$copy"

is_refused() {
  cp call_outs.original src/call_outs.stet
  cat >> src/call_outs.stet <<END

export mutation peek(edit db: State, edit tx: Tx, home_id: Text) {
  code = $1(edit db, edit tx, home_id)
  fail calls.invalid("The code is {code}.")
}
END
  if stet check src/main.stet > report 2>&1 || ! grep -q "^src/call_outs.stet:.*error: $2" report; then
    cat report
    echo "Expected the error $2 for an export that calls $1 and then fails with the code."
    exit 1
  fi
}

cp src/call_outs.stet call_outs.original
is_refused opening.open_key_box other-route
is_refused reveal_code over-limits
