#!/bin/sh
# Tests the built program, $PROGRAM. It runs in an empty folder.
set -eu

mkdir tc
test "$("$PROGRAM" -f tc request Ana https://a.br/form.pdf --back 2999-01-01T10:00)" = "Ticket 1"
