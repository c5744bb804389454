#!/bin/sh
# No address stops the built worker, whether it's asked for now or an older build queued it.
. "$(dirname "$0")/common.sh"

letters() { head -c "$1" /dev/zero | tr '\0' a; }

# queue LENGTH...: leaves a state.json with an address of each length.
queue() {
  {
    printf '{"stet_version": 2, "queue": {"last_ticket": %d, "requests": [' $#
    for id in $(seq $#); do
      printf '[%d, {"name": "Ana", "back": "2099-03-02T14:00:00Z", "download": %d}]' "$id" "$id"
      [ "$id" = $# ] || printf ,
    done
    printf '], "downloads": ['
    id=0
    for length in "$@"; do
      id=$((id + 1))
      printf '[%d, {"link": "https://e.org/%s/form.pdf"}]' $id "$(letters $((length - 23)))"
      [ $id = $# ] || printf ,
    done
    printf ']}}'
  } > tc/state.json
}

# is_listed PATTERN: it's an error if the worker has stopped first.
is_listed() {
  if tc list | grep -q "$1"; then return; fi
  kill -0 "$worker" || { cat log; exit 1; }
  return 1
}

echo 'a form' > site/form.pdf
head -c 40000000 /dev/urandom > site/lesson.mp4

# These are on both sides of our limit, and of the system's for one argument and for all of them.
queue 8000 8001 131071 131072 132022 3000000
for name in "$(letters 7986)" %00 %ff .. - "'" '"' '$(x)' '`x`' '\' '*' '{}' ';x' '@x' 'ç😀'; do
  tc request Caio "https://e.org/$name" --back 2099-03-02T14:00 > /dev/null 2>&1 || test $? = 1
done

# Bia's size is looked up last, since she's back last.
tc request Bia https://e.org/lesson.mp4 --back 2099-03-03T14:00 > ticket
ticket=$(cut -d ' ' -f 2 ticket)
start_worker "$helper" 2> log
wait_for is_listed "^$ticket .* 40.0 MB"

tc reschedule Bia "$ticket" --back "$(later '1 hour')" > /dev/null
wait_for test -e "tc/files/$ticket-lesson.mp4"
cmp site/lesson.mp4 "tc/files/$ticket-lesson.mp4"
kill_worker
test "$(tc list | grep -c '^[1-6]  *form.pdf')" = 6
tc list | grep -q '^1  *form.pdf  *7 B'

# A helper that isn't there still stops the worker, whatever the address.
for length in 8000 8001 132022; do
  queue $length
  status=0
  timeout 20 "$PROGRAM" -f tc run --helper ./absent 2> log || status=$?
  test $status = 1
  grep -q "the helper can't be run" log
done
