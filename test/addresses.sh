#!/bin/sh
# No address stops the built worker, whether it's asked for now or an older build queued it.
set -eu

helper=$(cd "$(dirname "$0")/../demo" && pwd)/helper

# In this zone it's always about noon, far from the free hours.
export TZ="LOC$(($(date -u +%-H) - 12))" DEMO_SITE=site

tc() { "$PROGRAM" -f tc "$@"; }
letters() { head -c "$1" /dev/zero | tr '\0' a; }

# queue LENGTH...: leaves a state.json with an address of each length.
queue() {
  {
    printf '{"stet_version": 2, "queue": {"last_ticket": %d, "requests": [' $#
    for id in $(seq $#); do
      printf '[%d, {"name": "Ana", "back": "2099-03-02T14:00:00Z", "download": %d}]' "$id" "$id"
      [ "$id" = $# ] || printf ,
    done
    printf '], "downloads": ['
    id=0
    for length in "$@"; do
      id=$((id + 1))
      printf '[%d, {"link": "https://e.org/%s/form.pdf"}]' $id "$(letters $((length - 23)))"
      [ $id = $# ] || printf ,
    done
    printf ']}}'
  } > tc/state.json
}

trap 'kill "${worker:-}" 2> /dev/null || true' EXIT

mkdir tc site
echo '{"allowance": "1GB", "speed": "50MB", "free_from": "00:00", "free_until": "06:00"}' \
  > tc/settings.json
echo 'a form' > site/form.pdf
head -c 40000000 /dev/urandom > site/lesson.mp4

# These are on both sides of our limit, and of the system's for one argument and for all of them.
queue 8000 8001 131071 131072 132022 3000000
for name in "$(letters 7986)" %00 %ff .. - "'" '"' '$(x)' '`x`' '\' '*' '{}' ';x' '@x' 'ç😀'; do
  tc request Caio "https://e.org/$name" --back 2099-03-02T14:00 > /dev/null 2>&1 || test $? = 1
done

# Bia's size is looked up last, since she's back last.
tc request Bia https://e.org/lesson.mp4 --back 2099-03-03T14:00 > ticket
ticket=$(cut -d ' ' -f 2 ticket)
"$PROGRAM" -f tc run --helper "$helper" 2> log &
worker=$!
for _ in $(seq 400); do
  if tc list | grep -q "^$ticket .* 40.0 MB"; then break; fi
  kill -0 $worker || { cat log; exit 1; }
  sleep 0.1
done

tc reschedule Bia "$ticket" --back "$(date -d '1 hour' +%FT%R)" > /dev/null
for _ in $(seq 400); do
  if test -e "tc/files/$ticket-lesson.mp4"; then break; fi
  sleep 0.1
done

cmp site/lesson.mp4 "tc/files/$ticket-lesson.mp4"
kill -KILL $worker
wait $worker || true
test "$(tc list | grep -c '^[1-6]  *form.pdf')" = 6
tc list | grep -q '^1  *form.pdf  *7 B'

# A helper that isn't there still stops the worker, whatever the address.
for length in 8000 8001 132022; do
  queue $length
  status=0
  timeout 20 "$PROGRAM" -f tc run --helper ./absent 2> log || status=$?
  test $status = 1
  grep -q "the helper can't be run" log
done
