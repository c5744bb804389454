# Each script starts with this. It runs in an empty folder, and the built program is $PROGRAM.
set -eu

helper=$(cd "$(dirname "$0")/../demo" && pwd)/helper

# In this zone it's always about noon, far from the free hours.
export TZ="LOC$(($(date -u +%-H) - 12))" DEMO_SITE=site

tc() { "$PROGRAM" -f tc "$@"; }
later() { date -d "$1" +%Y-%m-%dT%H:%M; }

# wait_for TEST...: waits up to 40 seconds for the test to pass.
wait_for() {
  for _ in $(seq 400); do
    if "$@"; then return; fi
    sleep 0.1
  done
  echo "still not true: $*"
  exit 1
}

start_worker() {
  "$PROGRAM" -f tc run --helper "$1" &
  worker=$!
}

kill_worker() {
  kill -KILL "$worker"
  wait "$worker" || true
}

trap 'kill "${worker:-}" 2> /dev/null || true' EXIT

mkdir tc site
echo '{"allowance": "1GB", "speed": "50MB", "free_from": "00:00", "free_until": "06:00"}' \
  > tc/settings.json
