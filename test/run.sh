#!/bin/sh
# Tests the built program with real files and processes.
. "$(dirname "$0")/common.sh"

has_pieces() { test -s "tc/parts/$1"; }
is_gone() { ! kill -0 "$1" 2> /dev/null; }

head -c 200000000 /dev/urandom > site/urgent.mp4
echo 'a lesson' > site/patient.mp4

# A large, shared file outlasts a cancellation, a kill and a new return time, while 200 others wait
# for the night.
tc request Ana https://a.br/urgent.mp4 --back "$(later '1 hour')" > /dev/null
tc request Bia https://a.br/urgent.mp4 --back "$(later '2 hours')" > /dev/null
start_worker "$helper"
wait_for has_pieces 1
tc cancel Ana 1
kill_worker
test ! -e tc/files/1-urgent.mp4
tc reschedule Bia 2 --back "$(later '90 minutes')" | grep -q '^Ticket 2: back .*, was '
has_pieces 1

next_week=$(later '7 days')
for n in $(seq 200); do
  tc request Caio "https://a.br/$n/patient.mp4" --back "$next_week" > /dev/null
done

start_worker "$helper"
wait_for grep -qs '^2  *files/1-urgent.mp4' tc/list.txt
cmp site/urgent.mp4 tc/files/1-urgent.mp4
test "$(grep -c 'patient.mp4 .* free hours$' tc/list.txt)" = 200
test "$(ls tc/files)" = 1-urgent.mp4
tc usage > usage
grep -q '^Large files: 2[01][0-9]\.[0-9] MB of 1.0 GB$' usage
grep -q '^Ana: .* MB$' usage
test "$(grep -c '^Caio' usage)" = 0
kill_worker

# The finished file is shared until one byte of it is changed.
tc request Davi https://a.br/urgent.mp4 --back "$next_week" > /dev/null
printf x | dd of=tc/files/1-urgent.mp4 conv=notrunc status=none
tc request Eva https://a.br/urgent.mp4 --back "$next_week" > /dev/null
tc list > list
grep -q '^203  *files/1-urgent.mp4' list
grep -q '^204  *urgent.mp4 .* not known yet' list

# Nothing that a helper started goes on downloading once the worker is dead.
printf '#!/bin/sh\nsleep 50 &\necho $! > child\nwait\n' > stuck
chmod +x stuck
tc request Davi https://a.br/stuck --back "$(later '1 hour')" > /dev/null
start_worker ./stuck
wait_for test -s child
kill_worker
wait_for is_gone "$(cat child)"

# A helper that isn't there stops the worker.
status=0
tc run --helper ./absent 2> err || status=$?
test $status = 1
grep -q "the helper can't be run" err
