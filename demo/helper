#!/bin/sh
# A helper that needs no network: helper URL OFFSET LENGTH SPEED
# It serves each URL's last name from the folder $DEMO_SITE, and leaves the pacing to the worker.
set -eu

file=$DEMO_SITE/${1##*/}
[ -f "$file" ] || exit 3

describe() { stat -c '%s %i %y' "$file"; }
header=$(describe)
echo "$header"
dd if="$file" iflag=skip_bytes,count_bytes skip="$2" count="$3" bs=64K status=none

# If the file changed while it was being read, the bytes may not be of that version.
[ "$(describe)" = "$header" ]
