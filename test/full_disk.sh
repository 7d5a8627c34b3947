#!/bin/sh
# Has the built program, $PROGRAM, print to a full disk. It has to say so, and exit with 3.
set -u

[ -w /dev/full ] || { echo "there's no /dev/full" > "$SKIP_FILE"; exit 0; }

cat > rules.json <<'END'
{
  "members": ["Ann"],
  "voting": {"quorum": 1, "rounds": [{"accept_percent": 100, "reject_percent": 100}]},
  "review_list": ["Smew"],
  "counting": {"years": 1, "remove_at": 1, "restore_below": 0}
}
END

"$PROGRAM" rules.json - --on 2020-01-01 < /dev/null > /dev/full 2> errors
code=$?

[ "$code" = 3 ] || { echo "expected exit code 3, but got $code"; exit 1; }
grep -q '^bird-rounds: the output is incomplete' errors || { cat errors; exit 1; }
