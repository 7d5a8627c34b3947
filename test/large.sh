#!/bin/sh
# Runs the built program, $PROGRAM, on 40 years of a busy committee: 40,000 reports of 200 species,
# in 340,000 entries.
set -eu

cat > rules.json <<'END'
{
  "members": ["M1", "M2", "M3", "M4", "M5", "M6", "M7"],
  "voting": {"quorum": 5, "rounds": [{"accept_percent": 80, "reject_percent": 50}]},
  "review_list": [],
  "counting": {"years": 10, "remove_at": 1000, "restore_below": 0}
}
END

# Each year has 500 birds, and each bird is reported twice.
awk 'BEGIN {
  for (id = 0; id < 40000; id++) {
    day = sprintf("%d-%02d-%02d", 1980 + int(id / 1000), 1 + int(id % 1000 / 84), 1 + int(id % 1000 % 84 / 4))
    entry = "{\"date\":\"" day "\",\"type\":"
    printf "%s\"sighting\",\"report\":\"R%d\",\"species\":\"S%d\",", entry, id, int(id / 2) % 200
    printf "\"seen\":\"%s\",\"observers\":[\"O%d\"]}\n", day, id
    if (id % 2) printf "%s\"same_bird\",\"reports\":[\"R%d\",\"R%d\"]}\n", entry, id - 1, id
    for (member = 1; member <= 7; member++)
      printf "%s\"ballot\",\"report\":\"R%d\",\"member\":\"M%d\",\"vote\":\"accept\"}\n", entry, id, member
  }
}' > history.jsonl

"$PROGRAM" rules.json history.jsonl > out

expect_equal() {
  [ "$2" = "$3" ] || { echo "expected $3 $1, but got $2"; exit 1; }
}

expect_equal 'accepted reports' "$(grep -c '7-0  *accepted$' out)" 40000
expect_equal 'recent birds' "$(awk '/^S[0-9]/ { birds += $2 } END { print birds }' out)" 5000

# A refused entry with a wild date changes nothing.
echo '{"date":"9999-12-31","type":"evidence","report":"unheard of"}' >> history.jsonl
code=0
"$PROGRAM" rules.json history.jsonl > out_with_refusal 2> errors || code=$?
expect_equal 'as the exit code' "$code" 1
expect_equal 'refusal' "$(grep -c "line 340001 doesn't count" errors)" 1
expect_equal 'hint' "$(grep -c 'the standing is for 2019-12-19, so use --on 9999-12-31 ' errors)" 1
cmp out out_with_refusal

# The same years with deadlines, where M7 never votes. M5 and M6 are silent on every other report
# too, so those wait for a reserve, who votes on them all at the end.
sed -e 's/"quorum": 5/"quorum": 5, "days": 14/' -e 's/"voting"/"reserves": ["X1", "X2"], "voting"/' \
  rules.json > deadlines.json
grep -v -e '"M7"' -e '[13579]","member":"M[56]"' -e 'unheard of' history.jsonl > silent.jsonl
awk 'BEGIN {
  for (id = 1; id < 40000; id += 2)
    printf "{\"date\":\"2020-06-01\",\"type\":\"ballot\",\"report\":\"R%d\",\"member\":\"X2\",\"vote\":\"accept\"}\n", id
}' >> silent.jsonl

"$PROGRAM" deadlines.json silent.jsonl --on 2020-05-31 > out
expect_equal 'closed by deadlines' "$(grep -c '6-0 (missed by M7)  *accepted$' out)" 20000
expect_equal 'overdue' "$(grep -c 'was due .*, waiting for M5, M6, M7, X1, X2$' out)" 20000

"$PROGRAM" deadlines.json silent.jsonl > out
expect_equal 'closed by a reserve' "$(grep -c '5-0 (missed by M5, M6, M7)  *accepted$' out)" 20000

# The first history again, with every report corrected to 1970. Then each bird of the last year has
# one of its two reports corrected back to that year.
grep -v 'unheard of' history.jsonl > corrected.jsonl
awk 'BEGIN {
  line = "{\"date\":\"%s\",\"type\":\"correction\",\"report\":\"R%d\",\"seen\":\"%s\"}\n"
  for (id = 0; id < 40000; id++) printf line, "2019-12-30", id, "1970-01-01"
  for (id = 39000; id < 40000; id += 2) printf line, "2019-12-31", id, "2019-01-01"
}' >> corrected.jsonl

"$PROGRAM" rules.json corrected.jsonl > out
expect_equal 'moved to 1970' "$(grep -c '1970-01-01 .* 7-0  *accepted$' out)" 39500
expect_equal 'recent birds' "$(awk '/^S[0-9]/ { birds += $2 } END { print birds }' out)" 500
