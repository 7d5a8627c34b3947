# Reviews
The owner has answered the questions in the two reviews below. The first's 3 and the second's 3, 4 and 7
were mended, and the rest are settled as built.

## 2027-01-08, at 654e7d7
**No bug found.** I tried:
- 2,000 random histories with every kind of entry, deadlines and reserves, through the command with
  and without `--on`. The JSON, refused lines and exit codes all matched a day-by-day model of my own.
- The example cut at every byte, posted twice, and read through a link and a pipe. The output fed
  back in, or sent to a full disk. CRLF, byte order marks, repeated and unknown fields, odd names,
  the calendar's ends, and the largest numbers in the rules.
- The library from another project, both event by event and by `replay_all`.
- 1,500,000 entries (5 s), 40,000 reports of one species (5 s), and 2,000 of one bird (1 to 3 s).

### For the owner to decide
None of these breaks what README.md says, but each could hurt a user. The worst is first. They use
the example's rules, and dates without a year are in 2026. R1 and R2 are Ed's Hoopoes, seen and
reported on 05-01. In 1 and 5, all four members accept both on 05-02, so Hoopoe leaves the list on 05-03.

1. **A correction across a change in the list is refused,** so the mistaken day goes on counting.
   This is NOTES.md's open question. TICKET.md has no such refusal, and it catches just the kind of
   wrong year that the ticket is about. Should these be taken?
   - R3 comes in on 06-10 as seen on 06-04, and is unreviewed. Its correction to 2016-06-04 on 06-11
     is refused. R1 and R2 are ruled one bird on 06-12. R3 now keeps Hoopoe off the list, and R4,
     seen on 07-01, escapes review. With R3's true day on its own line, Hoopoe returns on 06-13, and
     both R3 and R4 go to a vote.
   - R3 comes in on 06-10 as seen on 2016-06-04, and is accepted. Its correction to 2026-06-04 is
     refused, so Hoopoe has 2 birds and not 3.
2. **A mistyped species can only be mended by rewriting its line.** R1 is typed as "Hoopo", and R2 is
   Ann's. The ruling that they're one bird is refused, so Ann's vote on R1 counts, and Hoopo gets the
   bird. Should a correction be able to give the species?
3. **Evidence that's posted twice undoes the votes in between,** with no warning. On 05-05 evidence
   comes for R1, all four accept it, and the same evidence line comes again. R1 is no longer accepted,
   and waits for all four in round 2. Should a copy on the same day be refused?
4. **Another project can't add the library with `stet add`.** Given src/, that says "None of the
   source's modules is marked `pub module`". Copying the files in by hand works. Is that enough?
5. **One misdated entry that counts moves the standing,** unless `--on` is given. A correction of R1
   with the `date` 2062-05-03 gives the list of 2062, where Hoopoe has "returned 2031-01-01", and exit
   code 0. The heading does show the day. Should a long gap between entries get a warning?

Earlier tickets settled these three, and each still happens with no warning:
- McKay can vote on a sighting by "Mc Kay". So can Ann on one by "@Ann", or by "Ann, Ed" typed as one name.
- R1 stays accepted 4-0 with Ann's vote, after a ruling that her own report is of the same bird.
- A ballot without `round` counts in the next round, if it follows evidence or comes the day after a split.

## 2027-01-09, at 51889c7
**No bug found.** I looked where the review above didn't, and tried:
- 400 random histories across a new year, with `--on` for each day (9,545 standings). The text said
  just what the JSON did, no closed round changed, and each "leaves" or "returns" came true next day.
- Other forms of dates, numbers and votes, fields of the wrong type or entry, escaped and repeated
  field names, UTF-16 and Windows-1252, odd options, a folder as input, and closed or full streams.
- Every character of Unicode 14 composed and decomposed, every space and format character after a
  name, and 40,000 random names with stacked accents, retyped. 72 of those didn't match. The shortest
  have an accent on İ or ᾳ, which I don't expect in a real name.
- From a caller: a standing and the rules through JSON and back, a copied committee, and 10,000
  entries on two days with their line numbers out of order.
- 11,000 species over 40 years (5 s, or 11 with an entry dated 9026), 200 members (8 s), 100,000
  reports of a common species (8 s), and 2,000 reports of one bird with ten voters (9 s).

### For the owner to decide
These are besides the five above, and the worst is first. They use the example's rules, and dates are
in 2026. R1 and R2 are Ed's Hoopoes, seen and reported on 05-01. The exit code is 0 unless it's given.

1. **A change to the rules rewrites the past,** since they have no date. That includes turning
   deadlines on. All four accept R1 on 05-02, all but Di accept R2, and R3 is seen on 06-01 and goes
   to a vote. Add `days` 14 to the rules, and R2 was accepted, Hoopoe "left 2026-05-17", and R3 is
   unreviewed. Raising `remove_at` to 3 likewise wipes out a past removal. Should there be an entry
   that changes the rules from its day on?
2. **A species can stay off the list when all its reviewed reports are rejected.** All four accept R1
   and R2 on 05-02. R3 and R4 are seen on 05-04, and are unreviewed. Evidence comes for all four on
   05-10, and R1 and R2 are rejected 0-4 on 05-11. R3 and R4 uphold the removal that let them in, so
   R5, seen on 07-01, escapes review too. The evidence on them is taken, and they go on counting.
   README.md allows this. Should unreviewed reports uphold a removal, and should there be a way to
   withdraw one?
3. **A few characters that can show as nothing make another name.** With the observer `"Ann\u2800"`
   (the braille blank), Ann's vote on her own sighting counts, and it's accepted 4-0. U+FFFC (left by
   a pasted picture) and U+FFF9 to U+FFFB also let her vote. README.md says that invisible characters
   don't matter, but Unicode doesn't class these as such, so I haven't called it a bug. Should they be
   dropped too? In contrast, a pasted U+200E in one name leaves no standing, even for an earlier day,
   and exits with 2.
4. **A ruling that names one report twice is taken.** `same_bird` with `["R1", "R1"]`, a slip for R1
   and R2, does nothing and gets no warning. Once both are accepted, the bird counts twice and Hoopoe
   leaves the list. `["R1"]` can't be read, as "it takes at least two reports". Should this be refused?
5. **A mistaken ruling can decide a report, even if it's undone at once.** Here R2 is Ann's. Bo, Cy
   and Di accept R1 on 05-02. On 05-03 the two are ruled one bird, and the next line separates them.
   R1 stays accepted 3-0, though Ann could have split it. Replacing a member is alike. If only Di owes
   a vote, her `leave` and then Eve's `join` accepts R1, and the other order on the same day waits for
   Eve. Should such a round stay open until the day ends?
6. **A history that's written newest first can give another verdict.** Ann accepts R1 on 05-02 and
   changes to reject that day, and the rest accept on 05-03, which splits it 3-1. With the lines
   reversed it's accepted 4-0. Should lines that are out of date order get a warning?
7. **Without `--on`, the standing can ask for a vote that the same run refuses.** With `days` 14, all
   but Di accept R1 on 05-02, and Di votes on 05-20. The standing is for 05-02 and says "waiting for
   Di", while standard error says "that report has been decided", with exit code 1. Each follows its
   rule. Should the command say that a deadline has closed a round since the standing's day?
