# Reviews

## 2027-01-08, at 654e7d7
**No bug found.** I tried:
- 2,000 random histories with every kind of entry, deadlines and reserves, through the command with
  and without `--on`. The JSON, refused lines and exit codes all matched a day-by-day model of my own.
- The example cut at every byte, posted twice, and read through a link and a pipe. The output fed
  back in, or sent to a full disk. CRLF, byte order marks, repeated and unknown fields, odd names,
  the calendar's ends, and the largest numbers in the rules.
- The library from another project, both event by event and by `replay_all`.
- 1,500,000 entries (5 s), 40,000 reports of one species (5 s), and 2,000 of one bird (1 to 3 s).

### For the owner to decide
None of these breaks what README.md says, but each could hurt a user. The worst is first. They use
the example's rules, and dates without a year are in 2026. R1 and R2 are Ed's Hoopoes, seen and
reported on 05-01. In 1 and 5, all four members accept both on 05-02, so Hoopoe leaves the list on 05-03.

1. **A correction across a change in the list is refused,** so the mistaken day goes on counting.
   This is NOTES.md's open question. TICKET.md has no such refusal, and it catches just the kind of
   wrong year that the ticket is about. Should these be taken?
   - R3 comes in on 06-10 as seen on 06-04, and is unreviewed. Its correction to 2016-06-04 on 06-11
     is refused. R1 and R2 are ruled one bird on 06-12. R3 now keeps Hoopoe off the list, and R4,
     seen on 07-01, escapes review. With R3's true day on its own line, Hoopoe returns on 06-13, and
     both R3 and R4 go to a vote.
   - R3 comes in on 06-10 as seen on 2016-06-04, and is accepted. Its correction to 2026-06-04 is
     refused, so Hoopoe has 2 birds and not 3.
2. **A mistyped species can only be mended by rewriting its line.** R1 is typed as "Hoopo", and R2 is
   Ann's. The ruling that they're one bird is refused, so Ann's vote on R1 counts, and Hoopo gets the
   bird. Should a correction be able to give the species?
3. **Evidence that's posted twice undoes the votes in between,** with no warning. On 05-05 evidence
   comes for R1, all four accept it, and the same evidence line comes again. R1 is no longer accepted,
   and waits for all four in round 2. Should a copy on the same day be refused?
4. **Another project can't add the library with `stet add`.** Given src/, that says "None of the
   source's modules is marked `pub module`". Copying the files in by hand works. Is that enough?
5. **One misdated entry that counts moves the standing,** unless `--on` is given. A correction of R1
   with the `date` 2062-05-03 gives the list of 2062, where Hoopoe has "returned 2031-01-01", and exit
   code 0. The heading does show the day. Should a long gap between entries get a warning?

Earlier tickets settled these three, and each still happens with no warning:
- McKay can vote on a sighting by "Mc Kay". So can Ann on one by "@Ann", or by "Ann, Ed" typed as one name.
- R1 stays accepted 4-0 with Ann's vote, after a ruling that her own report is of the same bird.
- A ballot without `round` counts in the next round, if it follows evidence or comes the day after a split.
