// Lemmas for the claims that verdicts are fair, and that they stand.
part of species

// The rules of a round give only fair verdicts, and leave a decided report alone.
pub proof fn rounds_do_no_harm(now: Species, earlier: Species, sitting: Sitting) {
  require sitting.is_valid()

  claim every at, was in earlier.reports {
    every ballots: Ballots {
      if now.follows(at, was, ballots, sitting) {
        if was.status is :voting {
          now.reports[at].status is :voting or now.is_fair(at, sitting)
        } else {
          identical(now.reports[at], was)
        }
      }
    }
  }
}

// A verdict that time brings is as fair as any other, and time undoes none.
pub proof fn time_does_no_harm(now: Species, earlier: Species, sitting: Sitting) {
  require now.has_waited(earlier, sitting), sitting.is_valid()

  claim now.decided_fairly(earlier, sitting) and now.keeps_verdicts_of(earlier)

  same_eligible(now, earlier, sitting)
  prove every at, was in earlier.reports {
    if was.status is :voting and now.reports[at].status is not :voting { now.is_fair(at, sitting) }
  } by {
    voters_are_clean(now, at, sitting)
  }
}

// A voter didn't see the bird, and is a member, or a reserve who's needed.
pub proof fn voters_are_clean(species: Species, at: Int, sitting: Sitting) {
  about species.is_clean(at, sitting)

  require 0 <= at < species.reports.size
  require every key, _ in species.reports[at].ballots {
    any voter in species.voters(at, sitting) { voter.key == key }
  }

  claim species.is_clean(at, sitting)

  prove every voter in species.voters(at, sitting) {
    not species.saw_bird(at, voter)
      and (sitting.members.has(voter)
        or (sitting.reserves.has(voter) and species.needs_reserves(at, sitting)))
  } by {
    count_eligible(species, at, sitting.members)
  }
}

proof fn count_eligible(species: Species, at: Int, members: [Name]) {
  require 0 <= at < species.reports.size

  spec report = species.reports[at]
  claim report.allowed(species.impartial(at, members)).size == members.count(
    member => not species.saw_bird(at, member) and not member.is_in(report.recused)
  )

  if members.size > 0 { count_eligible(species, at, members[..members.size - 1]) }
}
