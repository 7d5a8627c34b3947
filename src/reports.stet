// One report, and its rounds of voting.
part proofs/reports

import time { Date }
import ./names { Name }
import ./refusals { Refusal }
import ./rules { Tally, Voting }

pub type Vote = accept | reject
pub type Status = unreviewed | voting | accepted | rejected
pub type Ending = accepted | rejected | split | set_aside

// The ballots in a round that was set aside stay secret, since everyone is about to vote again.
pub data Round {
  ended: Date,
  tally: Tally?,
  ending: Ending,
  missed_by: List<Name>? = none,  // the members who owed a ballot as it closed, if any did
} where (tally is none) == (ending is :set_aside)

// The members and reserves who have no conflict through another report. A report knows its own
// observers, and keeps them out itself.
pub data Panel { members: List<Name>, reserves: List<Name> = [] }

pub type Report {
  pub readonly id: Name,
  pub readonly seen: Date,
  pub readonly observers: List<Name>,
  pub readonly recused: List<Name> = [],
  pub readonly status: Status,
  // By the member's key. These are the open round's, or else those that decided the report.
  pub readonly ballots: Map<Text, Vote> = Map(),
  pub readonly past_rounds: List<Round> = [],
  pub readonly splits: Size = 0,  // since the latest evidence
  // A round's time runs from the day that the report came in, or of its latest split or evidence.
  pub readonly timed_from: Date,
}
  // Nobody's vote counts on their own sighting.
  claim every observer in @observers { not @ballots.has(observer.key) }
  claim every member in @recused { not @ballots.has(member.key) }
  // A report isn't accepted by a vote unless somebody else voted for it.
  claim if @status is :accepted { @ballots.values().count(vote => vote is :accept) > 0 }
  claim every method { @keeps_past_of(old self) }

pub fn Report.new(
  id: Name,
  seen: Date,
  observers: [Name],
  needs_review: Bool,
  today: Date,
) -> Report {
  status: Status = if needs_review { :voting } else { :unreviewed }
  Report { id, seen, observers, status, timed_from: today }
}

pub fn Report.open_round(self) -> Int? {
  if @status is :voting { @past_rounds.size + 1 } else { none }
}

pub fn Report.is_overdue(self, voting: Voting, today: Date) -> Bool {
  voting.is_overdue(@timed_from, today)
}

// The day on which the open round closes if nothing more happens. That's its first overdue day, if
// its ballots make a quorum.
pub fn Report.closing_day(self, voting: Voting) -> Date? {
  if @status is not :voting or @ballots.size < voting.quorum { return none }
  (try voting.due(@timed_from)).plus_days(1)
}

pub fn Report.tally(self) -> Tally {
  claim result.accepts == @ballots.values().count(vote => vote is :accept)
  claim result.accepts + result.rejects == @ballots.size

  accepts = @ballots.values().count(vote => vote is :accept)
  Tally { accepts, rejects: @ballots.size - accepts }
}

pub fn Report.may_vote(self, member: Name) -> Bool {
  not member.is_among(@observers) and not member.is_among(@recused)
}

pub fn Report.is_owed_by(self, member: Name) -> Bool {
  @status is :voting and @may_vote(member) and not @ballots.has(member.key)
}

// The first free reserves, just enough for a quorum, or all of them once the round is overdue.
pub fn Report.called(self, panel: Panel, voting: Voting, today: Date) -> List<Name> {
  var free = panel.reserves.filter(reserve => @may_vote(reserve))
  if free.is_empty() or @is_overdue(voting, today) { return free }
  short_by = voting.quorum - panel.members.count(member => @may_vote(member))
  free.truncate(max(short_by, 0))
  free
}

// Whether this is a free reserve whom the open round hasn't called.
pub fn Report.is_uncalled(self, person: Name, panel: Panel, voting: Voting, today: Date) -> Bool {
  @status is :voting
    and person.is_among(panel.reserves)
    and @may_vote(person)
    and not person.is_among(@called(panel, voting, today))
}

fn Report.check_open(self) {
  match @status {
    :voting => {}
    :unreviewed => fail Refusal.not_under_review
    :accepted | :rejected => fail Refusal.already_decided
  }
}

fn Report.was_split_on(self, day: Date) -> Bool {
  @past_rounds.any(round => round.ending is :split and round.ended == day)
}

// Records a ballot, in place of any that the member has cast in this round. If it names a round, it
// counts only in that one. After a split it has to for the rest of the day, since it could be a
// copy of one from the round that was split.
pub fn Report.cast(edit self, member: Name, vote: Vote, round: Int?, today: Date) {
  claim succeeds
    == (old @status is :voting
      and (old self).may_vote(member)
      and (old self).is_for_open_round(round, today))
  claim if succeeds { @ballots.get(member.key) == vote }
  claim every other: Text {
    other == member.key or @ballots.get(other) == (old @ballots).get(other)
  }

  claim identical(self, Report { ..old self, ballots: @ballots })
  claim if fails { identical(self, old self) }

  @check_open()
  if member.is_among(@observers) { fail Refusal.own_sighting }
  if member.is_among(@recused) { fail Refusal.recused }
  if round is not none and round != @open_round() { fail Refusal.wrong_round }
  if round is none and @was_split_on(today) { fail Refusal.round_not_named }
  @ballots[member.key] = vote
}

// The member stands aside for good, and withdraws any ballot in the open round.
pub fn Report.recuse(edit self, member: Name) {
  claim succeeds == (old @status is :voting)
  claim if succeeds { member.is_among(@recused) } else { identical(self, old self) }

  @check_open()
  _ = @ballots.swap_remove(member.key)
  if not member.is_among(@recused) { @recused.push(member) }
}

// New evidence starts the voting again, even on a report that was decided. It may show that more
// people shared the sighting, who are observers from then on.
pub fn Report.add_evidence(edit self, observers: [Name], today: Date) {
  claim @status == if old @status is :unreviewed { Status.unreviewed } else { Status.voting }
  claim @ballots.is_empty() and @splits == 0
  claim @has_restarted(old self, observers, today)

  if @status is :voting and not @ballots.is_empty() { @record_round(today, :set_aside) }
  if @status is not :unreviewed { @status = :voting }
  @ballots.clear()
  @splits = 0
  @timed_from = today
  @observers.extend(observers)
}

fn Report.record_round(edit self, ended: Date, ending: Ending, missed_by: [Name] = []) {
  tally = if ending is :set_aside { none } else { @tally() }
  missed = if missed_by.is_empty() { none } else { copy missed_by }
  @past_rounds.push(Round { ended, tally, ending, missed_by: missed })
}

// Withdraws the open round's ballots from everyone but these members and reserves.
fn Report.keep_ballots_of(edit self, members: [Name], called: [Name]) {
  require @status is :voting

  @ballots.retain((key, _) => {
    members.any(member => member.key == key) or called.any(reserve => reserve.key == key)
  })
}

fn Report.close_if_complete(
  edit self,
  members: [Name],
  called: [Name],
  voting: Voting,
  today: Date,
) {
  require @status is :voting

  spec can_close = (old @ballots).size >= voting.quorum and every member in members {
    (old @ballots).has(member.key)
      or member.is_among(old @observers)
      or member.is_among(old @recused)
  }

  claim if can_close {
    match voting.outcome(old @splits, (old self).tally()) {
      :accepted => @status is :accepted
      :rejected => @status is :rejected
      :split => @status is :voting and @ballots.is_empty() and @splits == old @splits + 1
    }
  } else {
    identical(self, old self)
  }

  if @ballots.size < voting.quorum { return }
  is_waiting = members.any(member => @is_owed_by(member)) or called.any(each => @is_owed_by(each))
  if is_waiting and not @is_overdue(voting, today) { return }
  missed_by = members.filter(member => @is_owed_by(member))
  match voting.outcome(@splits, @tally()) {
    :accepted => {
      @record_round(today, :accepted, missed_by)
      @status = :accepted
    }
    :rejected => {
      @record_round(today, :rejected, missed_by)
      @status = :rejected
    }
    :split => {
      @record_round(today, :split, missed_by)
      @splits += 1
      @timed_from = today
      @ballots.clear()
    }
  }
}

// Closes the open round if there's a quorum, and it's overdue or nobody owes a vote. Call it
// whenever the ballots or the panel may have changed, and on its closing day.
pub fn Report.settle(edit self, panel: Panel, voting: Voting, today: Date) {
  claim (@status is :unreviewed) == (old @status is :unreviewed)
  claim @observers == old @observers and @recused == old @recused
  claim if panel.members.all_distinct(member => member.key) {
    @follows(old self, SpecMap.of(old @ballots), @voters(panel.members), voting, today)
  }

  if @status is not :voting { return }
  called = @called(panel, voting, today)
  @keep_ballots_of(panel.members, called)
  spec voters = @voters(panel.members)
  spec cast = SpecMap.of(old @ballots)
  spec kept = SpecMap.of(@ballots)
  proof if panel.members.all_distinct(member => member.key) {
    prove @holds(cast, voters)
    count_by_voters(kept, voters)
    prove every voter in voters { kept.get(voter.key) == cast.get(voter.key) }
    prove @tally().accepts == votes(:accept, cast, voters)
    prove @tally().rejects == votes(:reject, cast, voters)
    prove (every voter in voters { cast.has(voter.key) }) == every member in panel.members {
      @ballots.has(member.key) or member.is_among(@observers) or member.is_among(@recused)
    }

    prove if every voter in voters { cast.has(voter.key) } { @ballots.size == voters.size }
  }

  @close_if_complete(panel.members, called, voting, today)
}

// It's the same sighting, its closed rounds stand, and no observer or recusal is forgotten.
pub spec fn Report.keeps_past_of(self, earlier: Report) -> Bool {
  @id == earlier.id
    and @seen == earlier.seen
    and earlier.past_rounds.is_prefix_of(@past_rounds)
    and earlier.observers.is_prefix_of(@observers)
    and earlier.recused.is_prefix_of(@recused)
}

// Those on the panel who may vote on this report.
pub spec fn Report.voters(self, panel: [Name]) -> [Name] {
  panel.filter(member => not member.is_in(@observers) and not member.is_in(@recused))
}

// Whether a ballot that's cast today, and names this round or none, is taken to be for the open
// one.
pub spec fn Report.is_for_open_round(self, round: Int?, today: Date) -> Bool {
  match round {
    some(number) => number == @past_rounds.size + 1
    none => every past in @past_rounds { past.ended != today or past.ending is not :split }
  }
}

pub type Ballots = SpecMap<Text, Vote>

// Whether everyone has voted, and they make a quorum.
pub spec fn is_complete(ballots: Ballots, voters: [Name], voting: Voting) -> Bool {
  voters.size >= voting.quorum and every voter in voters { ballots.has(voter.key) }
}

// Each voter counts once, and nobody else counts at all.
spec fn votes(vote: Vote, ballots: Ballots, voters: [Name]) -> Int {
  voters.count(voter => ballots.get(voter.key) == vote)
}

// Whether it holds these voters' ballots, and no others.
spec fn Report.holds(self, ballots: Ballots, voters: [Name]) -> Bool {
  every key: Text {
    @ballots.get(key)
      == if any voter in voters { voter.key == key } { ballots.get(key) } else { none }
  }
}

// The rules of a round. This is what `earlier` has to become, once it has these ballots and these
// are the members who may vote on it.
pub spec fn Report.follows(
  self,
  earlier: Report,
  ballots: Ballots,
  voters: [Name],
  voting: Voting,
  today: Date,
) -> Bool {
  opaque

  if earlier.status is not :voting { return identical(self, earlier) }
  if not is_complete(ballots, voters, voting) {
    return @status is :voting
      and @past_rounds == earlier.past_rounds
      and @splits == earlier.splits
      and @timed_from == earlier.timed_from
      and @holds(ballots, voters)
  }

  round = @past_rounds.last() else return false
  tally = round.tally else return false
  @past_rounds == earlier.past_rounds + [round]
    and round.ended == today
    and @timed_from == (if round.ending is :split { today } else { earlier.timed_from })
    and tally.accepts == votes(:accept, ballots, voters)
    and tally.rejects == votes(:reject, ballots, voters)
    and match voting.verdict(earlier.splits, tally) {
      some(:accepted) =>
        round.ending is :accepted and @status is :accepted and @holds(ballots, voters)
      some(:rejected) =>
        round.ending is :rejected and @status is :rejected and @holds(ballots, voters)
      some(:split) => round.ending is :split
        and @status is :voting
        and @ballots.is_empty()
        and @splits == earlier.splits + 1
      none => false
    }
}

// An open round has ballots only from these voters, and can't be closed yet.
pub spec fn Report.is_settled(self, voters: [Name], voting: Voting) -> Bool {
  if @status is :voting {
    not is_complete(SpecMap.of(@ballots), voters, voting) and every key, _ in @ballots {
      any voter in voters { voter.key == key }
    }
  }
}

pub spec fn Report.is_new(self, id: Name, seen: Date, observers: [Name], today: Date) -> Bool {
  @id == id
    and @seen == seen
    and @observers == observers
    and @status is :voting | :unreviewed
    and @recused.is_empty()
    and @ballots.is_empty()
    and @past_rounds.is_empty()
    and @splits == 0
    and @timed_from == today
}

pub spec fn Report.has_recused(self, earlier: Report, member: Name) -> Bool {
  @observers == earlier.observers
    and @recused
      == if member.is_in(earlier.recused) { earlier.recused } else { earlier.recused + [member] }
}

// Voting has begun afresh, unless it needs no review. A round with ballots in it was set aside.
pub spec fn Report.has_restarted(
  self,
  earlier: Report,
  more_observers: [Name],
  today: Date,
) -> Bool {
  @status == (if earlier.status is :unreviewed { Status.unreviewed } else { Status.voting })
    and @ballots.is_empty()
    and @splits == 0
    and @timed_from == today
    and @observers == earlier.observers + more_observers
    and @recused == earlier.recused
    and if earlier.status is :voting and not earlier.ballots.is_empty() {
      @past_rounds.last() is some(round)
        and @past_rounds == earlier.past_rounds + [round]
        and round.ending is :set_aside
        and round.tally is none
        and round.ended == today
    } else {
      @past_rounds == earlier.past_rounds
    }
}
