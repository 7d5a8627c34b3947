// One report, and its rounds of voting.
part proofs/reports

import time { Date }
import ./names { Name, are_apart }
import ./refusals { Refusal }
import ./rules { Tally, Voting }

pub type Vote = accept | reject
pub type Status = unreviewed | voting | accepted | rejected
pub type Ending = accepted | rejected | split | set_aside

// The ballots in a round that was set aside stay secret, since everyone is about to vote again.
pub data Round {
  ended: Date,
  tally: Tally?,
  ending: Ending,
  // The members who owed a ballot as it closed. If nobody did, it's none and not an empty list,
  // since the standing's JSON has to leave the field out.
  missed_by: List<Name>? = none,
} where (tally is none) == (ending is :set_aside)

// The members and reserves who have no conflict through another report. A report knows its own
// observers, and keeps them out itself.
pub data Panel { members: List<Name>, reserves: List<Name> = [] }

pub type Report {
  pub readonly id: Name,
  pub readonly seen: Date,
  pub readonly received: Date,
  pub readonly observers: List<Name>,
  pub readonly recused: List<Name> = [],
  pub readonly status: Status,
  // By the member's key. These are the open round's, or else those that decided the report.
  pub readonly ballots: Map<Text, Vote> = Map(),
  pub readonly past_rounds: List<Round> = [],
  pub readonly splits: Size = 0,  // since the latest evidence
  // A round's time runs from the day that the report came in, or of its latest split or evidence.
  pub readonly timed_from: Date,
  pub readonly last_evidence: Date? = none,  // the day of the latest that counted
}
  // Nobody's vote counts on their own sighting.
  claim every observer in @observers { not @ballots.has(observer.key) }
  claim every member in @recused { not @ballots.has(member.key) }
  // A report isn't accepted by a vote unless somebody else voted for it.
  claim if @status is :accepted { @ballots.values().count(vote => vote is :accept) > 0 }
  claim every method { @keeps_past_of(old self) }
  claim every method except [correct] { @seen == old @seen }
  claim every method except [add_evidence] { @last_evidence == old @last_evidence }

pub fn Report.new(
  id: Name,
  seen: Date,
  observers: [Name],
  needs_review: Bool,
  today: Date,
) -> Report {
  status: Status = if needs_review { :voting } else { :unreviewed }
  Report { id, seen, received: today, observers, status, timed_from: today }
}

pub fn Report.open_round(self) -> Int? {
  if @status is :voting { @past_rounds.size + 1 } else { none }
}

pub fn Report.is_overdue(self, voting: Voting, today: Date) -> Bool {
  voting.is_overdue(@timed_from, today)
}

// The day on which the open round closes if nothing more happens. That's its first overdue day, if
// its ballots make a quorum.
pub fn Report.closing_day(self, voting: Voting) -> Date? {
  claim every day: Date {
    (result is some(first) and first <= day) == @closes_by(day, voting)
  }

  if @status is not :voting or @ballots.size < voting.quorum { return none }
  (try voting.due(@timed_from)).plus_days(1)
}

pub fn Report.tally(self) -> Tally {
  claim result.accepts == @ballots.values().count(vote => vote is :accept)
  claim result.accepts + result.rejects == @ballots.size

  accepts = @ballots.values().count(vote => vote is :accept)
  Tally { accepts, rejects: @ballots.size - accepts }
}

pub fn Report.may_vote(self, member: Name) -> Bool {
  not member.is_among(@observers) and not member.is_among(@recused)
}

pub fn Report.is_owed_by(self, member: Name) -> Bool {
  @status is :voting and @may_vote(member) and not @ballots.has(member.key)
}

// The first free reserves, just enough for a quorum, or all of them once the round is overdue.
pub fn Report.called(self, panel: Panel, voting: Voting, today: Date) -> List<Name> {
  claim result
    == @eligible(panel.members, panel.reserves).called(voting, @is_overdue(voting, today))

  var free = panel.reserves.filter(reserve => @may_vote(reserve))
  if free.is_empty() or @is_overdue(voting, today) { return free }
  short_by = voting.quorum - panel.members.count(member => @may_vote(member))
  free.truncate(max(short_by, 0))
  free
}

// Whether this reserve on the panel is free, but the open round hasn't called them.
pub fn Report.is_uncalled(self, reserve: Name, panel: Panel, voting: Voting, today: Date) -> Bool {
  @status is :voting and @may_vote(reserve) and not reserve.is_among(@called(panel, voting, today))
}

fn Report.check_open(self) {
  match @status {
    :voting => {}
    :unreviewed => fail Refusal.not_under_review
    :accepted | :rejected => fail Refusal.already_decided
  }
}

fn Report.was_split_on(self, day: Date) -> Bool {
  @past_rounds.any(round => round.ending is :split and round.ended == day)
}

// Records a ballot, in place of any that the member has cast in this round. If it names a round, it
// counts only in that one. After a split it has to for the rest of the day, since it could be a
// copy of one from the round that was split.
pub fn Report.cast(edit self, member: Name, vote: Vote, round: Int?, today: Date) {
  claim succeeds
    == (old @status is :voting
      and (old self).may_vote(member)
      and (old self).is_for_open_round(round, today))
  claim if succeeds { @ballots.get(member.key) == vote }
  claim every other: Text {
    other == member.key or @ballots.get(other) == (old @ballots).get(other)
  }

  claim identical(self, Report { ..old self, ballots: @ballots })
  claim if fails { identical(self, old self) }

  @check_open()
  if member.is_among(@observers) { fail Refusal.own_sighting }
  if member.is_among(@recused) { fail Refusal.recused }
  if round is not none and round != @open_round() { fail Refusal.wrong_round }
  if round is none and @was_split_on(today) { fail Refusal.round_not_named }
  @ballots[member.key] = vote
}

// The member stands aside for good, and withdraws any ballot in the open round.
pub fn Report.recuse(edit self, member: Name) {
  claim succeeds == (old @status is :voting)
  claim if succeeds { member.is_among(@recused) } else { identical(self, old self) }

  @check_open()
  _ = @ballots.swap_remove(member.key)
  if not member.is_among(@recused) { @recused.push(member) }
}

// New evidence starts the voting again, even on a report that was decided. It may show that more
// people shared the sighting, who are observers from then on. More evidence that day has to show
// that, since it could otherwise be a copy, which would undo the votes in between.
pub fn Report.add_evidence(edit self, observers: [Name], today: Date) {
  claim succeeds == (old self).is_new_evidence(observers, today)
  claim if succeeds {
    @has_restarted(old self, observers, today)
  } else {
    identical(self, old self)
  }

  if @last_evidence == today and observers.all(person => person.is_among(@observers)) {
    fail Refusal.repeated_evidence
  }

  if @status is :voting and not @ballots.is_empty() { @record_round(today, :set_aside) }
  if @status is not :unreviewed { @status = :voting }
  @ballots.clear()
  @splits = 0
  @timed_from = today
  @last_evidence = today
  @observers.extend(observers)
}

pub fn Report.correct(edit self, seen: Date) {
  claim @is_corrected(old self, seen)

  @seen = seen
}

fn Report.record_round(edit self, ended: Date, ending: Ending, missed_by: [Name] = []) {
  tally = if ending is :set_aside { none } else { @tally() }
  missed = if missed_by.is_empty() { none } else { copy missed_by }
  @past_rounds.push(Round { ended, tally, ending, missed_by: missed })
}

// Withdraws the open round's ballots from everyone but these members and reserves.
fn Report.keep_ballots_of(edit self, members: [Name], called: [Name]) {
  require @status is :voting

  claim @holds(SpecMap.of(old @ballots), members + called)
  claim identical(self, Report { ..old self, ballots: @ballots })

  @ballots.retain((key, _) => {
    members.any(member => member.key == key) or called.any(reserve => reserve.key == key)
  })
}

fn Report.close_if_complete(
  edit self,
  members: [Name],
  called: [Name],
  voting: Voting,
  today: Date,
) {
  require @status is :voting

  spec can_close = (old self).can_close(members + called, voting, today)
  claim if can_close {
    match voting.outcome(old @splits, (old self).tally()) {
      :accepted => @status is :accepted
      :rejected => @status is :rejected
      :split => @status is :voting and @ballots.is_empty() and @splits == old @splits + 1
    }
  } else {
    identical(self, old self)
  }

  claim if can_close { @has_closed(old self, members, voting, today) }

  if @ballots.size < voting.quorum { return }
  is_waiting = members.any(member => @is_owed_by(member)) or called.any(each => @is_owed_by(each))
  if is_waiting and not @is_overdue(voting, today) { return }
  missed_by = members.filter(member => @is_owed_by(member))
  match voting.outcome(@splits, @tally()) {
    :accepted => {
      @record_round(today, :accepted, missed_by)
      @status = :accepted
    }
    :rejected => {
      @record_round(today, :rejected, missed_by)
      @status = :rejected
    }
    :split => {
      @record_round(today, :split, missed_by)
      @splits += 1
      @timed_from = today
      @ballots.clear()
    }
  }
}

// Closes the open round if there's a quorum, and it's overdue or nobody owes a vote. Call it
// whenever the ballots or the panel may have changed, and on its closing day.
pub fn Report.settle(edit self, panel: Panel, voting: Voting, today: Date) {
  claim (@status is :unreviewed) == (old @status is :unreviewed)
  claim @observers == old @observers and @recused == old @recused
  claim if are_apart(panel.members, panel.reserves) {
    @follows(
      old self,
      SpecMap.of(old @ballots),
      @eligible(panel.members, panel.reserves),
      voting,
      today,
    )
  }

  if @status is not :voting { return }
  called = @called(panel, voting, today)
  @keep_ballots_of(panel.members, called)
  spec kept = self
  @close_if_complete(panel.members, called, voting, today)
  proof if are_apart(panel.members, panel.reserves) {
    settling_follows(self, kept, old self, panel, called, voting, today)
  }
}

// It's the same report, its closed rounds stand, and no observer or recusal is forgotten.
pub spec fn Report.keeps_past_of(self, earlier: Report) -> Bool {
  @id == earlier.id
    and @received == earlier.received
    and earlier.past_rounds.is_prefix_of(@past_rounds)
    and earlier.observers.is_prefix_of(@observers)
    and earlier.recused.is_prefix_of(@recused)
}

// The members who may vote on a report, and the reserves who are free for it.
pub spec data Eligible { members: List<Name>, reserves: List<Name> }

pub spec fn Eligible.is_valid(self) -> Bool { are_apart(@members, @reserves) }

// The reserves whom a round calls.
pub spec fn Eligible.called(self, voting: Voting, is_overdue: Bool) -> [Name] {
  claim every reserve in result { @reserves.has(reserve) }

  needed = if is_overdue { @reserves.size } else { max(voting.quorum - @members.size, 0) }
  @reserves[..min(needed, @reserves.size)]
}

// Those of these people who aren't this report's observers, and haven't stood aside from it.
pub spec fn Report.allowed(self, people: [Name]) -> [Name] {
  people.filter(person => not person.is_in(@observers) and not person.is_in(@recused))
}

pub spec fn Report.eligible(self, members: [Name], reserves: [Name]) -> Eligible {
  claim if are_apart(members, reserves) { result.is_valid() }

  Eligible { members: @allowed(members), reserves: @allowed(reserves) }
}

// Those whose ballots count in the open round on this day.
pub spec fn Report.voters(self, eligible: Eligible, voting: Voting, today: Date) -> [Name] {
  claim if eligible.is_valid() { result.all_distinct(voter => voter.key) }

  eligible.members + eligible.called(voting, @is_overdue(voting, today))
}

// Whether a ballot that's cast today, and names this round or none, is taken to be for the open
// one.
pub spec fn Report.is_for_open_round(self, round: Int?, today: Date) -> Bool {
  match round {
    some(number) => number == @past_rounds.size + 1
    none => every past in @past_rounds { past.ended != today or past.ending is not :split }
  }
}

// Whether evidence that comes today is the day's first, or names a new observer.
pub spec fn Report.is_new_evidence(self, observers: [Name], today: Date) -> Bool {
  @last_evidence != today or any person in observers { not person.is_in(@observers) }
}

pub type Ballots = SpecMap<Text, Vote>

// Whether those who have voted make a quorum, and that's everyone unless the round is overdue.
pub spec fn is_complete(
  ballots: Ballots,
  voters: [Name],
  voting: Voting,
  is_overdue: Bool,
) -> Bool {
  if is_overdue {
    return voters.count(voter => ballots.has(voter.key)) >= voting.quorum
  }

  voters.size >= voting.quorum and every voter in voters { ballots.has(voter.key) }
}

pub spec fn owing(ballots: Ballots, voters: [Name]) -> [Name] {
  voters.filter(voter => not ballots.has(voter.key))
}

// Whether it names just these members, and has no list if there are none.
spec fn Round.was_missed_by(self, members: [Name]) -> Bool {
  match @missed_by {
    some(named) => named == members and members.size > 0
    none => members.size == 0
  }
}

// Each voter counts once, and nobody else counts at all.
spec fn votes(vote: Vote, ballots: Ballots, voters: [Name]) -> Int {
  voters.count(voter => ballots.get(voter.key) == vote)
}

// Whether it holds these voters' ballots, and no others.
spec fn Report.holds(self, ballots: Ballots, voters: [Name]) -> Bool {
  every key: Text {
    @ballots.get(key)
      == if any voter in voters { voter.key == key } { ballots.get(key) } else { none }
  }
}

// The rules of a round. This is what `earlier` has to become, once it has these ballots and these
// are the people who are eligible.
pub spec fn Report.follows(
  self,
  earlier: Report,
  ballots: Ballots,
  eligible: Eligible,
  voting: Voting,
  today: Date,
) -> Bool {
  opaque

  if earlier.status is not :voting { return identical(self, earlier) }
  voters = earlier.voters(eligible, voting, today)
  if not is_complete(ballots, voters, voting, earlier.is_overdue(voting, today)) {
    return @status is :voting
      and @past_rounds == earlier.past_rounds
      and @splits == earlier.splits
      and @timed_from == earlier.timed_from
      and @holds(ballots, voters)
  }

  round = @past_rounds.last() else return false
  tally = round.tally else return false
  @past_rounds == earlier.past_rounds + [round]
    and round.ended == today
    and @timed_from == (if round.ending is :split { today } else { earlier.timed_from })
    and round.was_missed_by(owing(ballots, eligible.members))
    and tally.accepts == votes(:accept, ballots, voters)
    and tally.rejects == votes(:reject, ballots, voters)
    and match voting.verdict(earlier.splits, tally) {
      some(:accepted) =>
        round.ending is :accepted and @status is :accepted and @holds(ballots, voters)
      some(:rejected) =>
        round.ending is :rejected and @status is :rejected and @holds(ballots, voters)
      some(:split) => round.ending is :split
        and @status is :voting
        and @ballots.is_empty()
        and @splits == earlier.splits + 1
      none => false
    }
}

// Whether the ballots that it has are enough for a deadline to close its round by this day.
pub spec fn Report.closes_by(self, day: Date, voting: Voting) -> Bool {
  @status is :voting and @ballots.size >= voting.quorum and @is_overdue(voting, day)
}

// This is what time alone makes of `earlier`. Its round closes on its closing day, however long ago
// that was, and nothing else changes.
pub spec fn Report.has_waited(
  self,
  earlier: Report,
  eligible: Eligible,
  voting: Voting,
  today: Date,
) -> Bool {
  if earlier.closing_day(voting) is some(day) and day <= today {
    @follows(earlier, SpecMap.of(earlier.ballots), eligible, voting, day)
  } else {
    identical(self, earlier)
  }
}

// An open round has ballots only from its voters, and can't be closed yet.
pub spec fn Report.is_settled(self, eligible: Eligible, voting: Voting, today: Date) -> Bool {
  voters = @voters(eligible, voting, today)
  if @status is :voting {
    not is_complete(SpecMap.of(@ballots), voters, voting, @is_overdue(voting, today))
      and every key, _ in @ballots {
        any voter in voters { voter.key == key }
      }
  }
}

pub spec fn Report.is_new(self, id: Name, seen: Date, observers: [Name], today: Date) -> Bool {
  @id == id
    and @seen == seen
    and @received == today
    and @observers == observers
    and @status is :voting | :unreviewed
    and @recused.is_empty()
    and @ballots.is_empty()
    and @past_rounds.is_empty()
    and @splits == 0
    and @timed_from == today
    and @last_evidence is none
}

// It has this day of sighting, and is otherwise just as it was.
pub spec fn Report.is_corrected(self, earlier: Report, seen: Date) -> Bool {
  identical(self, Report { ..earlier, seen })
}

pub spec fn Report.has_recused(self, earlier: Report, member: Name) -> Bool {
  @observers == earlier.observers
    and @last_evidence == earlier.last_evidence
    and @recused
      == if member.is_in(earlier.recused) { earlier.recused } else { earlier.recused + [member] }
}

// Voting has begun afresh, unless it needs no review. A round with ballots in it was set aside.
pub spec fn Report.has_restarted(
  self,
  earlier: Report,
  more_observers: [Name],
  today: Date,
) -> Bool {
  @status == (if earlier.status is :unreviewed { Status.unreviewed } else { Status.voting })
    and @ballots.is_empty()
    and @splits == 0
    and @timed_from == today
    and @last_evidence == today
    and @observers == earlier.observers + more_observers
    and @recused == earlier.recused
    and if earlier.status is :voting and not earlier.ballots.is_empty() {
      @past_rounds.last() is some(round)
        and @past_rounds == earlier.past_rounds + [round]
        and round.ending is :set_aside
        and round.tally is none
        and round.missed_by is none
        and round.ended == today
    } else {
      @past_rounds == earlier.past_rounds
    }
}
