// Who sits on the committee.
import ./names { Name, are_apart }
import ./rules { Voting }

// The committee as it sits today.
pub data Sitting { members: List<Name>, reserves: List<Name> = [], voting: Voting }

pub fn Sitting.has(self, person: Name) -> Bool {
  person.is_among(@members) or person.is_among(@reserves)
}

// Whether open rounds need settling when somebody becomes free to vote on them. One more vote
// that's owed closes no round, so that's only if they could take the place of a called reserve.
// Settling anyway would give the same answer, but take longer.
pub fn Sitting.must_settle_for_new_voter(self) -> Bool { not @reserves.is_empty() }

pub spec fn Sitting.people(self) -> [Name] { @members + @reserves }

// Nobody is named twice.
pub spec fn Sitting.is_valid(self) -> Bool { are_apart(@members, @reserves) }
