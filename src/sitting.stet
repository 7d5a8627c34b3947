// Who sits on the committee.
import ./names { Name, are_apart }
import ./rules { Voting }

// The committee as it sits today.
pub data Sitting { members: List<Name>, reserves: List<Name> = [], voting: Voting }

pub fn Sitting.has(self, person: Name) -> Bool {
  person.is_among(@members) or person.is_among(@reserves)
}

pub spec fn Sitting.people(self) -> [Name] { @members + @reserves }

// Nobody is named twice.
pub spec fn Sitting.is_valid(self) -> Bool { are_apart(@members, @reserves) }
