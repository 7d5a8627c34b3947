// What a committee's history is made of.
import json { Json }
import time { Date }
import ./names { Name }
import ./reports { Vote }
import ./rules { Positive }

pub type Event =
  | sighting(Sighting)
  | ballot(Ballot)
  | recusal(Recusal)
  | evidence(Evidence)
  | correction(Correction)
  | same_bird(SameBird)
  | different_bird(DifferentBird)
  | join(Membership)
  | leave(Membership)
  | reserve(Membership)

pub Event is Json { tag = :member("type") }

pub data Sighting { report: Name, species: Name, seen: Date, observers: List<Name> }
  where observers.size > 0, "a sighting needs an observer"

// A ballot that names its round can't be counted in a later one by mistake.
pub data Ballot { report: Name, member: Name, vote: Vote, round: Positive? = none }

pub data Recusal { report: Name, member: Name }

// `observers` are any more people who turn out to have shared the sighting.
pub data Evidence { report: Name, observers: List<Name> = [] }

// Mends a mistyped day of sighting.
pub data Correction { report: Name, seen: Date }

// The committee's ruling that these reports are all of one bird.
pub data SameBird { reports: List<Name> } where reports.size >= 2, "it takes at least two reports"

// Its ruling that a report doesn't belong with the others after all.
pub data DifferentBird { report: Name }

pub data Membership { member: Name }
