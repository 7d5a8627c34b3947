// What a committee's history is made of.
import time { Date }
import ./names { Name }
import ./reports { Vote }
import ./rules { Positive }

pub type Event = sighting(Sighting) | ballot(Ballot) | recusal(Recusal) | evidence(Evidence)

pub data Sighting { report: Name, species: Name, seen: Date, observers: List<Name> }
  where observers.size > 0, "a sighting needs an observer"

// A ballot that names its round can't be counted in a later one by mistake.
pub data Ballot { report: Name, member: Name, vote: Vote, round: Positive? = none }

pub data Recusal { report: Name, member: Name }

// `observers` are any more people who turn out to have shared the sighting.
pub data Evidence { report: Name, observers: List<Name> = [] }
