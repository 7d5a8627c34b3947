// When one species has been on the review list.
import time { Date }

pub data Change { from: Date, is_listed: Bool, birds: Size }

pub type Listing { began_listed: Bool, pub readonly changes: List<Change> = [] }

pub fn Listing.new(is_listed: Bool) -> Listing { Listing { began_listed: is_listed } }

pub fn Listing.is_listed_on(self, day: Date) -> Bool {
  // It goes by the latest change that's in force, if there is one.
  claim if every change in @changes { change.from > day } { result == @began_listed }
  claim every at, change in @changes {
    if change.from <= day and every later in @changes[at + 1..] { later.from > day } {
      result == change.is_listed
    }
  }

  @changes.last_where(change => change.from <= day)?.is_listed else @began_listed
}

// The day that it last left the list, if it's still off on this one.
pub fn Listing.off_since(self, day: Date) -> Date? {
  claim if result is some(left) { left <= day and not @is_listed_on(day) }

  latest = try @changes.last_where(change => change.from <= day)
  if latest.is_listed { none } else { latest.from }
}

// Puts a decision in force. One that changes nothing isn't kept.
pub fn Listing.decide(edit self, change: Change) {
  claim @is_listed_on(change.from) == change.is_listed
  claim @changes
    == if (old self).is_listed_on(change.from) == change.is_listed {
      old @changes
    } else {
      old @changes + [change]
    }

  claim every day: Date {
    if day < change.from {
      @is_listed_on(day) == (old self).is_listed_on(day)
        and @off_since(day) == (old self).off_since(day)
    }
  }

  if @is_listed_on(change.from) != change.is_listed { @changes.push(change) }
}
