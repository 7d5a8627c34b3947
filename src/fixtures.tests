// Short ways to write the values that tests need.
import json
import time { Date }
import ./committee { Committee }
import ./events { Ballot, Event, Sighting }
import ./names { Name }
import ./reports { Vote }
import ./rules { Rules }

pub const rules_json = `
  {
    "members": ["Ann", "Bo", "Cy"],
    "voting": {
      "quorum": 2,
      "rounds": [
        {"accept_percent": 100, "reject_percent": 100},
        {"accept_percent": 60, "reject_percent": 60}
      ]
    },
    "review_list": ["Smew", "Hoopoe"],
    "common_species": ["Robin"],
    "counting": {"years": 3, "remove_at": 2, "restore_below": 1}
  }
  `

// Ann tries to vote on her own sighting, which the others then accept. R2 is left waiting for Cy.
pub const history_json = `
  {"date":"2020-05-02","type":"sighting","report":"R1","species":"Smew","seen":"2020-05-01","observers":["Ann"]}
  {"date":"2020-05-03","type":"ballot","report":"R1","member":"Ann","vote":"accept"}
  {"date":"2020-05-03","type":"ballot","report":"R1","member":"Bo","vote":"accept","round":1}
  {"date":"2020-05-04","type":"ballot","report":"R1","member":"Cy","vote":"accept"}
  {"date":"2020-05-05","type":"sighting","report":"R2","species":"Smew","seen":"2020-05-05","observers":["Di"]}
  {"date":"2020-05-06","type":"recusal","report":"R2","member":"Bo"}
  {"date":"2020-05-07","type":"ballot","report":"R2","member":"Ann","vote":"accept"}
  `

pub fn sample_rules() -> Rules { json.decode_strict<Rules>(rules_json) }

pub fn name(text: Str) -> Name { Name.of(text) else panic("a test's name is valid") }

// Makes a name of each word.
pub fn name_list(words: Str) -> List<Name> { words.words().map(word => name(word)) }

pub fn date(text: Str) -> Date { Date.parse(text) else panic("a test's date is valid") }

pub fn sighting(id: Str, observers: Str, species: Str = "Smew", seen: Str = "2020-05-01") -> Event {
  :sighting(Sighting {
    report: name(id),
    species: name(species),
    seen: date(seen),
    observers: name_list(observers),
  })
}

pub fn ballot(id: Str, member: Str, vote: Vote = :accept) -> Event {
  :ballot(Ballot { report: name(id), member: name(member), vote })
}

// A committee with the sample rules, which has taken these events on 1 May 2020.
pub fn committee_with(events: [Event]) -> Committee {
  var committee = Committee.new(sample_rules(), date("2020-05-01"))
  for event in events { committee.apply(event) }
  committee
}
