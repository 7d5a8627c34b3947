// The reasons why something in a history doesn't count.

pub table Refusal   | message: Str {
  own_sighting      | "nobody votes on their own sighting"
  recused           | "that member has stood aside from that report"
  not_a_member      | "that person isn't on the committee"
  already_a_member  | "that person is already on the committee"
  already_a_reserve | "that person is already a reserve"
  not_under_review  | "that report needs no review"
  already_decided   | "that report has been decided"
  not_called        | "that reserve isn't called to this round"
  wrong_round       | "that round isn't the open one"
  round_not_named   | "a round was split that day, so the ballot must name its round"
  unknown_report    | "no such report has been received"
  id_taken          | "another report has that id"
  seen_in_future    | "the sighting is later than its report"
  repeated_evidence | "that report has already had evidence that day"
  changes_review    | "that day would change whether the report needs review"
  different_species | "those reports are of different species"
  named_twice       | "that ruling names a report twice"
  day_has_passed    | "that day has already passed"
}
