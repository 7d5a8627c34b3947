import ./fixtures { date, history_json, name, sample_rules }

fn replayed(source: [u8], last_day: Str = "2020-12-31") -> Replay {
  replay(sample_rules(), parse(source), date(last_day))
}

test "a refused entry is listed by its line, and the rest go ahead" {
  replay = replayed("\r\n" + history_json.replace("\n", "\r\n"))
  expect replay.refused == [Refused { line: 3, date: date("2020-05-03"), reason: :own_sighting }]
  expect replay.committee.report(name("R1"))?.status == :accepted
}

test "the replay stops at the end of the last day" {
  expect replayed(history_json, "2020-05-01").committee.report(name("R1")) is none
  expect replayed(history_json, "2020-05-03").committee.report(name("R1"))?.status == :voting
  expect replayed(history_json, "2020-05-04").committee.report(name("R1"))?.status == :accepted
}

test "entries needn't be in order of date" {
  backward = history_json.lines().reversed().join("\n")
  expect replayed(backward).committee == replayed(history_json).committee
}

test "an empty history leaves the committee as it began" {
  expect replayed("").committee == Committee.new(sample_rules(), date("2020-12-31"))
}

test "a line that can't be read is a failure" {
  line = each(
    `{"date":"2020-02-30","type":"join","member":"Di"}`,
    `{"type":"join","member":"Di"}`,
    `{"date":"2020-02-01","type":"joins","member":"Di"}`,
    `{"date":"2020-02-01","type":"join","member":" "}`,
    `{"date":"2020-02-01","type":"evidence","report":"R1","observer":["Bo"]}`,
    `{"date":"2020-02-01","type":"same_bird","reports":["R1"]}`,
    `{"date":"2020-02-01","type":"join"`,
  )
  expect parse("{history_json.trim()}\n{line}") fails InvalidLine { line: 8, .. }
}

test "a damaged history is replayed or fails, and never panics" (position: u16, new_byte: u8?) {
  var source = copy history_json.bytes
  at = Int(position) % source.size
  if new_byte is some(byte) { source[at] = byte } else { source.truncate(at) }
  _ = replayed(source, "9999-12-31") catch InvalidLine(_) {}
}
