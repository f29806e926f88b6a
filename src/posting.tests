import ./helpers { at, usual_posting }

fn day(text: Str) -> time.Date { time.Date.parse(text) else panic("not a date") }

fn refusal(posting: Posting, zone_name: Str = "Europe/Oslo") -> Text {
  _ = posting.to_trip(zone_name, time.parse("2027-03-01T09:00:00Z") else never) catch error {
    return error.message
  }

  ""
}

test "a posting that can't be meant is refused" {
  usual = usual_posting(30)
  expect refusal(usual) == ""
  expect refusal(usual, "Atlantis/Harbor") == "Your time zone isn't known here."
  expect refusal(Posting { ..usual, destination: "HIRTSHALS " })
    == "That's the port that it leaves from."
  expect refusal(Posting { ..usual, time: at("10:00") }) == "That time has already passed."
  expect refusal(Posting { ..usual, date: day("9999-12-31") }) == "That's over a year away."
  expect refusal(Posting { ..usual, next_date: day("2072-03-01") }) == "That's over a year away."
  expect refusal(Posting { ..usual, next_date: day("2027-03-28"), next_time: at("02:30") })
    == "The clocks skip that time."
}
