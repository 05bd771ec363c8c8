test "an award of any name has a mail that can be sent" (name: Text) {
  sender = smtp.Address.parse("app@example.com") else panic("that's an address")
  letter = Letter { address: "bo@example.com", award_id: "best", award_name: name, deadline: none }
  compose(letter, sender, "https://app.example").validate()
}

test "a time is given in UTC, however far off it is" {
  expect in_utc(Moment.from_seconds(1_798_851_900)) == "2 January 2027 at 01:05 UTC"
  expect in_utc(Moment.from_seconds(570_000_000_000)) == "+020032-07-31T05:20:00.000Z (UTC)"
}
