import server/scenarios { TestClient }
import ../share/story { Story }
import ./account { signed_in }
import ./awards { open_award }
import ./ballots { cast }
import ./desk { close_now, merge_as, works_named }
import ./main { play }

with scenarios

// Returns the clerk, and an award whose nominations have closed with these titles.
fn desk_with(titles: [Str]) -> (TestClient, Text) {
  clerk = signed_in("admin")
  id = open_award(clerk, ballot_size: 10)
  cast(clerk, id, titles)
  close_now(clerk, id)
  (clerk, id)
}

fn suggested(clerk: TestClient, id: Str) -> List<(Text, Text)> {
  pairs = clerk.send(Server.desk.show(id)).suggestions
  pairs.map(pair => (Text(pair.first.name.title), Text(pair.second.name.title)))
}

test "undoing a mistaken merge brings back a pair that the clerk was never asked about" {
  play(() => {
    (clerk, id) = desk_with(["Mohts", "Moths", "Mouths"])
    merge_as(clerk, id, ["Mohts", "Mouths"], "Mouths")
    expect suggested(clerk, id) == [("Moths", "Mouths")]
    clerk.send(Server.desk.keep_apart(id, clerk.send(Server.desk.show(id)).suggestions[0]))

    mistake = works_named(clerk, id, ["Mouths"])[0]
    clerk.send(Server.desk.separate(id, mistake, Story { title: "Mohts" }))
    expect suggested(clerk, id) == [("Mohts", "Moths")]
  })
}
