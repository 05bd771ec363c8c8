import test_tabs { css }
import server/scenarios { TestClient, anonymous }
import ./account { joined, signed_in }
import ./main { play }

with scenarios

pub fn open_award(
  clerk: TestClient,
  ballot_size: Int = 3,
  places: Int = 2,
  deadline: Moment? = none,
) -> Text {
  details = Details { name: "Best Story", deadline }
  clerk.send(Server.awards.open(details, Terms { ballot_size, places }))
}

test "a clerk opens an award, and a member sees it with its terms" with test_tabs {
  play(() => {
    (ann, office) = (joined("ann").open_tab("/"), signed_in("admin").open_tab("/"))
    expect ann.is_visible("No awards yet") and not ann.is_visible("Open an award")
    office.click("Open an award")
    office.type("Name", "Best Ghost Story")
    office.type("Stories on a ballot", "4")
    office.type("Places on the shortlist", "3")
    office.click("Open nominations")

    ann.reload()
    ann.click("Best Ghost Story")
    expect ann.texts(css(".terms li")) == ["4 stories on a ballot", "3 places on the shortlist"]
  })
}

test "a deadline that has passed is refused, and what was typed stays" with test_tabs {
  play(() => {
    office = signed_in("admin").open_tab("/new-award")
    office.type("Name", "Best Story")
    office.type("Deadline (optional)", "2027-02-01T12:00")
    office.click("Open nominations")
    expect office.is_visible("That time has already passed.")
      and office.value("Name") == "Best Story"
  })
}

test "a member can't open an award, and a visitor can't see one" {
  play(() => {
    id = open_award(signed_in("admin"))
    expect open_award(joined("ann")) fails e and e.kind is :forbidden
    expect anonymous().send(Server.awards.one(id)) fails e and e.kind is :signed_out
  })
}
