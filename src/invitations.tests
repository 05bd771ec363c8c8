// What People says of an invitation, compared with whether its link really works.
import test_tabs { BrowserTab, css }
import server/scenarios { TestClient, anonymous, checkpoint, kill, start, wait }
import ./account { mailed_code, signed_in }
import ./main { play }
import ./people { invited }
import ./reset
import ./roles { Role }

with scenarios, test_tabs

// Returns the code in their link.
fn invite(staff: TestClient, name: Str, role: Role = :member) -> Text {
  since = checkpoint()
  staff.send(Server.people.invite(name, "{name.lower_ascii()}@example.com", role))
  mailed_code(name, since)
}

fn accepts(code: Str) -> Bool {
  anonymous().send(Server.reset.set_password(code, "a-password")) catch e {
    expect e.message == "This link has been used or has expired."
    return false
  }

  true
}

// People lists the newest account last.
fn newest_status(tab: BrowserTab) -> Text {
  tab.texts(css("li small")).last() else panic("there's an admin")
}

test "People says when an invitation's week has run out" {
  play(() => {
    admin = signed_in("admin")
    code = invite(admin, "Ed", :clerk)
    wait(167h)
    expect newest_status(admin.open_tab("/people")) == "clerk, invited"
    wait(2h)
    expect newest_status(admin.open_tab("/people")) == "clerk, invitation expired"
    kill()
    start([])
    expect newest_status(admin.open_tab("/people")) == "clerk, invitation expired"
    expect not accepts(code)
  })
}

test "People says that disabling someone has ended their invitation" {
  play(() => {
    (clerk, _) = invited("cy", :clerk)
    code = invite(clerk, "Flo")
    wait(1h)
    tab = clerk.open_tab("/people")
    for verb in ["Disable", "Enable"] {
      tab.click("{verb} flo@example.com")
      expect newest_status(tab) == "member, invitation expired"
    }

    expect not accepts(code)
  })
}
