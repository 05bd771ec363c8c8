// What People says of an invitation, compared with whether its link really works.
import test_tabs { BrowserTab, css }
import server/scenarios { TestClient, anonymous, checkpoint, kill, set_peer, start, wait }
import ./account { mailed_code, signed_in }
import ./main { play }
import ./people { id_of, invited }
import ./reset
import ./roles { Role }

with scenarios, test_tabs

// Returns the code in their link.
fn invite(staff: TestClient, name: Str, role: Role = :member) -> Text {
  since = checkpoint()
  staff.send(Server.people.invite(name, "{name.lower_ascii()}@example.com", role))
  mailed_code(name, since)
}

fn accepts(code: Str) -> Bool {
  anonymous().send(Server.reset.set_password(code, "a-password")) catch e {
    expect e.message == "This link has been used or has expired."
    return false
  }

  true
}

// People lists the newest account last.
fn newest_status(tab: BrowserTab) -> Text {
  tab.texts(css("li small")).last() else panic("there's an admin")
}

test "People says when an invitation's week has run out" {
  play(() => {
    admin = signed_in("admin")
    code = invite(admin, "Ed", :clerk)
    wait(167h)
    expect newest_status(admin.open_tab("/people")) == "clerk, invited"
    wait(2h)
    expect newest_status(admin.open_tab("/people")) == "clerk, invitation expired"
    kill()
    start([])
    expect newest_status(admin.open_tab("/people")) == "clerk, invitation expired"
    expect not accepts(code)
  })
}

test "People says that disabling someone has ended their invitation" {
  play(() => {
    (clerk, _) = invited("cy", :clerk)
    code = invite(clerk, "Flo")
    wait(1h)
    tab = clerk.open_tab("/people")
    for verb in ["Disable", "Enable"] {
      tab.click("{verb} flo@example.com")
      expect newest_status(tab) == "member, invitation expired"
    }

    expect not accepts(code)
  })
}

// An outage of the mail relay lasts until time next passes.
type Step =
  | invite_again
  | delete_and_invite
  | disable
  | enable
  | promote
  | ask_for_link
  | outage
  | restart
  | pass_50_hours
  | pass_80_hours

type Steps = List<Step> where it.size <= 8

test "whatever has happened, People says invited just when a mailed link works" (steps: Steps) {
  set_time_limit(5m)
  play(() => {
    (admin, since) = (signed_in("admin"), checkpoint())
    inviting = Server.people.invite("Ed", "ed@example.com", :member)
    admin.send(inviting)
    for step in steps {
      id = id_of(admin, "ed")
      match step {
        :invite_again => _ = admin.post_call(inviting)  // It's refused while he's disabled.
        :delete_and_invite => {
          admin.send(Server.people.withdraw(id))
          admin.send(inviting)
        }
        :disable | :enable => admin.send(Server.people.set_disabled(id, step == :disable))
        :promote => admin.send(Server.people.set_role(id, :admin))
        :ask_for_link => anonymous().send(Server.reset.send_link("ed@example.com"))
        :outage => set_peer("smtp", :down)
        :restart => {
          kill()
          start([])
        }
        :pass_50_hours => let_pass(50h)
        :pass_80_hours => let_pass(80h)
      }
    }

    let_pass(2h)
    status = newest_status(admin.open_tab("/people"))
    codes = since.outgoing_calls("MAIL").map(mail => Text(mail.body.lines()[0].cut('#').1 else ""))
    expect status.ends_with(
      if codes.any(code => accepts(code)) { ", invited" } else { ", invitation expired" }
    )
  })
}

fn let_pass(time: Duration) {
  set_peer("smtp", :ok)
  wait(time, jumps: 20)
}

test "a list that's left open notices that an invitation has expired" {
  play(() => {
    admin = signed_in("admin")
    _ = invite(admin, "Ed")
    wait(168h - 1m)
    tab = admin.open_tab("/people")
    expect newest_status(tab) == "member, invited"
    wait(2m)
    expect newest_status(tab) == "member, invitation expired"
  })
}

test "disabling someone ends an invitation whose mail is still waiting" {
  play(() => {
    (admin, since) = (signed_in("admin"), checkpoint())
    set_peer("smtp", :down)
    admin.send(Server.people.invite("Ed", "ed@example.com", :member))
    for is_disabled in [true, false] {
      admin.send(Server.people.set_disabled(id_of(admin, "ed"), is_disabled))
    }

    let_pass(2h)
    expect since.outgoing_calls("MAIL").is_empty()
  })
}
