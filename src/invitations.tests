// What People says of an invitation, compared with whether its link really works.
import sim
import tasks
import test_tabs { BrowserTab, css }
import server/scenarios { anonymous, checkpoint, kill, set_peer, start, wait }
import ./account
import ./helpers { id_of, invite, joined, mailed_code, signed_in }
import ./main { play }
import ./people
import ./reset

with scenarios, test_tabs

fn accepts(code: Str) -> Bool {
  anonymous().send(Server.reset.set_password(code, "a-password")) catch e {
    expect e.message == "This link has been used or has expired."
    return false
  }

  true
}

// People lists the newest account last.
fn newest_status(tab: BrowserTab) -> Text {
  tab.texts(css("li small")).last() else panic("there's an admin")
}

test "People says when an invitation's week has run out" {
  play(() => {
    admin = signed_in("admin")
    code = invite(admin, "Ed", :clerk)
    wait(167h)
    expect newest_status(admin.open_tab("/people")) == "clerk, invited"
    wait(2h)
    expect newest_status(admin.open_tab("/people")) == "clerk, invitation expired"
    kill()
    start([])
    expect newest_status(admin.open_tab("/people")) == "clerk, invitation expired"
    expect not accepts(code)
  })
}

test "People says that disabling someone has ended their invitation" {
  play(() => {
    clerk = joined("cy", :clerk)
    code = invite(clerk, "Flo")
    wait(1h)
    tab = clerk.open_tab("/people")
    for verb in ["Disable", "Enable"] {
      tab.click("{verb} flo@example.com")
      expect newest_status(tab) == "member, invitation expired"
    }

    expect not accepts(code)
  })
}

test "someone who is invited again or deleted loses their link, until they've accepted one" {
  play(() => {
    admin = signed_in("admin")
    tab = admin.open_tab("/people")
    first = invite_bo_by_form(tab, "Bo", :admin)
    second = invite_bo_by_form(tab, "Bob", :member)
    expect tab.count(css("li")) == 2 and tab.has_text(css("ul"), "Bob (bo@example.com)")
    expect newest_status(tab) == "member, invited" and not accepts(first)
    tab.click("Delete bo@example.com")
    expect not tab.has_text(css("ul"), "bo@example.com") and not accepts(second)

    third = invite_bo_by_form(tab, "Bob", :member)
    tab.set_network(:offline)  // so that it doesn't hear of him accepting
    expect accepts(third)
    tab.click("Delete bo@example.com")
    tab.set_network(:ok)
    wait(30s)
    expect tab.has_text(css("body"), "That account may be in use, so it can't be withdrawn.")
    tab.reload()
    expect newest_status(tab) == "member"
    expect signed_in("bo").send(Server.account.my_name()) == "Bob"
  })
}

// Returns the code in his link.
fn invite_bo_by_form(tab: BrowserTab, name: Str, role: Role) -> Text {
  since = checkpoint()
  tab.type("Their name", name)
  tab.type("Their email", "bo@example.com")
  tab.type("Their role", role.name)
  tab.click("Invite")
  mailed_code("bo", since)
}

// Presses the button, and returns the code in the new link.
fn send_new_link(tab: BrowserTab, name: Str) -> Text {
  since = checkpoint()
  tab.click("Send a new link to {name}@example.com")
  mailed_code(name, since)
}

test "a new link ends the old one, lasts a fresh week, and keeps the name and the role" {
  play(() => {
    (admin, clerk) = (signed_in("admin"), joined("cy", :clerk))
    old_code = invite(admin, "Ed", :clerk)
    wait(169h)
    asking = Server.people.send_new_link(id_of(admin, "ed"))
    lower = clerk.open_tab("/people")
    expect not lower.is_visible("Send a new link to ed@example.com")
    expect clerk.send(asking) fails e and e.kind is :forbidden
    lower.close()

    tab = admin.open_tab("/people")
    expect newest_status(tab) == "clerk, invitation expired"
    code = send_new_link(tab, "ed")
    expect newest_status(tab) == "clerk, invited" and not accepts(old_code)
    tab.close()
    wait(144h)
    expect accepts(code)

    ed = signed_in("ed")
    expect ed.send(Server.account.my_name()) == "Ed"
    later = admin.open_tab("/people")
    expect newest_status(later) == "clerk"
    expect not later.is_visible("Send a new link to ed@example.com")

    // This is what a page that's out of date would send.
    since = checkpoint()
    expect admin.send(asking) fails e and e.message == "They've already accepted their invitation."
    wait(1m)
    expect since.outgoing_calls("MAIL").is_empty() and ed.send(Server.account.is_clerk())
  })
}

test "someone who is disabled gets no new link until they're enabled" {
  play(() => {
    clerk = joined("cy", :clerk)
    _ = invite(clerk, "Flo")
    wait(1h)
    tab = clerk.open_tab("/people")
    tab.click("Disable flo@example.com")
    expect not tab.is_visible("Send a new link to flo@example.com")
    expect clerk.send(Server.people.send_new_link(id_of(clerk, "flo"))) fails e
      and e.message == "They're disabled, so enable them first."
    tab.click("Enable flo@example.com")
    expect accepts(send_new_link(tab, "flo"))
  })
}

test "a new link replaces one that still works, even for an admin's equal" {
  (sender, role) = each((Role.clerk, Role.member), (Role.admin, Role.admin))
  play(() => {
    staff = joined("cy", sender)
    old_code = invite(staff, "Gus", role)
    wait(24h)
    tab = staff.open_tab("/people")
    code = send_new_link(tab, "gus")
    expect tab.is_visible("A new link is on its way to gus@example.com.")
    expect not accepts(old_code) and accepts(code)
    tab.reload()
    expect newest_status(tab) == role.name
  })
}

test "a new link is refused where the site can't send mail, and the old one still works" {
  play(() => {
    admin = signed_in("admin")
    code = invite(admin, "Ed")
    start(["MAIL_FROM=nobody"])
    expect admin.send(Server.people.send_new_link(id_of(admin, "ed"))) fails e
      and e.message.contains("can't send email")
    expect accepts(code)
  })
}

test "when a new link is sent as the old one is used, just one of the two takes effect" {
  play(() => {
    admin = signed_in("admin")
    (code, id) = (invite(admin, "Ed", :clerk), id_of(admin, "ed"))
    simulate(only: [], () => {
      since = checkpoint()
      replies = tasks.map_index(2, i => if i == 0 {
        anonymous().post_call(Server.reset.set_password(code, "a-password"))
      } else {
        wait(Duration.from_ms(Sim.below(100)))
        admin.post_call(Server.people.send_new_link(id))
      })

      if replies[0].status() == 200 {
        wait(5s)
        expect replies[1].contains("already accepted") and since.outgoing_calls("MAIL").is_empty()
      } else {
        expect replies[1].status() == 200 and accepts(mailed_code("ed", since))
      }

      expect signed_in("ed").send(Server.account.is_clerk())
    })
  })
}

// An outage of the mail relay lasts until time next passes.
type Step =
  | invite_again
  | new_link
  | delete_and_invite
  | disable
  | enable
  | promote
  | ask_for_link
  | outage
  | restart
  | pass_50_hours
  | pass_80_hours

type Steps = List<Step> where it.size <= 8

test "whatever has happened, People says invited just when a mailed link works" (steps: Steps) {
  set_time_limit(5m)
  play(() => {
    (admin, since) = (signed_in("admin"), checkpoint())
    inviting = Server.people.invite("Ed", "ed@example.com", :member)
    admin.send(inviting)
    for step in steps {
      id = id_of(admin, "ed")
      match step {
        // These two are refused while he's disabled.
        :invite_again => _ = admin.post_call(inviting)
        :new_link => _ = admin.post_call(Server.people.send_new_link(id))
        :delete_and_invite => {
          admin.send(Server.people.withdraw(id))
          admin.send(inviting)
        }
        :disable | :enable => admin.send(Server.people.set_disabled(id, step == :disable))
        :promote => admin.send(Server.people.set_role(id, :admin))
        :ask_for_link => anonymous().send(Server.reset.send_link("ed@example.com"))
        :outage => set_peer("smtp", :down)
        :restart => {
          kill()
          start([])
        }
        :pass_50_hours => let_pass(50h)
        :pass_80_hours => let_pass(80h)
      }
    }

    let_pass(2h)
    status = newest_status(admin.open_tab("/people"))
    codes = since.outgoing_calls("MAIL").map(mail => Text(mail.body.lines()[0].cut('#').1 else ""))
    expect status.ends_with(
      if codes.any(code => accepts(code)) { ", invited" } else { ", invitation expired" }
    )
  })
}

fn let_pass(time: Duration) {
  set_peer("smtp", :ok)
  wait(time, jumps: 20)
}

test "a list that's left open notices that an invitation has expired" {
  play(() => {
    admin = signed_in("admin")
    _ = invite(admin, "Ed")
    wait(168h - 1m)
    tab = admin.open_tab("/people")
    expect newest_status(tab) == "member, invited"
    wait(2m)
    expect newest_status(tab) == "member, invitation expired"
  })
}

test "disabling someone ends an invitation whose mail is still waiting" {
  play(() => {
    (admin, since) = (signed_in("admin"), checkpoint())
    set_peer("smtp", :down)
    admin.send(Server.people.invite("Ed", "ed@example.com", :member))
    for is_disabled in [true, false] {
      admin.send(Server.people.set_disabled(id_of(admin, "ed"), is_disabled))
    }

    let_pass(2h)
    expect since.outgoing_calls("MAIL").is_empty()
  })
}
