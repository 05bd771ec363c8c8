import calls { Edit, Seen }
import server/access_test { Customer }
import server/scenarios { TestClient, anonymous }
import server/two_worlds
import ../share/story { Work }
import ./ballots
import ./desk
import ./helpers {
  Ending, cast, close_now, end_nominations, id_of, joined, merge_as, open_award, publish_now,
  published_award, remind, signed_in, works_named,
}
import ./main { play }
import ./people
import ./suggestions { Suggestion }
import ./withdrawing

// This fails if a member can see or change what's another's, or use what's only for clerks. It
// finds each export by itself. What the whole circle is meant to share is listed here.
test "each route keeps users apart" with scenarios {
  set_time_limit(5m)
  access_test.run(play, set_up_users, [
    :shared("/_calls/account/join"),
    :shared("/_calls/reset/*"),
    :shared("/_calls/awards/list"),
    :shared("/_calls/awards/one"),
    :shared("/_calls/results/*"),
    :shared("/_calls/rounds/show"),
    :shared_input("/_calls/ballots/*", "id"),  // It's the award's id, and awards are everyone's.
  ])
}

// The test above lets a `:shared` route send anything. This one plays a scene twice, changing only
// a secret, and fails if any route then sends an outsider something different.
test "only a clerk can tell what a member's email address is" with scenarios {
  set_time_limit(5m)
  two_worlds.run(play, worlds => {
    (admin, bo) = (signed_in("admin"), joined("bo"))
    show_account_ids(admin)
    _ = worlds.secretly_either(
      owner: admin,
      outsiders: [bo, anonymous()],
      () => admin.post_call(Server.people.invite("Ann", "ann@example.com", :member)),
      () => admin.post_call(Server.people.invite("Ann", "amy@example.com", :member)),
    )

    // two_worlds can't make up the arguments of this write.
    ash = Work { name: Story { title: "Ash" }, spellings: [Story { title: "Ash" }] }
    _ = bo.post_call(Server.desk.rule_out(open_award(admin), ash, "Too long"))
  })
}

test "while nominations are open, nobody else can tell that a member has a ballot" with scenarios {
  set_time_limit(5m)
  two_worlds.run(play, worlds => {
    (admin, ann, bo) = (signed_in("admin"), joined("ann"), joined("bo"))
    show_account_ids(admin)
    id = open_award(admin)
    for outsider in [copy admin, copy bo] { cast(outsider, id, ["Tides"]) }
    _ = worlds.secretly(owner: ann, outsiders: [admin, bo, anonymous()], () => {
      ann.post_call(Server.ballots.nominate(id, Story { title: "Moths" }))
    })

    try_every_write([copy admin, copy bo], id)
  })
}

// Ann's ballot decides whether the reminder goes to anyone. Only she gets the mail, and the
// spellings are the same either way.
test "until the count is published, a reminder doesn't tell a clerk who has nominated"
    with scenarios {
  set_time_limit(5m)
  ending: Ending? = each(none, some(Ending.closing), some(Ending.calling_off))
  two_worlds.run(
    play,
    worlds => {
      (admin, ann) = (signed_in("admin"), joined("ann"))
      show_account_ids(admin)
      id = open_award(admin)
      cast(admin, id, ["Moths"])
      _ = worlds.secretly(owner: ann, outsiders: [admin, anonymous()], () => {
        ann.post_call(Server.ballots.nominate(id, Story { title: "Moths" }))
      })

      remind(admin, id)
      if ending is some(how) { end_nominations(admin, id, how) }
      try_every_write([copy admin], id)
    },
    except: ["POST /_calls/publishing/publish"],
  )
}

// Ann's choice changes both the counts and who named what, but not which spellings there are.
// Publishing is left out, since it's meant to show the counts. The next test covers that.
test "a clerk who is merging can't tell how often a title was named, or by whom" with scenarios {
  set_time_limit(5m)
  two_worlds.run(
    play,
    worlds => {
      (admin, ann, bo) = (signed_in("admin"), joined("ann"), joined("bo"))
      show_account_ids(admin)
      id = open_award(admin)
      _ = worlds.secretly_either(
        owner: ann,
        outsiders: [admin, bo, anonymous()],
        () => ann.post_call(Server.ballots.nominate(id, Story { title: "Moths" })),
        () => ann.post_call(Server.ballots.nominate(id, Story { title: "Tides" })),
      )
      for outsider in [copy admin, copy bo] { cast(outsider, id, ["Moths", "Tides"]) }
      close_now(admin, id)

      works = works_named(admin, id, ["Moths", "Tides"])
      admin.send(Server.desk.keep_apart(id, Suggestion { first: works[0], second: works[1] }))
      merge_as(admin, id, ["Moths", "Tides"], "Moths")
      admin.send(Server.desk.separate(id, works_named(admin, id, ["Moths"])[0], works[1].name))
      try_every_write([copy admin, copy bo], id)
    },
    except: ["POST /_calls/publishing/publish"],
  )
}

test "a published count doesn't say whose ballot is whose" with scenarios {
  set_time_limit(5m)
  two_worlds.run(play, worlds => {
    (admin, ann, bo) = (signed_in("admin"), joined("ann"), joined("bo"))
    show_account_ids(admin)
    id = open_award(admin, places: 1)
    _ = worlds.secretly_either(
      owner: ann,
      outsiders: [admin, anonymous()],
      () => {
        cast(bo, id, ["Tides"])
        ann.post_call(Server.ballots.nominate(id, Story { title: "Moths" }))
      },
      () => {
        cast(bo, id, ["Moths"])
        ann.post_call(Server.ballots.nominate(id, Story { title: "Tides" }))
      },
    )
    close_now(admin, id)
    publish_now(admin, id)
    try_every_write([copy admin], id)
  })
}

// two_worlds only tries the ids and words that a scene has shown it.
fn show_account_ids(admin: TestClient) { _ = admin.send(Server.people.list()) }

// two_worlds can't make up the arguments of these writes. So the outsiders, of whom the first is a
// clerk, send each to the award with the secret, and then to one where it's accepted.
fn try_every_write(outsiders: [TestClient], secret_id: Str) {
  (moths, tides, ash) = (Story { title: "Moths" }, Story { title: "Tides" }, Story { title: "Ash" })
  (first, second) =
    (Work { name: moths, spellings: [moths] }, Work { name: tides, spellings: [tides] })
  clerk = outsiders[0]
  open_id = open_award(clerk)
  for outsider in outsiders { cast(outsider, open_id, ["Moths"]) }
  for id in [secret_id, open_id] {
    for outsider in outsiders {
      _ = outsider.post_call(Server.ballots.correct(id, moths, Edit.of(moths, ash)))
      _ = outsider.post_call(Server.ballots.remove(id, ash))
    }
  }

  cast(clerk, open_id, ["Moths", "Tides"])
  close_now(clerk, open_id)
  for id in [secret_id, open_id] {
    _ = clerk.post_call(Server.desk.keep_apart(id, Suggestion { first, second }))
    _ = clerk.post_call(Server.desk.separate(id, first, moths))
    _ = clerk.post_call(Server.desk.rule_out(id, first, "Too long"))
    _ = clerk.post_call(Server.desk.reinstate(id, Work { ..first, ruling: "Too long" }))
    _ = clerk.post_call(Server.desk.merge(id, [first, second], moths))
  }

  _ = clerk.post_call(Server.withdrawing.withdraw(secret_id, moths, Seen.of(0), "Declined"))
  publish_now(clerk, open_id)
  clerk.send(Server.withdrawing.withdraw(open_id, moths, Seen.of(0), "Declined"))
}

// What a clerk may use comes after `except`, so a route that's added later has to refuse them.
const only_for_admins = """
  /_calls/people/* except /_calls/people/list /_calls/people/invite /_calls/people/withdraw
  /_calls/people/set_disabled /_calls/people/send_new_link
  """

// This is called for each of two users, on one server.
fn set_up_users(name: Str) -> Customer {
  (user, signed_out, admin) = (joined(name), joined("old-{name}"), signed_in("admin"))
  expect signed_out.post("/_calls/sign_out", "").status() == 204
  (clerk, leaver) = (joined("clerk-{name}", :clerk), joined("left-{name}", :clerk))
  leaver_id = id_of(admin, "left-{name}")
  id = open_award(clerk, ballot_size: 10)
  cast(user, id, ["The {name}"])
  cast(leaver, id, ["Farewell"])
  _ = published_award(clerk, [(clerk, ["Ash", "Tides"])], places: 1)
  Customer {
    people: [user],
    staff: [copy admin, copy clerk],  // They may see every user's data.
    staff_only: [
      "/_calls/people/*", "/_calls/awards/open", "/_calls/awards/update", "/_calls/awards/call_off",
      "/_calls/desk/*", "/_calls/publishing/*", "/_calls/withdrawing/*", "/_calls/reminders/*",
    ],
    refused: [(signed_out, "/_calls/account/my_name"), (clerk, only_for_admins)],
    leavers: [(leaver, admin.new_call(Server.people.set_disabled(leaver_id, true)))],
  }
}
