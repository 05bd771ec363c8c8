# Story Shortlist

This web app turns a writing circle's nominations into a shortlist for an award. Members each name a few stories, spelled however they remember them. A clerk confirms which spellings mean the same work, without seeing counts or names.

The count keeps a few friends who name the same stories from taking every place. Each ballot has one point, which is shared equally among its surviving works. Of the two works with the fewest points, the one on fewer ballots leaves. That repeats until the shortlist remains, and every member can read the rounds.

## Run your first award
You need Stet, and Node 22.15 or later. Start the app from this folder:

    ADMIN_EMAIL=you@example.com ADMIN_PASSWORD=a-long-password stet run

It saves everything in data/, and prints its mail in the terminal instead of sending it. Open http://127.0.0.1:8080, and sign in with that address and password. You're an admin, so you're also a clerk and a member.

1. **Invite two members.** Under "People", invite Ann at ann@example.com and Bo at bo@example.com. The terminal prints a link for each.
2. **Open an award.** Under "Awards", press "Open an award". Call it Best Story, give it 3 stories on a ballot and 2 places on the shortlist, and press "Open nominations".
3. **Nominate.** Put Ash, Moths and Salt on your own ballot.
4. **Let the others nominate.** Open Ann's link in a private window, choose a password, sign in as her, and open Best Story. Nominate Mohts, misspelled like that, and Salt. Then do the same with Bo's link, and nominate Moths and Tides.
5. **Merge the spellings.** Back in your own window, go to "Clerk's desk", press "Close nominations", and confirm. The desk asks whether Mohts and Moths are the same work. Press "Same work", choose Moths, and press "Merge".
6. **Publish.** Press "Count and publish", and confirm. The shortlist is **Moths and Salt**.
7. **Read the rounds.** Under "Rounds", step through these points:

| | Moths | Salt | Tides | Ash | What happens |
|-|-|-|-|-|-|
| Round 1 | 1 1/3 | 5/6 | 1/2 | 1/3 | Ash and Tides are each on one ballot, so Ash leaves on points. |
| Round 2 | 1 1/2 | 1 | 1/2 | | Tides leaves, since it's on fewer ballots than Salt. |
| Final standings | 2 | 1 | | | Moths and Salt remain. |

A clerk can also remind the members who haven't nominated, and rule out a work that isn't eligible. After publishing, they can withdraw a work, and a reserve takes its place with no recount. Admins give out the roles, and can demote or disable each other. NOTES.md has the other rules, such as how ties go, and the known limits.

## What the suggestions miss
The suggested merges are guesses, so a clerk should still read the whole list. They miss:
- a translation, another title for the same story, or "Two" for "2"
- a typo in a title of under five letters, or a start or end of under seven, as in "Salt" for "Salt Road"
- a short title with its author typed in and no "by", unless the other work has just that author. So "Moths - Lee" and "Ann Lee's Moths" aren't suggested with "Moths" by Ann Lee, nor "Moths - Ann Lee" with a bare "Moths".
- a title and an author that were typed into each other's boxes
- often, a typo in a title that also has its author typed in, a look-alike letter, or marks such as 「」
- look-alike letters other than the common Cyrillic and Greek ones. Greek letters go by their capitals, so ν counts as N, and not as v.

They also suggest some works that are different, such as "Stand" and "Stand by Me".

## What's proved
These things are proved of the server, whatever the ballots hold.

- **Ballots.** Only its owner can change a ballot, only while nominations are open, and only up to its size. What's saved is what they typed, once it's tidied.
- **The desk.** Closing nominations lists each spelling on the ballots once. Only a clerk can merge or rule out works, and only before the count. That changes just the works that they chose, and is refused if those aren't as they saw them.
- **The count.** It always finishes, and counts each ballot once, as the clerk merged and ruled on it. No fraction of a point is lost, and the right work leaves in every round. A ruled-out work is in no round, and the points are what they'd be had nobody named it. If no round needed a tie to be settled by lot, every draw gives the same shortlist.
- **The results.** The rounds and results that a member is sent agree with the saved ballots, and a published count never changes. A withdrawal changes no round, and gives a place only to the first reserve.
- **Reminders.** One is accepted only while ballots can change, and 24 hours or more after the last. It writes a letter to just the members whose ballots are empty, leaving out any who are disabled or haven't accepted their invitation.
- **New links.** "Send a new link" changes no name, and only invites someone who hasn't accepted and isn't disabled.
- **Secrecy.** The desk's titles and suggestions don't depend on who wrote a spelling, or how often. Until the count is published, an award's details, results, rounds and list of reminders give away nothing about anyone else's ballot.

The proofs begin with what the page sends, and end with the server's answer. They trust Stet's store, mail queue and sign-in, take each account's role as given, and don't cover running out of memory, disk or time. The proof of an action on one award doesn't always show that other awards are untouched.

## What's only tested
- The page is only tested, both in what it shows and in what it sends. So are the suggested merges.
- Accounts and invitations are otherwise only tested, including who can become a clerk, and that only clerks can read the desk, the reminders and People. That only a clerk sends an invitation or sets someone else's name is also checked at every change.
- Tests cover a clerk's being able to open, edit and call off an award, and that reading a count doesn't crash. They also cover the wording and delivery of mail, and that the lot is fair.
- The proofs rely on three helpers that are only tested. Those tidy a text, put titles in alphabetical order, and tell whether a clerk has seen the latest merges and rulings.
- Secrecy is only tested for the other replies, such as a published count's not saying whose ballot is whose. How long a reply takes isn't compared.
- Tests compare whole awards with a separate model, and recount one with 100 ballots. They also try people acting at once, crashes, lost replies, and data that earlier builds saved.

Ballots are private, but they aren't anonymous. Whoever runs the server can read them on its disk, and its log says who nominated when. The published rounds can also give one away, as NOTES.md explains.

## Putting it online
Stet's pages are experimental, and `stet doc KNOWN.pages` lists their known bugs.

For a hosting service, run `stet release --verify --target x86_64-linux-gnu` and then `stet deploy docker`, which adds a Dockerfile and out/backup. Ship everything in out/, and give it these settings. `stet doc DEPLOY BACKUPS` has the rest.
- HOST=0.0.0.0 serves other machines, and PORT is 8080 by default. HOSTS lists the names that people call it by, separated by commas, such as notes.example.com or a router's nas.lan or nas.fritz.box. The server refuses any other, apart from an address or a local name such as localhost.
- STET_BEHIND_PROXY=https says that a proxy in front of it handles TLS. With no proxy, as on a local network, set it to `none`. Passwords and cookies then travel unencrypted.
- DATA is the folder that it saves in, which has to be on a disk that lasts. After the first start, set DATA_THERE=1, so that it won't start empty if that disk is missing. Back it up with `out/backup --from FOLDER --to NEW_FOLDER`, and never with cp.
- ADMIN_EMAIL and ADMIN_PASSWORD add an admin. Use an address that's yours, since its mail can reset the password. If no admin can sign in, a new address adds another.
- SMTP is the mail relay's HOST:PORT, and SMTP_LOGIN is user:password@HOST if it needs a login. MAIL_FROM is the sender's address, and SITE_URL is where a mail's links lead. SMTP=log prints each mail instead.

Once a work has been ruled out or withdrawn, or a reminder or an invitation sent, a build from before the app recorded those won't start on the data.

A new build that changes the count or the saved tables audits every award before it serves, and won't start if one fails.

The app is built for a circle, and the time to suggest merges or to count grows with the square of the number of works. The desk loads in about 0.1 s with 1,000 works, and in 5 s with 10,000.

## Working on it
`stet run --watch` follows your edits, at http://127.0.0.1:8081. `stet prove` checks the proofs, and `stet test --scripts` runs the tests, some of which need Python 3. AGENTS.md says where things are in the code.

Of Stet's parts, the page uses the starter's look, data_table, dialog, toasts, icons and avatar. It leaves out tabs, since an award's sections are links with addresses of their own, and combobox, since offering titles as someone types would reveal other ballots. The clerk's desk has its own search box, because data_table's unticks the rows that it hides. The Work columns sort by each title's place in the app's alphabetical order, because data_table sorts text in the browser's.
