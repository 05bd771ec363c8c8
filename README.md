# Story Shortlist

A writing circle's nominations become a shortlist. Members each name a few stories, spelled however they remember them. A clerk can mail a reminder to those who haven't yet. The clerk confirms which spellings mean the same work, and rules out any that isn't eligible, without seeing counts or names. Then each ballot's one point is divided among its surviving works, and of the two works with the fewest points, the one on fewer ballots leaves, until the shortlist remains. Every member can step through the rounds, in exact fractions. If a clerk later withdraws a work from the shortlist, a reserve takes its place, with no recount.

    ADMIN_EMAIL=you@example.com ADMIN_PASSWORD=a-long-password stet run --watch

Open http://127.0.0.1:8081, sign in as that admin, invite the circle under People, and open an award. `stet run` prints the invitations and reminders in the terminal, and so does a built server that's given SMTP=log. `stet run --watch` and the tests need Node 22.15 or later. Admins can demote or disable each other.

NOTES.md has the rules, such as how ties go, and the known limits. Start reading the code at src/tally.stet and src/count.stet for the count, src/reserves.stet for what a withdrawal does, src/reminders.stet for who is reminded, src/state.stet for the data and its rules, and src/access.stet for who sees what. src/soundness.stet says how an award's rows have to agree, in words that src/meaning.stet defines. The screens are in site/src/.

## What's proved
These are proved of the server, within the limits under "Where the proofs stop". A *spelling* is a title and an author as a member wrote them, and a *work* is the spellings that count as one story. The *lot* is the random draw that settles a dead heat.

Of the count, whatever the ballots:
- It always finishes, and the shortlist fills its places if there are enough works.
- Every ballot with a surviving work gives exactly one point, in equal shares.
- In each round, of the two works with the fewest points, the one on fewer ballots leaves. Ties go as NOTES.md says, so the same ballots and lot always give the same rounds.
- A work that's on more ballots than any other never leaves.
- If no round needed the lot, any other draw would have removed the same works, in the same order.
- A ruled-out work is in no round, and is never a reserve. On the same draw, the points and the works that leave are what they'd be had nobody named it.

From the ballots to the shortlist:
- A new award has the details and the sizes that the clerk gave, and is open for nominations.
- Nominating, correcting or removing a story changes just that story on the ballot. What's saved is what was typed, with stray spaces and invisible characters tidied away.
- Those are refused once nominations have closed, or if the story to change isn't on the ballot. So is a story that doesn't fit on the ballot, is already there, or is blank or too long once tidied. Any other is accepted.
- Closing nominations lists each spelling on the ballots once, as a work of its own, and lists no other.
- Merging or renaming changes just the chosen works. Separating moves one spelling, and renames the rest only if they went by it. None of these joins or splits any other work.
- Ruling out or reinstating changes just that work's ruling. Renaming and separating keep a ruling, and merging with a ruled-out work rules out the whole, for the same reason.
- Merging, renaming, separating and ruling are refused if the works aren't as the clerk saw them. So is a name that another work goes by, a merge of works that were ruled out for different reasons, and a name or a reason that's blank or too long. Any other that the desk offers is accepted.
- Each ballot that names anything is counted once, as the clerk merged and ruled on its spellings. Naming a work twice under different spellings counts once.
- A clerk can close nominations if they've seen the award's latest details, and then publish if they've seen its latest merges and rulings, and not otherwise. Both always finish, unless the store finds a fault in its own rows.
- Calling off does nothing to an award whose details or stage aren't as the clerk saw them.
- A withdrawal is accepted just when it has a reason of the right length, the work is on the shortlist, and the clerk has seen every earlier withdrawal. It saves the work, the reason and the time, and changes nothing else, so no round changes.
- The withdrawn work leaves the shortlist and never returns. Every other keeps its place, and only the first reserve gains one, if any remains.

Of reminders, where the site can send mail:
- A clerk's reminder is accepted just when ballots can change and the award has had no other in the last 24 hours, however many have nominated.
- It writes one letter for each member whose ballot is empty, unless they're disabled or haven't accepted their invitation. It writes no other, and a refused reminder writes none. Each has that member's address, and the award's name and deadline. Queuing a letter, wording its mail and delivering it are only tested.
- It saves its time and how many letters it wrote, and changes no ballot, deadline or count.
- An award's list has all its reminders in order, with their times. It has their numbers once the count is published, and not before.

Of invitations:
- "Send a new link" only invites the address of someone who hasn't accepted and isn't disabled. It changes nobody's name, and doesn't ask for a role to be set. That Stet's library then keeps the role, ends the old link and checks the sender's rank is only tested, and so is that a new link can be sent at all.

Of every change to the saved data, including any that's added later:
- An account has one ballot for each award. Only its owner can change that, only while nominations are open, and only up to its size.
- Only a clerk runs an award. It never goes back a stage, or changes the size of its ballot or its shortlist.
- Only a clerk merges or rules on a work, and only between closing and publishing. Once the spellings are listed, none is altered, dropped or added.
- Once nominations are closed, an award that isn't called off lists just the spellings on its ballots. No work has another's spelling as its name, or is only partly ruled out.
- A count is saved as it's published, and never changes. It has each work that isn't ruled out once, and the rounds that the saved ballots, merges and rulings lead to.
- Only a clerk withdraws a work, and only one that's then on a published shortlist. No withdrawal is altered or undone.
- Only a clerk adds a reminder, only while ballots can change, and never within 24 hours of that award's last. None is altered or dropped.

Of what the server sends a member about a published count:
- Each round agrees with the saved ballots and count. That covers its works and their order, their points, gains and ballots, the two that meet, and whether it needed the lot.
- A round says how many ballots still have a surviving work and how many don't, and its points add up to the first number.
- The results have each work once, with its spellings and how many ballots it's on. A ruled-out work has its reason, and those are in alphabetical order. Any other has its final points, or the round in which it left.
- The results say which works are now on the shortlist, and which were called up or withdrawn. They have every withdrawal in order, with its reason, time and replacement, and the next three reserves, with the last to leave first.
- The results list just the rounds that needed the lot, and say whether the last did. A round needs it if the work that leaves is level with another on both points and ballots.
- A work is marked as the reader's just when it's on their ballot.

Of secrecy, where even a refusal mustn't give anything away:
- The titles on the clerk's desk, their order and the suggested merges don't depend on who wrote each spelling, or how often.
- Until an award is published, a member learns nothing about other ballots from the list of awards, or from its details, their own ballot, its results or its rounds. Those don't even show how many ballots there are, or what the clerk has merged or ruled out, or whom they've reminded.
- Until then, its list of reminders says nothing about the ballots either, or how many members each went to.
- The code can look inside a ballot for just five purposes: to read a member's own, to find whom to remind, to list the spellings as nominations close, to count a published award, and to check the saved data.

## Where the proofs stop
- They begin with what the page sends, and end with the server's answer. So "as the clerk saw it" means as the page reports it. That the page reports and shows things truly is only tested.
- They trust the store, its queue of mail and the sign-in to work as Stet's library says. They don't cover running out of memory, disk or time.
- They take an account's role as given. Who can become a clerk is only tested, and so is that only clerks can read the desk, the reminders and the list of people.
- That a clerk can open an award or call it off, and that an edit to its details or deadline saves what they typed, are only tested.
- The proofs about ballots, closing, calling off and publishing are about the award that was named. Other awards keep the rules for every change, but aren't proved to be left untouched.
- For publishing and reminding, they begin at the change that's saved. The step before it, which draws the lot's random number or checks the mail settings, is only tested.
- What members read is proved right whenever there's an answer. That reading a count never crashes instead is only tested.
- The code and the claims share three helpers, so a mistake in one would pass the proofs. They're only tested: how a title or a reason is tidied, what counts as alphabetical order, and the fingerprint that says whether a clerk has seen the latest merges and rulings.
- Secrecy is proved of the queries that src/secrecy.stet names, so a new query has to be added there. The published rounds can still give a ballot away, as NOTES.md explains.

## What's checked at run time
- Each rule in `State.rules` is also checked at every change. That only a clerk can set someone else's name, or send or end an invitation, is checked there, and isn't proved.
- The audit in src/soundness.stet compares an award's spellings and count with its ballots as it's closed or published, and its withdrawals with its count as each is made. It's proved to accept exactly the rows that agree.
- A reason is checked to have 1 to 200 characters, after tidying, whenever one is given.
- A new build audits every award before it serves if the audit, the count that it reruns or the saved tables have changed, and won't start if one fails. So a change to how ties or points work has to allow for the counts that are already published.

## What's only tested
- That the lot is random, and favors no order. It's proved to have each work that isn't ruled out once.
- That no other reply tells anyone who named what or gives a count early. That covers the mutations' replies, and a published count's not saying whose ballot is whose. Timing isn't compared.
- The whole server, against a plain model, on generated ballots, merges, rulings and withdrawals. test/large_circle.py, which needs Python 3, reminds 101 members on the built server, gives it 100 full ballots, merges their variants, rules out nine works, recounts each of the 686 rounds, and withdraws all the rest.
- That awards from before rulings, withdrawals or reminders open as they were, and can have them. Also that earlier awards keep their blank characters and take today's alphabetical order, and that earlier invitations can be renewed. test/earlier_awards.py tries that on data that the builds of those times saved.
- That People says "invited" just when a link works, which is tried on generated histories of an invitation.
- Alphabetical order, with every punctuation mark, and with generated titles on the desk, the shortlist and "All works".
- What a reminder's mail says, that it has one address, and that it arrives after a crash or an outage of the relay. Also that a reminder is refused where the site can't send mail, and when a clerk is told that the next can go. If the server dies just as the relay takes a mail, that one is sent again with the same id, which many mailboxes hide.
- Members and clerks who act at once, crashes and lost replies.
- That invisible characters are tidied out of a title, and that blank ones count as spaces, which is tried with each of them.
- That the desk keeps its ticks, and that the merge dialog offers the ticked works as the table shows them, and sends just those. That's tried on generated ticks, searches, dialogs and changes.
- The suggested merges, the accounts, and all that the page shows. That includes the warning before a merge rules a work out, which reserve the clerk is told will be called up, and the marks on a member's own ballot.

The shortlist's page says how many rounds needed the lot, and that another draw might have given a different shortlist. It doesn't work out whether one really would have, so the note also appears where the lot only decided the order in which works left.

The suggested merges are guesses, so a clerk should still read the whole list. They miss:
- a translation, another title for the same story, or "Two" for "2"
- a typo in a title of under five letters, or a start or end of under seven, as in "Salt" for "Salt Road"
- a short title with its author typed in and no "by", unless the other work has just that author. So "Moths - Lee" and "Ann Lee's Moths" aren't suggested with "Moths" by Ann Lee, nor "Moths - Ann Lee" with a bare "Moths".
- a title and an author that were typed into each other's boxes
- often, a typo in a title that also has its author typed in, a look-alike letter, or marks such as 「」
- look-alike letters other than the common Cyrillic and Greek ones. Greek letters go by their capitals, so ν counts as N, and not as v.

They also suggest some works that are different, such as "Stand" and "Stand by Me".

The app tells nobody whose ballot is whose, though the published rounds reveal much of what ballots hold, as NOTES.md explains and the open ballot warns. Nor are ballots anonymous. Whoever runs the server can read them on its disk, and its log says who nominated when.

It's built for a circle, and the time to suggest merges or to count grows with the square of the works. The desk loads in about 0.1 s with 1,000 works, 0.5 s with 3,000 and 5 s with 10,000, which take 3 s to publish. Their shortlist then loads in about 0.3 s, or up to 0.9 s with the longest titles and reasons. A ruling takes about 50 ms at that size, and a withdrawal under 0.1 s, even after 2,000 others. A reminder for 2,000 members is saved in about 25 ms.

## Stet's parts
The page uses the starter's look, data_table, dialog, toasts, icons and avatar. It leaves out tabs, since an award's sections are links with addresses of their own, and combobox, since offering titles as someone types would reveal other ballots. The clerk's desk has its own search box, because data_table's unticks the rows that it hides. The Work columns sort by each title's place in the app's alphabetical order, because data_table sorts text in the browser's.

## Putting it online
Stet's pages are experimental, and `stet doc KNOWN.pages` lists their known bugs.

For a hosting service, run `stet release --verify --target x86_64-linux-gnu` and then `stet deploy docker`, which adds a Dockerfile and out/backup. Ship everything in out/, and give it these settings. `stet doc DEPLOY BACKUPS` has the rest.
- HOST=0.0.0.0 serves other machines, and PORT is 8080 by default. HOSTS lists the names that people call it by, separated by commas, such as notes.example.com or a router's nas.lan or nas.fritz.box. The server refuses any other, apart from an address or a local name such as localhost.
- STET_BEHIND_PROXY=https says that a proxy in front of it handles TLS. With no proxy, as on a local network, set it to `none`. Passwords and cookies then travel unencrypted.
- DATA is the folder that it saves in, which has to be on a disk that lasts. After the first start, set DATA_THERE=1, so that it won't start empty if that disk is missing. Back it up with `out/backup --from FOLDER --to NEW_FOLDER`, and never with cp.
- ADMIN_EMAIL and ADMIN_PASSWORD add an admin. Use an address that's yours, since its mail can reset the password. If no admin can sign in, a new address adds another.
- SMTP is the mail relay's HOST:PORT, and SMTP_LOGIN is user:password@HOST if it needs a login. MAIL_FROM is the sender's address, and SITE_URL is where a mail's links lead.

Once a work has been ruled out or withdrawn, or a reminder or an invitation sent, a build from before the app recorded those won't start on the data.
