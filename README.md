# Story Shortlist

A writing circle's nominations become a shortlist. Members each name a few stories, spelled however they remember them. A clerk can mail a reminder to those who haven't yet. The clerk confirms which spellings mean the same work, and rules out any that isn't eligible, without seeing counts or names. Then each ballot's one point is divided among its surviving works, and of the two works with the fewest points, the one on fewer ballots leaves, until the shortlist remains. Every member can step through the rounds, in exact fractions. If a clerk later withdraws a work from the shortlist, a reserve takes its place, with no recount.

    ADMIN_EMAIL=you@example.com ADMIN_PASSWORD=a-long-password stet run --watch

Open http://127.0.0.1:8081, sign in as that admin, invite the circle under People, and open an award. `stet run` prints the invitations and reminders in the terminal, and so does a built server that's given SMTP=log. `stet run --watch` and the tests need Node 22.15 or later. Admins can demote or disable each other.

NOTES.md has the rules, such as how ties go, and the known limits. Start reading the code at src/tally.stet and src/count.stet for the count, src/reserves.stet for what a withdrawal does, src/reminders.stet for who is reminded, src/state.stet for the data and its rules, and src/access.stet for who sees what. src/soundness.stet says how an award's rows have to agree, in words that src/meaning.stet defines. The screens are in site/src/.

## What's proved
Of the count, whatever the ballots:
- It finishes, with no panic, and the shortlist fills its places if enough works were named.
- Every ballot with a surviving work gives exactly one point, in equal shares.
- In each round, of the two works with the fewest points, the one on fewer ballots leaves. Ties go as NOTES.md says, so the ballots and the lot allow only one list of rounds.
- A work that's on more ballots than any other never leaves.
- If no round needed the lot, every draw has the same work leave in each round, and so gives the same shortlist.
- A ruled-out work isn't in the count, so it's in no round and is never a reserve. Points and leavers in every round are what they'd be, on the same draw, had nobody named it (src/rulings.stet).

From the ballots to the shortlist:
- A new award has the details and the sizes that the clerk gave, and is open for nominations.
- Nominating, correcting and removing a story each change just that story on the ballot. A nomination is accepted exactly when it's in time, fits, is new to the ballot, and is still valid once tidied. So is a correction of a story that's on the ballot, and it saves what was typed, tidied. A story on the ballot can be removed exactly while nominations are open.
- Closing lists each spelling on the award's ballots once, as a work of its own, and lists no other.
- A merge or a renaming moves just the chosen works' spellings. A separation moves one spelling, and only renames the rest if they went by it. Neither joins or splits any other work, and each is accepted exactly when it's valid.
- Ruling out or reinstating changes just that work's ruling, and is accepted exactly when it's valid and the work is as the clerk saw it. A renaming or a separation keeps a ruling. A merge gives the whole the one reason among its works, and is refused if they have two.
- Each of the award's ballots that names anything reaches the count once, with each spelling as the work that it was merged into, unless that's ruled out. Two ballots that name the same works give the same shares, so naming one twice under different spellings counts once.
- A clerk can close an award that's nominating just when they've seen its latest details, and publish one that's merging just when they've seen its latest merges and rulings. Both finish, and neither panics, unless the store fails its own checks while reading rows.
- An award is only called off with the details and the stage that the clerk saw.
- A withdrawal with a valid reason is accepted exactly when the work is on the shortlist, and there's been no other since the clerk saw that. It saves the work, the tidied reason and the time, and changes nothing else, so no round changes.
- That work leaves the shortlist, every other keeps its place, and only the first reserve gains one, if any remains. That reserve wasn't on the shortlist and hadn't been withdrawn, so a withdrawn work never returns.

Of reminders:
- Where the site can send mail, a clerk's reminder is accepted exactly while ballots can change and the award's last is at least 24 hours old, however many have nominated.
- It posts one letter for each member whose ballot is empty, unless they're disabled or haven't accepted their invitation, and no other. Each has that member's address, and the award's name and deadline. A refused reminder posts none. Turning a letter into a mail, and delivering it, are only tested.
- It saves its time and how many members it went to, and changes no ballot, deadline or count.
- A clerk is sent all of an award's reminders in order, with their times, and with their numbers just when it's published.

Of every change to the saved data, including any that's added later:
- A member has one ballot for each award. Only they can change it, only while nominations are open, and only up to its size.
- Only a clerk runs an award. It never goes back a stage, or changes the size of its ballot or its shortlist.
- Only a clerk merges or rules on a work, and only between closing and publishing. Once the spellings are listed, none is altered, dropped or added.
- An award that's merging or published lists just the spellings on its ballots, and has no work that's named as another is spelled, or that's only partly ruled out.
- A count is saved as it's published, and never changes. It has each work that isn't ruled out once, and the rounds that the saved ballots, merges and rulings lead to.
- Only a clerk withdraws a work, and only one that's then on a published shortlist. No withdrawal is altered or undone.
- Only a clerk adds a reminder, only while ballots can change, and never within 24 hours of that award's last. None is altered or dropped.

Of what the server sends a member about a published count:
- In each round, the surviving works and their order, their points, gains and ballots, the live and spent ballots, the two lowest works, and whether the leaver was level with another are all those of the saved ballots and rounds. The points add up to one for each live ballot.
- The results have each work once, with its spellings and its ballots. One that was ruled out has its reason, and those are in alphabetical order. Any other has its final points and the round in which it left. Those that didn't leave are as many as the shortlist's places, unless too few were counted, and it says whether the last round was a dead heat.
- The results say which works are now on the shortlist, and which were called up or withdrawn. They have every withdrawal in order, with its reason, time and replacement, and the next three reserves, with the last to leave first.
- The results list exactly the rounds that needed the lot, which are those whose leaver was level with another surviving work on both points and ballots.
- A work is marked as mine just when it's on my ballot.

Of secrecy, counting refusals as replies:
- Closing leads to the same desk, in the same order, from any ballots that have the same spellings among them. After that, the desk shows the same whatever is in the ballots.
- Until an award is published, its details, my ballot, its results and its rounds are the same for me whatever anyone else's ballots hold, or how many there are, and whatever the clerk has merged or ruled out, or whom they've reminded. So is the list of awards.
- Until an award is published, its list of reminders is the same whatever the ballots hold, and however many members each went to.
- Only the rules, the audit and four functions can look inside a ballot. One reads a given member's own, one tells a reminder, and nothing else, whose are empty, one lists the spellings of an award that's being merged, and one gives the ballots of a published award.

## Where the proofs stop
- They trust the store, its queue of mail and the sign-in to work as Stet's library says, and they end at the value that a query returns. They don't cover running out of memory, disk or time.
- What members read is proved of each query that answers. That reading a count never panics is only tested.
- The code and the claims share three helpers, which are only tested: how a title or a reason is tidied, how a title is filed in the alphabet, and the fingerprint that says whether a clerk has seen the latest merges and rulings.
- The secrecy proofs in src/secrecy.stet name their queries, so a new query has to be added there.

## What's checked at run time
- Each rule in `State.rules` is also checked at every change. That only a clerk can set someone else's name is checked there, and isn't proved.
- The audit in src/soundness.stet compares an award's spellings and count with its ballots as it's closed or published, and its withdrawals with its count as each is made. It's proved to accept exactly the rows that agree.
- A reason is checked to have 1 to 200 characters, after tidying, whenever one is given.
- A new build audits every award before it serves if the audit, the count that it reruns or the saved tables have changed, and won't start if one fails. So a change to how ties or points work has to allow for the counts that are already published.

## What's only tested
- That the lot is random, and favors no order. It's proved to have each work that isn't ruled out once.
- That no other reply tells anyone who named what or gives a count early. That covers the mutations' replies, and a published count's not saying whose ballot is whose. Timing isn't compared.
- The whole server, against a plain model, on generated ballots, merges, rulings and withdrawals. test/large_circle.py, which needs Python 3, reminds 101 members on the built server, gives it 100 full ballots, merges their variants, rules out nine works, recounts each of the 686 rounds, and withdraws all the rest.
- That awards from before rulings, withdrawals or reminders open as they were, and can have them. test/earlier_awards.py tries that on data that the builds of those times saved.
- What a reminder's mail says, that it has one address, and that it arrives after a crash or an outage of the relay. Also that a reminder is refused where the site can't send mail, and when a clerk is told that the next can go. If the server dies just as the relay takes a mail, that one is sent again with the same id, which many mailboxes hide.
- Members and clerks who act at once, crashes and lost replies.
- That invisible characters are tidied out of a title, which is tried with each of them.
- That the merge dialog offers the ticked works as the table shows them, and sends just those. That's tried on generated ticks, searches and changes.
- The suggested merges, the accounts, and all that the page shows. That includes the warning before a merge rules a work out, which reserve the clerk is told will be called up, and the marks on a member's own ballot.

The shortlist's page says how many rounds needed the lot, and that another draw might have given a different shortlist. It doesn't work out whether one really would have, so the note also appears where the lot only decided the order in which works left.

The app tells nobody whose ballot is whose, though the published rounds reveal much of what ballots hold, as NOTES.md explains and the open ballot warns. Nor are ballots anonymous. Whoever runs the server can read them on its disk, and its log says who nominated when.

It's built for a circle, and the time to suggest merges or to count grows with the square of the works. The desk loads in about 0.1 s with 1,000 works, 1 s with 3,000 and 11 s with 10,000, which take 3 s to publish. Their shortlist then loads in about 0.3 s, or up to 0.9 s with the longest titles and reasons. A ruling takes about 30 ms at that size, and a withdrawal under 0.1 s, even after 2,000 others. A reminder for 2,000 members is saved in about 25 ms.

## Stet's parts
The page uses the starter's look, data_table, dialog, toasts, icons and avatar. It leaves out tabs, since an award's sections are links with addresses of their own, and combobox, since offering titles as someone types would reveal other ballots. The clerk's desk has its own search box, because data_table's unticks the rows that it hides.

## Putting it online
Stet's pages are experimental, and `stet doc KNOWN.pages` lists their known bugs.

For a hosting service, run `stet release --verify --target x86_64-linux-gnu` and then `stet deploy docker`, which adds a Dockerfile and out/backup. Ship everything in out/, and give it these settings. `stet doc DEPLOY BACKUPS` has the rest.
- HOST=0.0.0.0 serves other machines, and PORT is 8080 by default. HOSTS lists the names that people call it by, separated by commas, such as notes.example.com or a router's nas.lan or nas.fritz.box. The server refuses any other, apart from an address or a local name such as localhost.
- STET_BEHIND_PROXY=https says that a proxy in front of it handles TLS. With no proxy, as on a local network, set it to `none`. Passwords and cookies then travel unencrypted.
- DATA is the folder that it saves in, which has to be on a disk that lasts. After the first start, set DATA_THERE=1, so that it won't start empty if that disk is missing. Back it up with `out/backup --from FOLDER --to NEW_FOLDER`, and never with cp.
- ADMIN_EMAIL and ADMIN_PASSWORD add an admin. Use an address that's yours, since its mail can reset the password. If no admin can sign in, a new address adds another.
- SMTP is the mail relay's HOST:PORT, and SMTP_LOGIN is user:password@HOST if it needs a login. MAIL_FROM is the sender's address, and SITE_URL is where a mail's links lead.

Once a work has been ruled out or withdrawn, or a reminder sent, a build from before that feature won't start on the data.
