# Story Shortlist

A writing circle's nominations become a shortlist. Members each name a few stories, spelled however they remember them. A clerk confirms which spellings mean the same work, without seeing counts or names. Then each ballot's one point is divided among its surviving works, and of the two works with the fewest points, the one on fewer ballots leaves, until the shortlist remains. Every member can step through the rounds, in exact fractions.

    ADMIN_EMAIL=you@example.com ADMIN_PASSWORD=a-long-password stet run --watch

Open http://127.0.0.1:8081, sign in as that admin, invite the circle under People, and open an award. `stet run` prints the invitations in the terminal, and so does a built server that's given SMTP=log. `stet run --watch` and the tests need Node 22.15 or later. Admins can demote or disable each other.

NOTES.md has the rules, and the questions that the brief left open, such as ties. Start reading the code at src/tally.stet and src/count.stet for the count, src/state.stet for the data and its rules, and src/access.stet for who sees what. The screens are in site/src/.

## What's proved
Of every count that finishes, whatever the ballots:
- Every ballot with a surviving work gives exactly one point, in equal shares. A work that a ballot names twice counts once.
- In each round, the leaver is one of the two works with the fewest points, and is on no more ballots than the other.
- The shortlist fills its places if enough works were named. A work that's on more ballots than any other never leaves.

Of every change to the saved data:
- A member has one ballot for each award. Only they can change it, only while nominations are open, and only up to its size.
- Only a clerk runs an award. It never goes back a stage, or changes the size of its ballot or its shortlist.
- Only a clerk merges, and only between closing and publishing. Once the spellings are listed, none is altered, dropped or added.
- A count is saved as it's published, and never changes.

Of secrecy:
- Once the spellings are listed, the clerk's desk shows the same whatever is in the ballots.
- Only the rules and three functions can look inside a ballot. One reads a given member's own, one lists the spellings of an award that's being merged, and one gives the ballots of a published award.

## What's only tested
- Listing the spellings from the ballots, applying a merge, and handing the merged ballots to the count.
- How ties are broken, which is compared with a slow model, and the drawing of the lot.
- That no reply tells anyone who named what, or gives a count before it's published. Timing isn't compared.
- That the count finishes. test/large_circle.py, which needs Python 3, gives the built server 100 full ballots and recounts each of their 720 rounds.
- The suggested merges, the accounts, and all that the page shows.

Ballots are hidden from everyone who uses the app, but aren't anonymous. Whoever runs the server can read them on its disk, and its log says who nominated when.

## Stet's parts
The page uses the starter's look, data_table, dialog, toasts, icons and avatar. It leaves out tabs, since an award's sections are links with addresses of their own, and combobox, since offering titles as someone types would reveal other ballots. The clerk's desk has its own search box, because data_table's unticks the rows that it hides.

## Putting it online
Stet's pages are experimental, and `stet doc KNOWN.pages` lists their known bugs.

For a hosting service, run `stet release --verify --target x86_64-linux-gnu` and then `stet deploy docker`, which adds a Dockerfile and out/backup. Ship everything in out/, and give it these settings. `stet doc DEPLOY BACKUPS` has the rest.
- HOST=0.0.0.0 serves other machines, and PORT is 8080 by default. HOSTS lists the names that people call it by, separated by commas, such as notes.example.com or a router's nas.lan or nas.fritz.box. The server refuses any other, apart from an address or a local name such as localhost.
- STET_BEHIND_PROXY=https says that a proxy in front of it handles TLS. With no proxy, as on a local network, set it to `none`. Passwords and cookies then travel unencrypted.
- DATA is the folder that it saves in, which has to be on a disk that lasts. After the first start, set DATA_THERE=1, so that it won't start empty if that disk is missing. Back it up with `out/backup --from FOLDER --to NEW_FOLDER`, and never with cp.
- ADMIN_EMAIL and ADMIN_PASSWORD add an admin. Use an address that's yours, since its mail can reset the password. If no admin can sign in, a new address adds another.
- SMTP is the mail relay's HOST:PORT, and SMTP_LOGIN is user:password@HOST if it needs a login. MAIL_FROM is the sender's address, and SITE_URL is where a mail's links lead.
