# Reviews

## 8 January 2027, at 7f9baa9
I found three small bugs, all in how a title's text is handled. I found nothing wrong in the count, the reminders or who can see what, and no lost ballot or panic.

### Bugs, worst first
1. **A title that starts with punctuation is out of alphabetical order.**
   - Input: in an award with five places, nominate `Apple`, `“Winter”`, `Zebra`, `¿Quién?` and `…And Then`. Close it, and publish.
   - Right: `…And Then`, `Apple`, `¿Quién?`, `“Winter”`, `Zebra`. NOTES.md says that the shortlist is alphabetical, and a story's title is often written in quotation marks.
   - Seen: `“Winter”`, `Apple`, `Zebra`, `¿Quién?`, `…And Then`, above the words "In alphabetical order". The desk has it too, and parts the spellings that a clerk is looking for: `“Moths”`, `“The Moths”`, `Ash`, `Moths`, `The Moths`. It does still suggest merging them.
2. **The blank character U+2800 isn't tidied away.** It's the empty Braille pattern, which people paste to get a blank past a form.
   - Input: Ann nominates `Salt`, and Bo `Salt` followed by U+2800. Close nominations, rule one out with U+2800 alone as the reason, and publish. Also nominate U+2800 alone as a title.
   - Right: one spelling, or at least a suggested merge, and both blanks refused. NOTES.md says that stray spaces and invisible characters are tidied away, and rule 14 asks for a reason that every member can read.
   - Seen: two works that both read "Salt", with no suggestion. The blank reason was accepted and published, and the blank title was saved.
3. **Some emoji lose the character that makes them emoji.**
   - Input: nominate `Wow‼️` (U+203C U+FE0F), `1️⃣ Left` (`1` U+FE0F U+20E3) and `Here ↔️ There` (U+2194 U+FE0F).
   - Right: each is saved as typed, as `❤️ Me` is. NOTES.md says that invisible characters stay where they can shape an emoji.
   - Seen: U+FE0F was dropped from all three, which leaves `Wow‼`, `1⃣ Left` and `Here ↔ There`. No count is affected.

### For the owner to decide
I tried each of these. NOTES.md or README.md names them, apart from where this says otherwise.
- **The desk doesn't give "Sent to 2 members" until the count is published,** and never on a called-off award, though the ticket asks for it at every stage. It's the open question in NOTES.md.
- **A delayed reminder goes out after its award has been called off.** The relay was busy as the clerk sent it, and they then called the award off. All ten members were later asked to nominate. NOTES.md allows for a late mail, but doesn't mention this case.
- **A reminder can be lost with no word to the clerk.** When the relay answered "550 5.2.2 mailbox full", the mail was given up after one try, as an invitation was. NOTES.md says that it's tried for three days, and only the server's log says otherwise.
- **A crash while reminders are going out sends some twice.** Killing the server once, with a slow relay, gave 47 mails for 41 members.
- **A clerk can learn whether one member had nominated.** I disabled the others, sent a reminder, and enabled them again. Once the count was published, the reminder's number was 1. Members aren't told of any of this.
- **The rounds give ballots away.** Ann alone named Rare, along with Ash and Birch. When Rare left, the next round showed just those two gaining.
- **One person can have two ballots.** Bo nominated, was disabled, and was invited at another address. Both ballots counted.
- **A clerk can choose the result.** I renamed Ash, which was on all three ballots, as "Clerk's Own". The shortlist then told Ann that it was "On 3 ballots, including yours". In another award, two withdrawals with "." as the reason gave the only place to the work that had come last. "Best Story" also became "Worst Story" with its ballots in.

### What I tried
All of it was on the built server, with Chromium and a mail relay of my own.
- **The count:** 200 random awards with merges, rulings, ties, empty ballots and withdrawals, against a separate model in exact fractions. I read 24 of their rounds back from the page.
- **Reminders:** 20 sent at once, twelve sets of mail settings, odd names and addresses, and a link opened while signed out. Also a relay that's busy, slow, deferring or refusing, bad addresses among good ones, and a restart while sending.
- **Access:** a visitor and a member on a clerk's calls, a repeated call, inviting an address that's taken, and two admins demoting each other at once. Others' nominations didn't show in a clerk's replies, their headers or the page's live updates.
- **The page:** double clicks, Back with a dialog open, another clerk's change while publishing, and tables of several pages. Also the longest texts at a phone's width, and deadlines that are half typed, at a change of the clocks or in the year 9999.
- **Saved data:** a restart, a folder reached by a link, a second server on one folder, and a file cut short. The last two are refused with a message.
- **Size:** 300 members and about 3,000 works. The desk loaded in 0.7 s, or 7 s where all the titles share 140 letters. Nothing else took over 0.3 s.

## 8 January 2027, a second review, at 1a72416
I looked where the first didn't, mostly at accounts, the page's forms and failures while saving. I found two small bugs, and no wrong count, lost ballot, leak or panic. The code hasn't changed since the first review, so its three bugs stand.

### Bugs, worst first
1. **The first admin can't sign in from Chromium if their address has an accented domain.**
   - Input: start a new server with `ADMIN_EMAIL=admin@müller.de`, and type that address and its password into the sign-in form.
   - Right: they're signed in, or else the server refuses the setting and says why. README.md says that these settings add an admin, and to use an address that's yours. Nobody else can get in until they do.
   - Seen: the server starts, and the form says "Those details don't match an account." "Forgot your password?" sends nothing. The page sent `admin@xn--mller-kva.de`, and restarting with that as ADMIN_EMAIL got me in. A member who is invited from Chromium at that domain can sign in.
2. **Renaming one work, or cancelling that, unticks all the others on the desk.**
   - Input: the desk lists Ash, Birch, Cedar and Dune. Tick Ash and Birch. Press the pencil beside Dune, and then either rename it or press Cancel.
   - Right: Ash and Birch are still ticked, as they are after cancelling "Rule out" on Dune. NOTES.md says that a work stays ticked until it's no longer listed under its name.
   - Seen: nothing is ticked, so a clerk who has gathered variants by several searches has to find them again. Cancelling "Merge selected" unticks them too. Nothing saved is affected.

### For the owner to decide
I tried each of these. Neither NOTES.md nor README.md names them.
- **A short title with its author typed into the title box isn't suggested as a merge.** Two members named `Moths` with the author `Ann Lee`, two named `Moths by Ann Lee`, and three named `Salt`, for one place. The desk had two rows that read "Moths by Ann Lee", under "No more titles look alike", and publishing gave no warning. Salt won, with 3 ballots against 4, and both reserves read "Moths by Ann Lee". `The Lottery by Shirley Jackson` is suggested with `The Lottery`. A short title in Japanese or Chinese quotation marks, such as `「羅生門」`, is missed too.
- **A dead invitation looks like a live one.** After a week, or once the person has been disabled and enabled again, their link fails, and "Get a new link" sends nothing. People still says just "invited", and reminders leave them out, so they can miss an award with no sign to the clerk. Inviting them again after the week worked.
- **Disabling an admin leaves their invitations working.** One invited a second address as an admin, and was then disabled. That address accepted, and disabled the first admin. It was listed under People all along.
- **Inviting someone again can take away their role.** Bo was invited as an admin. Sending a new link with the form's default role made him a member.

### What I tried
This was on the built server, with Chromium and a mail relay of my own, apart from a scene to let a week pass.
- **Accounts:** used, replaced, deleted and expired links, a clerk inviting an admin again, odd addresses, and a changed password or ADMIN_EMAIL. A stranger's wrong guesses didn't lock a member out, and a clerk's call from another site was refused.
- **A shared browser:** signing out and going Back, a second tab, and the next member to sign in. None showed the ballot or what was half typed. Demoting or disabling a clerk took their open desk away.
- **Forms:** typing during a slow save, going offline, two devices correcting one story, two clerks in different time zones editing the details, and a deadline passing with the page open. Typing that wasn't saved was kept, or quoted in a notice.
- **Failures:** a lost reply and a crash at each step from opening an award to a withdrawal, apart from merges and rulings. Each step happened once. Forty members nominated at once across six closings and six crashes, and a file hit its size limit. Nothing that had been accepted was lost.
- **Published counts:** sorting and searching "All works", round numbers out of range, fast stepping, right-to-left titles, and withdrawing until a place was empty.
- **The lot:** 600 three-way ties gave each of the six orders between 91 and 109 times.
- **Reminders as a way to count ballots:** the mails' ids show no sequence. The reply took about 4.6 ms whether 41, 21 or 1 were reminded, over 15 tries of each.
- **Plain HTTP, as on a local network:** it works, with eight tabs too. With six or more windows all in view, a nomination took 24 s to show, which I put down to the library.

I couldn't try a backup, since `stet deploy docker`, which makes out/backup, doesn't run with this copy of the toolchain.
