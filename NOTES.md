# Notes

## Rules that always hold
1. **Roles.** Nobody joins without an invitation, since a second account would be a second ballot. Every member can see every award. Only a clerk runs an award, sends reminders, merges, rules, withdraws, and invites or disables members. An admin is a clerk who also gives out roles, and sees no more of the ballots.
2. **Awards.** An award only moves forward, and the sizes of its ballot and its shortlist never change.
3. **Ballots.** A member has one ballot for each award, which only they can see or change. It holds no more stories than the award allows, and never changes once nominations have closed.
4. **Secrecy.** The clerk sees each spelling that was written once, and no other. Nothing, not even a suggestion or the order of a list, tells them how often it was written or by whom. Until a count is published, nobody sees it or how many ballots there are, and only clerks see the rulings.
5. **Merges and rulings** are made only between the close of nominations and the count, and never by the app itself. A merge joins just the spellings that its dialog showed. A merge, a renaming, a separation or a ruling leaves every other work as it was, and never alters or drops what a member wrote.
6. **The count** is as SPEC.md gives it. In every round, each ballot with a surviving work gives exactly one point, in equal shares, and of the two works with the fewest points, the one on fewer ballots leaves. Naming a work twice counts once. The count stops when as many works remain as the shortlist has places.
7. **A published count** never changes, and every member can read all of its rounds. It and every figure that's shown with it come from that award's saved ballots, each counted once, as the clerk merged and ruled on them.
8. **The lot.** A round needs the lot when its leaver is level with another surviving work on both points and ballots. The shortlist's page counts exactly those rounds, so where it has no note, every draw gives the same shortlist.
9. **A ruled-out work** is in no round, and is never a reserve. Points and leavers are what they'd be, on the same draw, had nobody named it.
10. **A withdrawal** is the only way that a shortlist changes. It takes one work off the shortlist for good, and calls up the first reserve, if any remains. It changes no round, and costs no other finalist their place. The reserves are the works that left the count, with the last to leave first.
11. **Reasons.** No work is ruled out or withdrawn without a reason that every member can read with the shortlist.
12. **A reminder** is sent only while ballots can change, and never within 24 hours of that award's last. It goes to just the members whose ballots are empty at that moment, whatever their roles, apart from those who are disabled or haven't accepted their invitations. That holds even across a restart. Each mail is addressed to one member alone. A refused reminder sends nothing, and isn't listed.
13. **"Send a new link"** never changes a name or a role, or touches an account that's been accepted.
14. **Saved data** from any earlier build opens with the same ballots, spellings and results.

## Other rules

### People
- An invitation lasts a week. Disabling someone ends theirs for good, even if its mail is still waiting. In either case People says "invitation expired". Of one that was sent before the app recorded them, it says that it can't tell whether the link still works.
- "Send a new link" is offered beside anyone who is invited and isn't disabled, to those who may change that person. It ends the old link and gives a fresh week. Inviting the address again by the form does that too, but also sets the form's name and role. Deleting an invitee ends their link and frees their address.
- An invitation, a new link or a reminder is refused where the site can't send mail. If its mail can't be delivered, that's tried again for three days.
- A disabled member's ballot counts, since otherwise a clerk could strike out ballots.

### Awards and ballots
- A ballot holds 1 to 10 stories and a shortlist 1 to 20, as the clerk chooses. If fewer works are named than there are places, all are shortlisted.
- A deadline is optional, and has to be in the future when it's set. Ballots lock at that instant, but the clerk can still move it until they close nominations.
- The clerk sees no titles until nominations are closed, since watching the list grow would show who named what.
- A clerk can call off an award that isn't published. Its ballots are never counted.
- Closing, calling off and publishing can't be undone. So the first two are refused if the award's details or stage have changed since the clerk saw them, and the last if its merges or rulings have.
- A ballot isn't a ranking, so its lines have no numbers. It warns of two titles that look alike, going by fewer likenesses than the desk does.
- Stray spaces and invisible characters are tidied out of a title, an author or a reason as it's saved, apart from those that can shape an emoji or a script such as Persian. The blank symbols U+2800 and U+1D159 count as spaces. Any other difference between spellings, even of capitals, waits for the clerk. A reason must then have 1 to 200 characters.

### Reminders
- A clerk confirms a reminder on the desk. It's accepted even if everyone has nominated, since a refusal would say how many ballots there are. One that comes too soon is told when the next can go, in UTC, rounded up to the minute.
- Its subject is "Reminder: " and the award's name, with a space for any control character. It says that the member hasn't nominated yet, gives any deadline in UTC, and links to the award.
- The desk, which clerks can reach at every stage, lists the reminders' dates and times, oldest first. Once the count is published, each also says how many members it went to, whether or not their mail was delivered.

### The desk
- Two works are suggested when their titles are a typo or two apart and have the same digits, or one is a long enough start or end of the other. So are two where one's title is the other's title and author together, in either order, or the other's title followed by "by" and more words. Capitals, accents, small words and punctuation in any script are ignored, and a Cyrillic or Greek letter that looks like a Latin one counts as that. Sharing an author isn't enough, and titles with no words need a mark in common.
- The desk shows twelve suggestions at a time. The clerk may publish with some unanswered, after a warning.
- "Different" is about the two names that the clerk was shown. That pair isn't suggested again while one work has the first as its name or a spelling, and another has the second.
- A work stays ticked and in view, whatever is searched for, until the clerk unticks it, completes "Merge selected", or it's no longer listed under its name.
- Whatever a clerk does to a work is refused if its name, its spellings or its ruling aren't as they saw them, which for a dialog is when it opened. A change that has since been undone doesn't count.
- A work can't be given a name that another work has, or is spelled as.
- A ruled-out work stays on the desk with its reason, and is still suggested. Its ruling goes with it through a renaming, to both parts of a separation, and to the whole of a merge, whose dialog says so. Works whose reasons differ at all can't be merged. To change a reason, the clerk reinstates the work and rules it out again.

### The results
- Among works with equal points, those on fewer ballots count as lower. If the lowest two are on equally many ballots, the one with fewer points leaves. Works that are level on both go by the lot, which is drawn at random as the count is published. So no spelling can affect a tie, and the shortlist never grows to hold one.
- The rounds say where the lot was used. A note under the shortlist says how many needed it, out of how many, and links to the latest and names its leaver. It says that another draw might have given a different shortlist, without working out whether one would. A dead heat in the last round also gets a warning, until the work that lost it is called up.
- The shortlist is in alphabetical order, since the count doesn't rank it. Its page names the next three reserves, and lists the ruled-out works alphabetically. "All works" has every work's spellings and ballots. The reader's own choices are marked "On your ballot", and their ballot keeps what they wrote, and marks what was ruled out.
- The totals of ballots, spellings and works include what was ruled out. A ruled-out work draws no lot, and a ballot that names nothing else is spent from the start.
- A clerk withdraws a work on the shortlist's page, in a dialog that says which reserve will be called up. It's refused if the shortlist has changed since that opened. The page lists the withdrawals in order, with their dates, reasons and replacements, and says if a place is empty. A called-up work is marked, and shows its ballots but no points. "All works" marks both kinds, and the final standings say that the shortlist has since changed.
- Alphabetical order, in any list or Work column, ignores quotation marks, apostrophes and brackets anywhere, and other punctuation before the first word. It then ignores a leading "The", "A" or "An", but not punctuation just after that. So "…The End" is filed under E, and "The …End" after Z. Here < and > are brackets, and a symbol such as $ or ❤ isn't punctuation. A title with nothing left comes first, and titles that are level go by their exact characters and then their authors.

## Known limits
These follow from the brief and from the owner's decisions.

- **The rounds can give a ballot away.** They never give names. But when a work that was on one ballot leaves, they show which works its share went to. That often spells out the whole ballot, as it did for 14 of 20 in a trial, so anyone who can guess who named that work learns the rest. Members are told so beside the open ballot, and under "How it works".
- **The spellings hint at counts.** Three spellings of a title tell the clerk that it was written at least three times.
- **Reminders hint at who nominated when.** Once the count is published, their numbers tell a clerk how many members had yet to nominate at each. In a small circle, or where the clerk had disabled the others, that can say whether one member had, though not what they named. Whoever runs the mail relay sees who was reminded.
- **A clerk is trusted.** Nothing prevents these:
  - They can give a work any name, even another story's, or merge works that are unrelated. Members only find out afterward, under "All works".
  - They can rule out or withdraw any work, and they withdraw knowing which reserve is next. Nothing checks that a reason is true.
  - They can invite a second address of their own, or disable a member before that member nominates. Members can't see the list of people.
  - They can rename an award or change what may be nominated after ballots are in, and nobody is told.
- **Nothing that's published can be corrected.** That includes a mistaken ruling or withdrawal, and its reason. A reserve that isn't eligible stays in line, and can be withdrawn once it's called up.
- **One person can have two ballots.** A member can't change their address, so one who is disabled and invited afresh during an award has two. A false account's ballot can't be removed.
- **A disabled or demoted admin's invitations still work.**
- **A late reminder can be out of date.** Whom it goes to and what it says are fixed when the clerk confirms. So it can reach a member who has since nominated or been disabled, give an old deadline, or arrive after its award has closed or been called off. A crash can also send one twice, with the same id, which many mailboxes hide.
- **A mail that the relay refuses outright isn't tried again, and no clerk is told.** If it was an invitation, People says "invited" until its week is up.
- **Tidying makes a few emoji plain,** such as ‼️ and ↔️.
- **The first admin's address needs an accented domain in its "xn--" form.** So ADMIN_EMAIL has to be admin@xn--mller-kva.de, and not admin@müller.de.
