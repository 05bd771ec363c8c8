# Notes

## Open questions
- **Should punctuation just after a leading article be ignored too?** The rule ignores it before the first word, and then ignores the article. So "…The End" is filed under E, but "The …End" under its dots, after Z. Quotation marks and brackets aren't affected.

## Who may see and do what
- **A visitor** can only sign in. Nobody joins without an invitation, since a second account would be a second ballot.
- **A member** sees every award, fills in their own ballot, and reads every published count.
- **A clerk** is a member who also opens awards, sends reminders, closes nominations, merges titles, rules works out, publishes the count, withdraws works from the shortlist, and invites or disables members.
- **An admin** is a clerk who also gives out roles. They see no more of the ballots than a clerk does.

## Rules that always hold
1. Only I can see or change my ballot, and I have one for each award.
2. No ballot changes once nominations have closed, or holds more stories than the award allows.
3. The clerk sees each spelling that was written once, and no other, and never how often it was written or by whom. Neither the suggested merges nor the order of a list tells them that.
4. Only a clerk merges titles or rules on a work, and only between the close of nominations and the count. The app never merges by itself. A merge, a renaming, a separation or a ruling leaves every other work as it was. A merge joins just the spellings that its dialog showed. What a member wrote is never altered or dropped.
5. Naming a work twice, under any spellings, counts once.
6. In every round, each ballot with a surviving work gives exactly one point, in equal shares to its surviving works. No fraction is lost.
7. In every round, of the two works with the fewest points, the one on fewer ballots leaves.
8. The count stops when as many works remain as the shortlist has places.
9. Only a clerk runs an award, and it only moves forward. The sizes of its ballot and its shortlist never change.
10. Nobody sees a count before it's published, or even how many ballots there are, and only clerks see the rulings. After that every member can read all of its rounds, and it never changes. Its shortlist changes only by a withdrawal.
11. A published count, and every figure that's shown with it, comes from that award's saved ballots, each counted once, as the clerk merged and ruled on them.
12. A round needs the lot when its leaver is level with another surviving work on both points and ballots. The shortlist's page counts exactly those rounds, so where it has no note, every draw gives the same shortlist.
13. A ruled-out work is in no round, and is never a reserve. Points and leavers in every round are what they'd be, on the same draw, had nobody named it.
14. No work is ruled out or withdrawn without a clerk's reason that every member can read with the shortlist.
15. Only a clerk withdraws a work, and only one that's on the shortlist. A withdrawal changes no round, costs no other finalist their place, and is never undone.
16. The reserves are the works that left the count, with the last to leave first. Each withdrawal calls up the first of them, if any remains. A withdrawn work never returns.
17. Only a clerk sends a reminder, only while ballots can change, and never within 24 hours of that award's last. A refused reminder sends nothing, and isn't listed.
18. A reminder goes to just the members whose ballots for that award are empty at that moment, whatever their roles, apart from those who are disabled or haven't accepted their invitations. That holds even if the server restarts as it's being sent. Each mail is addressed to one member alone.
19. A reminder changes no ballot, deadline or count.
20. "Send a new link" never changes a name or a role, or touches an account that's been accepted.
21. An award that an earlier build saved opens with the same ballots, spellings, rulings, rounds, lot, finalists and reserves. Only the order of its alphabetical lists can differ.

## Other rules
- The clerk sees no titles until nominations are closed, and can't reopen them. Watching the list grow would show who named what.
- A deadline is optional, and has to be in the future when it's set. Ballots lock at that instant. Until the clerk closes nominations and sees the titles, they can still move it.
- A ballot holds 1 to 10 stories and a shortlist 1 to 20, as the clerk chooses. If fewer works are named than there are places, all are shortlisted.
- A ballot isn't a ranking, so its lines have no numbers. In a published count, the reader's own choices are marked "On your ballot".
- A clerk sends a reminder from the desk, after confirming. It's refused where the site can't send mail. One that comes too soon is told when the next can go, in UTC, rounded up to the minute.
- A reminder's subject is "Reminder: " and the award's name, with a space for any line break or other control character. It says that the member hasn't nominated yet, gives any deadline in UTC, and links to the award.
- A reminder's mail is tried again for three days, as an invitation's is. Whom it goes to and what it says are fixed when the clerk confirms, so a late one still goes to a member who has since nominated or been disabled, and has the deadline of that time.
- A reminder is accepted and listed even if everyone has nominated, since a refusal would say how many ballots there are.
- The desk lists an award's reminders at every stage, oldest first, each with its date and time. Only once the count is published does each also say how many members it went to, which includes any whose mail was never delivered. Clerks have a link to the desk at every stage.
- An invitation lasts a week. Disabling someone ends theirs, even if its mail is still waiting, and enabling them doesn't bring it back. In either case People says "invitation expired". Of one that was sent before the app recorded them, it says that it can't tell whether the link still works.
- "Send a new link" is offered beside anyone who is invited and isn't disabled, to those who may change that person. It ends the old link and gives a fresh week, and is refused where the site can't send mail. Inviting the address again by the form does that too, but also sets the form's name and role.
- A disabled member's ballot counts, since otherwise a clerk could strike out ballots.
- A spelling is a title with an optional author. Stray spaces and invisible characters are tidied away, apart from those that can shape an emoji or a script such as Persian. The empty Braille pattern, U+2800, counts as a space, and so does the null notehead, U+1D159. What's already saved stays as it was written. Any other difference, even of capitals, waits for the clerk.
- The clerk may publish with suggested merges unanswered, after a warning.
- Two works are suggested when their titles are a typo or two apart and have the same digits, or one is a long enough start or end of the other. So are two where one's title is the other's title and author together, in either order, or the other's title followed by "by" and more words. Capitals, accents, small words and punctuation in any script are ignored, and a Cyrillic or Greek letter that looks like a Latin one counts as that. Sharing an author isn't enough, and titles with no words need a mark in common.
- "Merge selected" opens its dialog with the ticked works as the table shows them at that moment. If one changes after that, the merge is refused. A work stays ticked and in view, whatever is searched for, until it's no longer listed under its name. Completing "Merge selected" clears the ticks. Cancelling changes none, and renaming leaves every other work's alone.
- "Different" is about the two names that the clerk was shown. That pair isn't suggested again while one work has the first as its name or a spelling, and another has the second.
- A work can't be given a name that another work has, or is spelled as.
- A reason is tidied like a title, and must then have 1 to 200 characters.
- A ruled-out work stays on the desk, marked with its reason, and its look-alikes are still suggested. To change the reason, the clerk reinstates it and rules it out again.
- Merging a ruled-out work with others rules out the whole, for the same reason, and the dialog says so. Works whose reasons differ at all, even in capitals, can't be merged. Renaming keeps a ruling, and separating keeps it on both parts.
- Whatever a clerk does to a work on the desk is refused if its name, its spellings or its ruling aren't as they saw them. A change that has since been undone doesn't count.
- A ballot that names only ruled-out works is spent from the start. The totals of ballots, spellings and works include everything that was named. A ruled-out work draws no lot.
- A clerk can call off an award that isn't published. Its ballots are never counted.
- Closing, calling off and publishing can't be undone. So the first two are refused if the award's details or stage have changed since the clerk saw them, and the last if its merges or rulings have.
- Among works with equal points, those on fewer ballots count as lower. If the lowest two are on equally many ballots, the one with fewer points leaves. Works that are level on both are ordered by a lot, drawn at random as the count is published, so no spelling can affect it. The shortlist therefore never grows to hold a tie. The rounds say where the lot was used.
- If any round needed the lot, a quiet note under the shortlist says how many did, out of how many, and that another draw might have given a different shortlist. It links to the latest of them, and names the work that left in it. A dead heat in the last round also gets a warning, until the work that lost it is called up.
- The shortlist is in alphabetical order, since the count doesn't rank it. Every merge is published with it.
- Wherever titles are listed alphabetically, including a table that's sorted by Work, quotation marks, apostrophes and brackets are ignored anywhere, and other punctuation before the first word. Then a leading "The", "A" or "An" is ignored. There < and > count as brackets, and a symbol such as $ or ❤ isn't punctuation. A title with nothing left comes first. Titles that are level go by their exact characters and then their authors, which says nothing about the ballots.
- The shortlist's page names the next three reserves, and lists the ruled-out works alphabetically, with their reasons. "All works" adds their spellings and ballots. A member's own ballot keeps what they wrote, and marks what was ruled out.
- A clerk withdraws a work on the shortlist's page, in a dialog that says which reserve will be called up. It's refused if the shortlist has changed since that opened. With no reserve left, the place stays empty, and the page says so.
- A called-up work is marked as one, and shows its ballots but no points. The withdrawals are listed in order, each with its date, reason and replacement. "All works" shows which were called up or withdrawn, and the final standings say that the shortlist has since changed.

## Known limits
These follow from the brief and from the owner's decisions.

- **The rounds can give a ballot away.** They never give names. But when a work that was on one ballot leaves, they show which works its share went to. That often spells out the whole ballot, as it did for 14 of 20 in a trial, so anyone who can guess who named that work learns the rest. Members are told so beside the open ballot, and under "How it works".
- **The spellings hint at counts.** Three spellings of a title tell the clerk that it was written at least three times.
- **Reminders hint at who nominated when.** Once the count is published, their numbers tell a clerk how many members had yet to nominate at each. In a small circle, or where the clerk had disabled the others, that can say whether one member had, though not what they named. Whoever runs the mail relay sees who was reminded.
- **A clerk is trusted with names, merges, rulings, withdrawals, invitations and an award's details.** Nothing prevents these:
  - They can give a work any name, even another story's, or merge works that are unrelated. Members only find out afterward, under "All works".
  - They can rule out or withdraw any work, and they withdraw knowing which reserve is next. Members can read each reason, but nothing checks that it's true.
  - They can invite a second address of their own, or disable a member before that member nominates. Members can't see the list of people.
  - They can rename an award or change what may be nominated after ballots are in, and nobody is told.
- **Nothing that's published can be corrected.** That includes a mistaken ruling or withdrawal, and its reason. A reserve that isn't eligible stays in line, and can be withdrawn once it's called up.
- **One person can have two ballots.** A member can't change their address, so one who is disabled and invited afresh during an award has two. A false account's ballot can't be removed.
- **A disabled or demoted admin's invitations still work.**
- **A late reminder can arrive after its award has closed or been called off.**
- **A mail that the relay refuses outright isn't tried again, and no clerk is told.** If it was an invitation, People says "invited" until its week is up.
- **Tidying makes a few emoji plain,** such as ‼️ and ↔️.
- **The first admin's address needs an accented domain in its "xn--" form.** So ADMIN_EMAIL has to be admin@xn--mller-kva.de, and not admin@müller.de.
