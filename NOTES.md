# Notes

## Open questions
- **Can a work be ruled out, or withdrawn by its author?** Not today. The clerk can merge and name works, and can't remove one.

## Who may see and do what
- **A visitor** can only sign in. Nobody joins without an invitation, since a second account would be a second ballot.
- **A member** sees every award, fills in their own ballot, and reads every published count.
- **A clerk** is a member who also opens awards, closes nominations, merges titles, publishes the count, and invites or disables members.
- **An admin** is a clerk who also gives out roles. They see no more of the ballots than a clerk does.

## Rules that always hold
1. Only I can see or change my ballot, and I have one for each award.
2. No ballot changes once nominations have closed, or holds more stories than the award allows.
3. The clerk sees each spelling that was written once, and no other, and never how often it was written or by whom.
4. Only a clerk merges titles, and only between the close of nominations and the count. A merge, a renaming or a separation leaves every other work as it was. A merge joins just the spellings that its dialog showed. What a member wrote is never altered or dropped.
5. Naming a work twice, under any spellings, counts once.
6. In every round, each ballot with a surviving work gives exactly one point, in equal shares to its surviving works. No fraction is lost.
7. In every round, of the two works with the fewest points, the one on fewer ballots leaves.
8. The count stops when as many works remain as the shortlist has places.
9. Only a clerk runs an award, and it only moves forward. The sizes of its ballot and its shortlist never change.
10. Nobody sees a count before it's published, or even how many ballots there are. After that every member can read all of its rounds, and it never changes.
11. A published count, and every figure that's shown with it, comes from that award's saved ballots, each counted once, as the clerk merged them.
12. A round needs the lot when its leaver is level with another surviving work on both points and ballots. The shortlist's page counts exactly those rounds, so where it has no note, every draw gives the same shortlist.

## Other rules
- The clerk sees no titles until nominations are closed, and can't reopen them. Watching the list grow would show who named what.
- A deadline is optional, and has to be in the future when it's set. Ballots lock at that instant. Until the clerk closes nominations and sees the titles, they can still move it.
- A ballot holds 1 to 10 stories and a shortlist 1 to 20, as the clerk chooses. If fewer works are named than there are places, all are shortlisted.
- A ballot isn't a ranking, so its lines have no numbers. In a published count, the reader's own choices are marked "On your ballot".
- A disabled member's ballot counts, since otherwise a clerk could strike out ballots.
- A spelling is a title with an optional author. Stray spaces and invisible characters are tidied away, apart from those that can shape an emoji or a script such as Persian. Any other difference, even of capitals, waits for the clerk.
- The app suggests merges, and never makes one. The clerk may publish with suggestions unanswered, after a warning.
- "Merge selected" opens its dialog with the ticked works as the table shows them at that moment. If one changes after that, the merge is refused. A work stays ticked and in view, whatever is searched for, until it's no longer listed under its name.
- "Different" is about the two names that the clerk was shown. That pair isn't suggested again while one work has the first as its name or a spelling, and another has the second.
- A work can't be given a name that another work has, or is spelled as.
- A clerk can call off an award that isn't published. Its ballots are never counted.
- Closing, calling off and publishing can't be undone. So the first two are refused if the award's details or stage have changed since the clerk saw them, and the last if its merges have.
- Among works with equal points, those on fewer ballots count as lower. If the lowest two are on equally many ballots, the one with fewer points leaves. Works that are level on both are ordered by a lot, drawn at random as the count is published, so no spelling can affect it. The shortlist therefore never grows to hold a tie. The rounds say where the lot was used.
- If any round needed the lot, a quiet note under the shortlist says how many did, out of how many, and that another draw might have given a different shortlist. It links to the latest of them, and names the work that left in it. A dead heat in the last round also gets a warning.
- The shortlist is in alphabetical order, since the count doesn't rank it. A leading "The", "A" or "An" is ignored. Every merge is published with it.

## Known limits
These follow from the brief and from the owner's decisions.

- **The rounds can give a ballot away.** They never give names. But when a work that was on one ballot leaves, they show which works its share went to. That often spells out the whole ballot, as it did for 14 of 20 in a trial, so anyone who can guess who named that work learns the rest. Members are told so beside the open ballot, and under "How it works".
- **The spellings hint at counts.** Three spellings of a title tell the clerk that it was written at least three times.
- **A clerk is trusted with names, merges, invitations and an award's details.** Nothing prevents these:
  - They can give a work any name, even another story's, or merge works that are unrelated. Members only find out afterward, under "All works".
  - They can invite a second address of their own, or disable a member before that member nominates. Members can't see the list of people.
  - They can rename an award or change what may be nominated after ballots are in, and nobody is told.
- **One person can have two ballots.** A member can't change their address, so one who is disabled and invited afresh during an award has two. A false account's ballot can't be removed.
