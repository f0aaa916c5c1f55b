# Notes

## Open questions
- **When did an invitation from an earlier release expire?** Stet's accounts don't say, and those releases saved no date. So it counts as expired a week after that address was *first* invited. If it was sent again since, its link still works for its own week. But if its person creates an account instead of using the link, they join as a member, and an admin has to give them the role. Invitations from this release on have their own dates.

### Settled by the owner
- **May an exhibitor post a retired pitch's words again?** No, since a buyer who has it would get the same pitch twice. A copy needs a change to its headline or text.
- **How does a lead name its pitch?** By the headline alone, even if two pitches share it.
- **Does a pitch get its reach back when a lowered cap is raised?** Not if it was saved under that cap. It keeps the reach that its form showed.
- **What does the Catalog say of a pitch whose ranking has been emptied?** "Live", since that ranking is secret.
- **Can a person's name be changed after they've joined?** No.
- **May a round's results hint at a ranking, or at its shares?** Yes, even to an organizer who arranges for that, as by disabling the other buyers. The Catalog keeps its counts, which organizers need. No ranking is shown, and nothing depends on someone else's until a round has used it.
- **Does a renewed mark bring its note back?** Yes.
- **How many people may share a network address,** such as a hall's Wi-Fi? About 3,000 an hour can join from one, and as many can ask to reset a password.
- **Is a pitch's reach for a round, or for the whole show?** For a round, like an inbox's limit. A pitch can reach that many new buyers each day.
- **When is a pitch a repeat?** When it's the same exhibitor's, in the same words. That means that the headline and text, run together, match once capitals, all spacing and invisible characters are ignored. Dotted and dotless i count as one letter. One with a different letter, accent, digit or punctuation mark is new, and only the quota limits those. Twins that were posted before this rule are still both delivered, and can be edited in any way that leaves their text alone or makes them differ.
- **Who sets the two limits?** Each buyer sets their own, from 0 to 10. Each exhibitor sets a pitch's reach, under a cap that the organizer sets.
- **May the organizer run two rounds in a day?** No, since a buyer could then get twenty pitches.
- **May the time zone change once rounds have run?** Yes, so that a wrong one can be corrected, and earlier rounds' dates follow it. But a zone is refused if two of them would then share a date, so a show that ran rounds either side of one zone's midnight can't move to most others.
- **Who vouches for a buyer or an exhibitor?** Nobody, beyond a confirmed email address. An organizer can disable an account, or make the show invitation-only.
- **Is the organizer shown rankings?** No. "Nobody" includes them.
- **How much may a result give away?** A buyer who marks a pitch shows its exhibitor that they shop for its category, and a buyer who gets a pitch can tell that it ranks their kind.
- **How large a show must it run?** A round has 60 seconds and 2 GB, or it fails and saves nothing. If nearly everyone wants everyone, that's enough for 10,000 buyers and 6,000 pitches, but not for 16,000 and 10,000. More would need a matching that doesn't list every eligible pair.

## Rules that must always hold
### Rounds
1. No round gives a buyer more pitches than their inbox limit.
2. No round sends a pitch to more buyers than its reach.
3. No buyer gets the same pitch twice. So an exhibitor can't post the same words twice, whatever their capitals, spacing, invisible characters or category, even after retiring the first.
4. A buyer only gets a pitch that's *eligible*: they ranked its category, it ranks their kind, they haven't had it before, it isn't paused or retired, and neither account is disabled.
5. An eligible buyer and pitch are never left apart when each has room, or prefers the other to one of its matches in that round. A pitch prefers the kind that it ranks higher. A buyer sets the match aside, and judges each of the two as an addition to the rest of that round's inbox. A pitch is an *extra* if the rest already fills its category's share. They prefer, in this order:
   - the one that isn't an extra;
   - the one whose category they ranked higher;
   - the one whose exhibitor has fewer pitches of that category in the rest.
6. Only an organizer starts a round, and at most one a day: no two rounds have the same date, even after a change of time zone. No new round starts less than 8 hours after the one before. A round is never changed afterward. Other people's use of the show never costs it a round, and each of their saves counts wholly before the round or wholly after it.

### Who may see and do what
7. Nobody sees another person's rankings, and only their owner changes them. A buyer's shares are part of their ranking.
8. A **buyer** gives their company, kind and inbox limit, ranks categories and gives each a share. They see their own inbox, and only they can mark what's in it.
9. An **exhibitor** posts, edits, pauses and retires their own pitches. They see how many buyers each one reached, but only learn who a buyer is once that buyer marks it as interesting. They can't tell a pass from no answer.
10. An **organizer** sets up the show, starts rounds, sees the pitches and the totals, and manages accounts. They can't read anyone else's inbox or leads.
11. Nobody is both a buyer and an exhibitor. Nobody becomes both an organizer and an exhibitor, in either order: an organizer can't join that side, and an exhibitor's role can't be raised, even while they're disabled.
12. A pitch that a buyer has received is never reworded or deleted, and the company on it never changes.
13. A **visitor** sees only the show's name.
14. Only its own exhibitor retires a pitch, and that's for good. No later round delivers it, and it can't be edited, paused, resumed or deleted.
15. Nobody posts a pitch that takes them over the show's allowance, leaving out those that they've retired.
16. Nobody gets an account without showing that the address is theirs, or a role from an expired invitation.

## Other rules that a user would notice
- Pitches make the offers. Where a side prefers neither, as between two buyers of one kind, a fresh lottery decides.
- A *share* is a whole number from 1 to 10: how many of a category's pitches the buyer wants in a round before the others have their turn. A save with any other number is refused whole. Shares needn't add up to the inbox limit.
- A share isn't a cap, so a buyer under their limit has room for an extra. Earlier rounds count toward neither a share nor an exhibitor's pitches.
- A category's share starts at 2 whenever it's added to the ranking, moves with it, and goes when it's dropped or removed. One that was ranked before there were shares has 10.
- The buyer's form previews a day with plenty on offer. Going down the ranking, each category takes its share until the limit is used up, and any room left goes to the first. It names each category that would get none. While a share is out of range, it asks for that to be mended instead.
- "Spread evenly" divides the inbox limit among the ranked categories. Any remainder goes one each to the highest ranked, and no share falls below 1. It only fills in the form.
- Whatever is left out of a ranking isn't wanted at all. A ranking needs at least one entry when it's saved.
- A form with a ranking asks before it's left unsaved. An unsaved ranking isn't kept on the device, and nor are its shares.
- A day ends at midnight in the show's time zone, which starts as UTC.
- The 8 hours are elapsed time, whatever happens to the zone or its clocks, and exactly 8 is enough. Rounds that were saved closer together stay.
- While it's too early, the refusal and the Rounds screen give the date and time from which a round can start, in the show's zone and rounded up to the minute. An open screen enables its button within a minute of then.
- While a round is being drawn, a save that it goes by is refused, with a request to try again after it. That's any change to a pitch, a buyer's profile or ranking, the show's settings, a role, or who is disabled. Signing in, creating an account, marks, notes, booths and the lists work as usual. If the round fails, the refusals last until its 60 seconds are up, it's started again and saved, or the server restarts.
- A round's date, and its 8 hours, go by when it was started and not by when it was saved.
- A round can't start until one buyer is taking pitches and one pitch is live. It uses up the day even if it delivers nothing.
- Each exhibitor may post 3 pitches besides those that they've retired, and a reach may be up to 50, unless the organizer changes those. A lower cap on reach applies to the pitches that are already posted, but a lower quota doesn't.
- Text that would make a pitch's card taller than about a screen scrolls inside it.
- A delivered pitch can still be paused, and given a new ranking or reach. It shows its exhibitor's current booth number, and its category's current name.
- Only a pitch that a buyer has received can be retired, paused or not, and the page asks first. Each exhibitor may retire two in a show, and a third is refused with the reason. Retiring the same one again changes nothing.
- A retired pitch is left out of the next round's figures. Buyers who have it keep it, and their marks and notes still become leads. It still fixes its exhibitor's company, and keeps its category in use.
- The Pitches screen leaves retired pitches out of its count, and lists them last, labeled "Retired" and with their counts. While there's room for another pitch, each has "Post a copy", which fills in a new pitch's form with its headline, text, category, ranking and reach. The form says that the headline or the text has to change, and the new pitch's counts start at 0.
- An exhibitor's company is fixed, exactly as it's saved, once any of their pitches has been delivered. That makes a typo permanent. A save that changes it is refused whole, but the booth number alone can always change.
- Both booth forms warn that the company will be fixed. Afterward its field is locked, and says why. A new name that was typed before the round stays there until its save is refused.
- A buyer can change a mark at any time. The lead and its note go when they do, though the exhibitor may have seen or downloaded them.
- An inbox is in the order of the buyer's current ranking, and each day counts its pitches by category in that order. Its days are newest first. An open one gets a new round's tab within 20 seconds, but stays on the day that it's showing.
- A printed shortlist has no buttons, and gives the pitch and its note the widest column. A word is only broken if it's wider than its column.
- Disabling an account keeps it out of later rounds. What it has already sent or marked stays. The Catalog shows "Exhibitor disabled" for each of its pitches, paused or not, until it's enabled. A retired one always shows "Retired".
- A list has up to 40 categories or kinds, with no two names alike, by the same test as a repeated pitch. Lookalikes that were saved before that stay, and can be renamed. A name that a pitch or a buyer has can only be renamed. Removing any other drops it from every ranking.
- An invitation expires a week after it was last sent. If anyone may join, its person can then create an account like anyone else, as a member and under the name that they give. The expired invitation leaves People once they've given the right code, even if their password is then refused.
- Nobody can create an account at an invitee's address while that invitee is disabled. Enabling them doesn't bring their link back, so until their week is up they need a new invitation.
- Someone can change sides as long as they have no pitch and haven't received one.
- An organizer may be a buyer. One who was already an exhibitor stays both until an admin makes them a member, and their role can always be lowered.
