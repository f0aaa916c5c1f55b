# Notes

## Rules that must always hold
### Rounds
1. No round gives a buyer more pitches than their inbox limit, or sends a pitch to more buyers than its reach. Both limits are for one round, and not for the whole show.
2. No buyer gets the same pitch twice. So an exhibitor can't have two pitches in *the same words*, even in different categories or after retiring the first. Two texts are in the same words if they match once capitals, all spacing and invisible characters are ignored, and dotted and dotless i count as one letter. Any other difference in a letter, accent, digit or punctuation mark makes new words. A pitch's headline and text are run together for this.
3. A buyer only gets a pitch that's *eligible*: they ranked its category, it ranks their kind, they haven't had it before, it isn't paused or retired, and neither account is disabled.
4. An eligible buyer and pitch are never left apart when each has room, or prefers the other to one of its matches in that round. A pitch prefers the kind that it ranks higher. A buyer sets the match aside, and judges each of the two as an addition to the rest of that round's inbox. A pitch is an *extra* if the rest already fills its category's share. They prefer, in this order:
   - the one that isn't an extra;
   - the one whose category they ranked higher;
   - the one whose exhibitor has fewer pitches of that category in the rest.
5. Only an organizer starts a round. It needs a new date in the show's time zone, and at least 8 hours of elapsed time since the round before. Both go by when a round was started, and not by when it was saved. No change of time zone puts two rounds on one date.
6. A round is never changed once it's saved. Other people's use of the show never costs it a round, and each of their saves counts wholly before the round or wholly after it.

### Pitches
7. Nobody posts a pitch that takes them over the show's allowance, leaving out those that they've retired.
8. A pitch that a buyer has received is never reworded or deleted, and the company on it never changes.
9. Only its own exhibitor *retires* a pitch, only once a buyer has received it, and at most two in a show. That's for good: no later round delivers it, and it can't be edited, paused, resumed or deleted. Buyers who have it keep it, and their marks and notes still become leads.

### Who may see and do what
10. Nobody sees another person's rankings, not even an organizer, and only their owner changes them. A buyer's shares are part of their ranking. Nothing depends on someone else's ranking until a round has used it. After that, its deliveries, marks and totals may hint at one, even to an organizer who arranges for that.
11. A **buyer** gives their company, kind and inbox limit, ranks categories and gives each a share. They see their own inbox, and only they can mark what's in it.
12. An **exhibitor** posts, edits and pauses their own pitches, and sets each one's reach. They see how many buyers each one reached, but only learn who a buyer is once that buyer marks it as interesting. They can't tell a pass from no answer.
13. An **organizer** sets up the show, sees the pitches and the totals, and manages accounts. They can't read anyone else's inbox or leads.
14. A **visitor** sees only the show's name.
15. Nobody is both a buyer and an exhibitor. Nobody becomes both an organizer and an exhibitor, in either order: an organizer can't join that side, and an exhibitor's role can't be raised, even while they're disabled.
16. Nobody gets an account without showing that the address is theirs, or a role from an expired invitation.

## Other rules that a user would notice
### Rounds
- Pitches make the offers. Where a side prefers neither, as between two buyers of one kind, a fresh lottery decides.
- A round can't start until one buyer is taking pitches and one pitch is live. It uses up the day even if it delivers nothing.
- A day ends at midnight in the show's time zone, which starts as UTC. If the zone is corrected, earlier rounds' dates follow it.
- While it's too early for a round, the refusal and the Rounds screen give the date and time from which one can start, in the show's zone and rounded up to the minute. An open screen enables its button within a minute of then.
- While a round is being drawn, a save that it goes by is refused, with a request to try again after it. That's any change to a pitch, a buyer's profile or ranking, the show's settings, a role, or who is disabled. Signing in, creating an account, invitations, marks, notes, booths and the lists work as usual. A start that's refused holds up nothing. If the round fails later, the refusals last until its 60 seconds are up, it's started again and saved, or the server restarts.

### Rankings and lists
- Whatever is left out of a ranking isn't wanted at all. A ranking needs at least one entry when it's saved.
- A form with a ranking asks before it's left unsaved. An unsaved ranking isn't kept on the device, and nor are its shares.
- A list has up to 40 categories or kinds, and no two of its names are in the same words. A name that a buyer or a pitch has, even a retired one, can only be renamed. Removing any other drops it from every ranking, and adding it again doesn't put it back.

### Buyers
- An inbox limit is from 0 to 10.
- A *share* is a whole number from 1 to 10: how many of a category's pitches the buyer wants in a round before the others have their turn. A save with any other number is refused whole. Shares needn't add up to the inbox limit, and aren't caps, so a buyer under their limit has room for an extra.
- A category's share starts at 2 whenever it's added to the ranking, moves with it, and goes when it's dropped or removed. One that was ranked before there were shares has 10.
- The buyer's form previews a day with plenty on offer. Going down the ranking, each category takes its share until the limit is used up, and any room left goes to the first. It names each category that would get none. While a share is out of range, it asks for that to be mended instead.
- "Spread evenly" divides the inbox limit among the ranked categories. Any remainder goes one each to the highest ranked, and no share falls below 1. It only fills in the form.
- An inbox is in the order of the buyer's current ranking, and each day counts its pitches by category in that order. Its days are newest first. An open one gets a new round's tab within 20 seconds, but stays on the day that it's showing.
- A buyer can change a mark at any time. The lead and its note go when they do, though the exhibitor may have seen or downloaded them, and both come back if the mark does. A lead shows the buyer's current company and kind.
- A printed shortlist has no buttons, and gives the pitch and its note the widest column. A word is only broken if it's wider than its column.

### Exhibitors
- The allowance is 3 pitches and the cap on reach is 50, unless the organizer changes those. A lower allowance leaves the pitches that are already posted. A lower cap applies to them while it lasts, but a pitch that's edited meanwhile keeps the reach that its form showed.
- Text that would make a pitch's card taller than about a screen scrolls inside it.
- A delivered pitch can still be paused, and given a new ranking or reach. It shows its exhibitor's current booth number, and its category's current name.
- The page asks before it retires a pitch, which may be a paused one. Retiring it again changes nothing, and a third is refused with the reason. It's left out of the next round's figures and the Pitches screen's count, and is listed last there, labeled "Retired" and with its counts.
- While there's room for another pitch, a retired one has "Post a copy", which fills in a new pitch's form with its headline, text, category, ranking and reach. The form says that the headline or the text has to change, and the new pitch's counts start at 0.
- An exhibitor's company is fixed, exactly as it's saved, once any of their pitches has been delivered. Both booth forms warn of that, and afterward its field is locked and says why. A save that changes it is refused whole, and a name that was typed before the round stays in the field until then. The booth number alone can always change.
- The Catalog shows the first of these that fits a pitch: "Retired", "Exhibitor disabled", "Paused" or "Live". One whose ranking has been emptied is still "Live", since that ranking is secret.

### Accounts
- Nobody vouches for a buyer or an exhibitor, beyond a confirmed email address. A person's name can't be changed once they've joined.
- About 3,000 people an hour can join from one network address, such as a hall's Wi-Fi, and as many can ask to reset a password.
- Someone can change sides as long as they have no pitch and haven't received one.
- An organizer may be a buyer. One whom an earlier release let exhibit can always have their role lowered.
- Disabling an account keeps it out of later rounds. What it has already sent or marked stays.
- An invitation expires a week after it was last sent. One that an earlier release saved has no date, and counts from when its address was first invited, though a link that was sent again since works for its own week.
- If anyone may join, someone whose invitation has expired can create an account like anyone else, as a member and under the name that they give. The invitation leaves People once they've given the right code, even if their password is then refused.
- Withdrawing an invitation ends its link and frees its address at once. An account that may be in use can't be withdrawn.
- Nobody can create an account at an invitee's address while that invitee is disabled. Enabling them doesn't bring their link back, so until their week is up they need a new invitation.
