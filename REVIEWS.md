# Reviews

## 2027-01-09, of 11f4769 (after retiring)

### Bugs, worst first

**1. A large show's round is thrown away if anyone else saves or signs in while it runs.**
- *Input.* 10,000 buyers and 6,000 pitches, with 40 categories and 40 kinds, where everyone ranks 38. On a quiet server that round is saved after 13 seconds. Start it, and a second later have one person sign in, or one exhibitor pause a pitch.
- *Right answer.* The round is saved, and the other person waits. NOTES.md gives a round 60 seconds, and says that's enough for a show of this size. README.md said that other saves wait while it runs.
- *What it did.* The other call went through after 10 seconds. The round ran to its end, answered 503, "A service that this site needs isn't available", and delivered nothing. The log says "a change wasn't saved, because it took more than 10 s and other writers that were waiting went first".
- *On the page.* With one exhibitor pausing and resuming a pitch throughout, "Start round 1" failed three times out of three, with "This may or may not have been saved". The page retries, so that was ten lost rounds in two minutes, and each held up that exhibitor's save for about 10 seconds. So a show of that size gets no round while people are using it.
- *To repeat it.* In test/big_show.py, make the lists `range(1, 41)` and `range(41, 81)`, sample 38 of each, and sign a buyer in from a `threading.Timer` half a second into the round. Run it with BUYERS=10000 and EXHIBITORS=2000. With the script's own lists, the round took 8.6 seconds here and was saved. But README.md gives 8 to 11 seconds for those, and three times that on slower machines.

**2. A buyer gets the same pitch twice if a space is added to it.**
- *Input.* Eve posts "Gouda" with the text "50% off today.", and again with "50 % off today.". Another exhibitor posts the headlines "新鲜奶酪" and "新鲜 奶酪" with one text.
- *Right answer.* Each second post is refused. Rule 3 says that an exhibitor can't post the same words twice, "whatever their capitals, spacing or category".
- *What it did.* It accepted all four, and round 1 put all four in Ann's inbox. Once Gouda was retired, it also accepted "50% off today ." and the first text with a zero-width space after it, which looks just the same. Likewise, "IŞIK" passes as a new pitch beside "Işık", though only the capitals differ.

### For the owner to decide
- **An unchanged copy of a retired pitch is refused,** though the ticket says "as though they had never posted the retired one". So a product that's back in stock can't be pitched in its old words, even to buyers who never had them. This is NOTES.md's open question.
- **Leads don't tell apart two pitches with one headline,** which "Post a copy" invites. Ann marked both of Eve's Goudas, and the download had two identical rows. Nothing says which is for the retired one.
- **A cap on reach that's lowered for a while can stick.** The organizer lowers it from 50 to 5, Eve changes only Gouda's ranking, and the cap goes back to 50. Her other pitches get their reach back, but Gouda stays at 5.
- **Removing a kind can empty a pitch's ranking.** The pitch then reaches nobody. Its exhibitor's card is meant to say "Needs a ranking", but the Catalog says "Live".
- **An organizer can learn which categories a buyer ranks.** They exhibited from a second account, posted in each category, disabled the other buyer and ran a round. The Catalog's counts then gave Ann's categories. README.md names both gaps, and the owner has accepted the hint from a round's results.

### What else was tried, with no fault found
- *Retiring and copies,* in scenes and in Chromium: a double click, a third retirement, a lost reply, a reload, Back, and posting copies until there's no room.
- *Forms:* a round that delivers a pitch while it's being reworded, a ranking edited on two devices, and marks made offline.
- *Accounts:* a visitor and a buyer at leads.csv, staff acting on an admin's invitation, inviting or joining with a taken address, an exhibitor's address as ADMIN_EMAIL, and 3,000 sign-ins and 400 wrong passwords from shared addresses.
- *Odd text:* formulas and Chinese in leads.csv, booth order, and the browser's knowledge of all 598 time zones. A pass doesn't wake an exhibitor's open page.
- *The show in bug 1:* two starts at once save one round, a kill in mid-round saves nothing and the round can be run again, a retirement survives a restart, and a data file that's cut short is refused. With 2,000 exhibitors following changes, all 4,735 marks became leads, and none took over a quarter of a second.

A second day's round at that size wasn't tried.

## 2027-01-09, of 32b5715 (a second look at the same code)

This looked where the review above didn't, and found two small bugs. Neither loses data or gives anything away. The code hasn't changed, so the two above still stand, and they matter more.

### Bugs, worst first

**1. A list can have two names that look exactly the same.**
- *Input.* Under Setup, with "Wine and spirits" on the list, add it again with two spaces after "Wine". A no-break space there, as pasted text may have, does the same.
- *Right answer.* It's refused, as " wine and spirits " is. NOTES.md says that a list has "no two names alike".
- *What it did.* It accepted both. Setup and a buyer's form then showed "Wine and spirits" for each, with nothing to tell them apart. Ann ranked the first, an exhibitor posted in the second, and that pitch reached nobody. Once each has a pitch, neither can be removed.

**2. A printed shortlist has its pitches and notes at about one word to a line.**
- *Input.* Ann marks ten pitches with the headline "Award-winning farmhouse Gouda, matured for eighteen months". On each she writes "I'll come by at 2. Please bring the wholesale price list." She prints her shortlist from Chromium, on A4.
- *Right answer.* A list that's easy to read on the show floor, with the most room for the longest text. In a window 1,024 pixels wide, each row takes about four lines.
- *What it did.* The Pitch column was the narrowest, beside an Exhibitor column that was mostly blank. Each row took 12 lines, and the ten took three pages, on Letter too. With a category named "Artisan cheese, butter and dairy produce", words broke in the middle, as in "minimu" and "m", and two rows with long notes took two pages. No text was missing.

### For the owner to decide
- **An invitation that has expired keeps its person out of a show that anyone may join.** Zo was invited, and tried to create an account eight days later. She gave the mailed code, and was refused and told to ask for a new invitation. So a buyer who was invited weeks ahead needs an organizer on the day, and one who wasn't invited doesn't.
- **Nobody can correct a person's name once they've joined.** No screen or call does it. A typo, or whatever an organizer typed in the invitation, stays on each of that buyer's leads.

### What else was tried, with no fault found
- *Later days of a large show.* With 10,000 buyers, 6,000 pitches and a million earlier deliveries, the server started in 1.5 seconds, and round 11 took 10.6 seconds and 700 MB. The first ten rounds were run by a scratch copy that backdates them, and took 9 to 12 seconds. So with big_show.py's own lists, most days were over the 10 seconds of the earlier review's bug 1.
- *Shows whose total reach only just exceeds the inboxes,* which can make long chains of rejections. No round of that size took over 13 seconds.
- *Long lists, in Chromium:* searching a Catalog of 6,000 and 12,000 People, and scrolling and printing a shortlist of 110.
- *Mail, through a relay on this machine:* one that's slow, refuses, defers or hangs, a reset behind 100 invitations, and a kill with mail queued. A deferred code came five minutes later.
- *Joining:* 2,900 mistyped codes from one address, 2,900 invitations accepted from another, weak passwords, odd addresses, and an invitation whose account is disabled.
- *Shared browsers:* Back after signing out, a second tab that changes account, and what's left in storage. Chromium couldn't change a pitch or read leads.csv from another site's page.
- *Forms:* labels added and removed under an open pitch form, a reload of unsaved preferences, a note written on two devices, and a ranking of 80,000 entries. A pass still won when the mark before it was late, lost or sent twice.
- *Running it:* two servers on one folder, DATA_THERE with no data, a clock that's set back two days, and going back to the release before retiring, both before and after a pitch is retired.

Backups weren't tried, since `stet deploy docker` needs a tool that this machine doesn't have.
