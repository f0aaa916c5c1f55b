# Ten Pitches a Day

A trade show inbox. Exhibitors post pitches and rank the kinds of buyer that they want, and buyers rank the categories that they're shopping for and give each a share of their inbox. Once a day the organizer starts a round of deferred acceptance, which gives each buyer at most ten pitches. What a buyer marks as interesting goes on their shortlist, and becomes a lead for its exhibitor. NOTES.md has the rules.

    ADMIN_EMAIL=you@example.com ADMIN_PASSWORD=a-long-password stet run --watch

Open http://127.0.0.1:8081 and sign in with those, as the organizer. Under Setup, name the show, choose its time zone and pick its lists. Buyers and exhibitors then create their own accounts, with a code that `stet run` prints in place of mailing it. This needs Node 22.15 or later.

## What's proved, and what's tested
`stet prove` checks the first list, and `stet test --scripts` runs the tests.

**Proved**
- *Rounds.* Every round that's saved keeps each buyer's inbox limit, which is at most ten, and each pitch's reach under the show's cap. It only delivers to eligible pairs, as NOTES.md defines them. It leaves no such pair apart when each has room or prefers the other to a match. A buyer goes by their shares, then their ranking, then a spread of exhibitors. src/round_promises.stet has the exact words.
- *The matching* always ends with such an answer, whatever it's given, short of making 2^63 offers. Each round gives it a new random number for ties.
- *Shares.* Say that the matching leaves a pitch with reach to spare, and an eligible buyer without it. Then that buyer's inbox is full. If they're short of their share of its category, they aren't over their share of another. If they have nothing in that category from its exhibitor, they don't have two there from anyone else. src/matching/promises.stet has the exact words.
- *History.* No buyer gets a pitch twice or loses one, and an earlier round never changes. No round is added on a date that has one, or less than 8 hours after another. The show can't move to a time zone where two rounds share a date. Working out dates is only tested, and so is the time that's given for the next round.
- *Who may change what.* Only an organizer changes the settings or the lists, or adds a round. Only its owner changes a profile, a saved ranking, a pitch or a mark. But an organizer can rename any category or kind, and can remove one that's only ranked, which takes it out of every ranking.
- *Lists.* No name is added to a list, or given by a rename, if another there is in the same words.
- *Sides.* Nobody is both a buyer and an exhibitor. No organizer becomes an exhibitor, and no exhibitor's role is raised.
- *Pitches.* Nobody posts more than the show allows, leaving out those that they've retired. No exhibitor posts the same words twice, even once the first is retired. A delivered pitch isn't reworded or deleted, and its company doesn't change. Nothing removes a pitch's exhibitor or category, a buyer's kind, or a buyer who has received a pitch.
- *Retiring.* Only its own exhibitor retires a pitch, and nobody retires more than two. After that, it and its saved ranking never change, no round delivers it, and buyers who have it keep it. It needs a count of at least one delivery to be retired, but the counting is only tested. So is that it can still be marked, and still brings leads.
- *Rankings,* which include a buyer's shares. A saved ranking is only read for its owner, or to draw and check a round. Until a round uses it, it makes no difference to any reply or refusal that someone else gets. Saving one leaves no trace of it in any other table.
- *Leads.* Each of an exhibitor's leads comes from a mark of interest in one of their own pitches. No query tells them the name, company or email address of a buyer who has no such mark. No query but their leads can tell a pass from no answer. That the leads are all listed, with the right details and no hint of a pass, is only tested.
- *Inboxes.* The deliveries that are fetched for an inbox are all its buyer's. That none is missing, and what's shown of them, is only tested.
- *The buyer's form.* The preview's counts add up to the inbox limit, and "Spread evenly" gives no share below 1. Which category gets how many is only tested.

**Where the proofs stop**
- They take Stet's word for its store and for who is signed in, and the server's clock for the time. They say nothing about timing, or about a call that panics.
- They don't say that a round gets saved. The compiler checks that the matching runs outside the change that saves it, and the rest is tested, within the limits under "A large round".
- The rules are about changes, so they don't cover rows that an earlier release saved. A show that already has two rounds on one date or minutes apart, two pitches or two names on a list in the same words, or an organizer who exhibits, keeps them. That organizer still sees who every buyer is.
- The rules know accounts, and not people. Nothing stops an organizer from opening a second account, and exhibiting with that.
- What counts as "the same words", for a pitch or a name on a list, is in src/words.stet and is only tested. A pitch's headline and text are run together, capitals, all spacing and invisible characters are ignored, and dotted and dotless i count as one letter. A different letter, accent, digit or punctuation mark still makes a new pitch, even a letter that looks the same in another alphabet, and a buyer can then get both.
- The secrets are proved in src/privacy.stet, for the calls that src/replies.stet and src/writes.stet list, and a script checks those lists. They have every query that reads the saved data, and every mutation but starting a round, filling the first lists and those about accounts. The mutations are only proved to hide rankings, and not passes or who a buyer is. The layout of leads.csv is left out.
- A round does depend on the rankings, so its deliveries and totals can hint at them, and an organizer who leaves one buyer in a round can read theirs from the totals. Everyone who is signed in can also see how many buyers there are of each kind.

**Checked as it runs**
- src/audit.stet tests each round's limits, eligibility and stability again from the saved rows, and a round that fails isn't saved.
- While a round is being drawn, nothing changes the pitches, the buyers, their rankings or the settings.
- Only its owner or an organizer sets a person's name, and only an organizer dates an invitation. Both go when an expired invitee is withdrawn.

**Only tested**
- That a valid request is accepted, such as a round that's due or the lowering of a role, and saves the limits, rankings, shares and marks that were asked for. That each buyer and pitch is saved with a ranking, and with a kind or category that exists.
- That each rule in `State.rules` refuses what it should. Each clause is broken on purpose.
- That no route at all gives away a ranking (until a round uses it), a pass, a private note or who is interested, or shows one user's inbox or leads to another. That a visitor sees only the show's name.
- That a round is saved whatever else is saved meanwhile, that roles and disabling wait for it, and that a restart in the middle delivers nothing and holds up nobody.
- That joining takes a mailed code, and that an expired invitation neither keeps its person out nor gives them its role.
- That ties are broken fairly, and go both ways from one round to the next. Crowded rounds are compared with a slow model, lottery and all, and the form's preview with the matching.
- That a show from before shares opens with shares of 10, and one from before retiring with nothing retired. That pitches and names which have since become twins still work, and that an older invitation expires. src/before_shares/, src/before_retiring/ and src/before_lookalikes/ each have a small show, as that release saved it.
- Everything on the page, including its figures and a printed shortlist's layout, and what happens after a lost reply, a restart or two presses at once.
- A show of 2,000 buyers and 1,200 pitches on one Wi-Fi, in test/big_show.py, and of 10,000 and 6,000 in slow/huge_show.sh, which is run by hand. Nearly all of them want each other, which is the most work, and people sign in and pause a pitch throughout the round.

## A large round
With 10,000 buyers and 6,000 pitches, where everyone ranks 38 of 40 labels, a round has taken 13 to 23 seconds and up to 1.1 GB. Meanwhile people can sign in, read and mark their pitches, but a save that the round goes by is refused with a request to try again. These limits remain:
- A round has 60 seconds and 2 GB in all. If nearly everyone wants everyone, that isn't enough for 16,000 buyers and 10,000 pitches, which would need a matching that doesn't list every eligible pair.
- Its last step checks and saves the deliveries, and everyone else's saves wait for that. The store drops it if it keeps one waiting for 10 seconds. At that size it takes 1 to 2 seconds, and took 3 on one core with 300 callers.
- The organizer who started it has to stay signed in, so signing out or changing that account's password meanwhile loses it. So can a jump in the server's clock.

A round that's lost delivers nothing and doesn't use up the day, so it can be started again.

## The code
- src/matching/ is the algorithm and its proof. src/draw.stet feeds it, and src/rounds.stet starts and saves a round. src/draw_proof.stet carries the proof over to the saved rows.
- src/rows.stet and src/state.stet have the saved data, src/rules.stet the rules for every change, and src/access.stet who may see what. Run `stet accept` after changing a saved type.
- site/src/ is the page, with a file for each screen, and share/shares.stet has the sums behind a buyer's form. The .tests files are in src/, and cast.tests has their helpers.

The page uses Stet's look, data table, sortable list, tabs, dialogs, menus, combobox, toasts and tooltips. It leaves out MultiSelect, since a ranking needs an order and its few choices are better all in view, and shortcuts, since ten cards with two buttons each don't need them. Stet has no part for charts, so the one here is a styled list.

## Putting it online
Stet's pages are experimental, and `stet doc KNOWN.pages` lists their known bugs.

For a hosting service, run `stet release --verify --target x86_64-linux-gnu` and then `stet deploy docker`, which adds a Dockerfile and out/backup. Ship everything in out/, and give it these settings. `stet doc DEPLOY BACKUPS` has the rest.
- HOST=0.0.0.0 serves other machines, and PORT is 8080 by default. HOSTS lists the names that people call it by, separated by commas, such as show.example.com or a router's nas.lan or nas.fritz.box. The server refuses any other, apart from an address or a local name such as localhost.
- STET_BEHIND_PROXY=https says that a proxy in front of it handles TLS. With no proxy, as on a local network, set it to `none`. Passwords and cookies then travel unencrypted.
- DATA is the folder that it saves in, which has to be on a disk that lasts. After the first start, set DATA_THERE=1, so that it won't start empty if that disk is missing. Back it up with `out/backup --from FOLDER --to NEW_FOLDER`, and never with cp. Do that before deploying shares, since a release without them can't open the data afterward. Nor can a release without retiring, once a pitch has been retired, or one that doesn't date invitations, once someone has been invited.
- ADMIN_EMAIL and ADMIN_PASSWORD add an admin. Use an address that's yours, since its mail can reset the password. If no admin can sign in, a new address adds another.
- SMTP is the mail relay's HOST:PORT, and SMTP_LOGIN is user:password@HOST if it needs a login. MAIL_FROM is the sender's address, and SITE_URL is where a mail's links lead.
- Anyone can join, unless share/joining.stet says otherwise. Staff and admins are organizers. Staff invite and disable members, and admins also give roles, and can demote or disable each other.
