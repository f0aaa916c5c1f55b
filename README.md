# Ten Pitches a Day

At a trade show, every exhibitor wants to message every buyer. This web app gives each buyer at most ten pitches a day, and chooses them by what both sides want.

- An **organizer** sets up the show, with a list of product *categories* and a list of *kinds* of buyer.
- An **exhibitor** posts *pitches*. Each is in one category, ranks the kinds of buyer that it's for, and has a *reach*, which is how many buyers it may go to in a day. An exhibitor can pause a pitch, or *retire* it for good to make room for another.
- A **buyer** gives their kind, ranks the categories that they're shopping for, and sets an *inbox limit* for each day. They also give each category a *share*, which is how many of its pitches they want before the others have their turn.

Once a day the organizer starts a *round*. Each pitch is offered to its favorite buyers, each buyer holds on to the best offers, and those that are turned away try elsewhere. This matching is known as deferred acceptance. A buyer then marks each pitch as interesting, or passes on it. An interesting one goes on their shortlist, and makes them a *lead* for its exhibitor. NOTES.md has the exact rules.

## Running a first round
You need Stet, and Node 22.15 or later.

    ADMIN_EMAIL=you@example.com ADMIN_PASSWORD=a-long-password stet run --watch

When it prints "Open http://127.0.0.1:8081", go there. You'll play three people, so sign out at the end of each step.

1. **Set up the show.** Sign in with that address and password, as the organizer. Press "Set up the show", and then "Food and drink" to fill both lists.
2. **Post a pitch.** Press "Create an account", and join as eve@example.com, with a name and a password. The page asks for a code, which `stet run` prints in place of mailing it. Choose "I'm exhibiting", and join as Alpine Foods at booth B12. Press "New pitch", and give it the headline "Gouda", some text and the category Cheese. Press "Grocer" to rank that kind, and then "Post pitch".
3. **Join as a buyer.** Create an account for ann@example.com in the same way, and choose "I'm buying". Give the company Corner Store and the kind Grocer. Press "Cheese" to rank it, and then "Join as a buyer".
4. **Start the round.** Sign in as the organizer, and press "Start round 1" and then "Start it". The report shows one pitch delivered.
5. **Mark the pitch.** Sign in as Ann, whose inbox now has the Gouda. Press "Interested", and booth B12 is on her Shortlist.
6. **See the lead.** Sign in as Eve, and open Leads. Ann is there, with her email address.

## What's proved
`stet prove` checks that these hold for every input.

### Rounds
- A round keeps every buyer's inbox limit, which is at most ten. It keeps every pitch's reach, and the organizer's cap on reach.
- A round only delivers a pitch to an *eligible* buyer. That means that each has ranked the other's category or kind, the buyer hasn't had the pitch, it isn't paused or retired, and neither account is disabled.
- An eligible buyer and pitch are never left apart when each has room, or prefers the other to a match. A buyer goes by their shares, then by their ranking, and then by a spread of exhibitors.
- Suppose that the matching leaves a pitch with reach to spare, and an eligible buyer without it. Then that buyer's inbox is full. If they're short of their share of its category, they aren't over their share of another. If they have nothing in that category from its exhibitor, they don't have two there from anyone else.
- The matching always ends, short of making 2^63 offers, and runs outside the change that saves the round. Each round gives it a new random number for breaking ties.
- No buyer gets a pitch twice or loses one, and a saved round never changes.
- No round is added on a date that has one, or less than 8 hours after another. The show can't move to a time zone where two rounds share a date. Working out a date is only tested.

The exact words for the matching's promises are in src/round_promises.stet and src/matching/promises.stet.

### Who may change what
- Only an organizer changes the settings or the lists, or adds a round.
- Only its owner changes a profile, a saved ranking, a pitch or a mark. An organizer can still rename a category or a kind, or remove one that's only ranked, which takes it out of every ranking.
- Nobody is both a buyer and an exhibitor. No organizer becomes an exhibitor, and no exhibitor's role is raised.
- Nothing removes a pitch's exhibitor or category, a buyer's kind, or a buyer who has received a pitch.

### Pitches and lists
- Nobody posts more pitches than the show allows, leaving out those that they've retired.
- No exhibitor posts the same words twice, even after retiring the first, and no list gains a name in the same words as another. Texts are in *the same words* if they differ only in capitals, spacing or invisible characters. The code that decides this is only tested.
- A delivered pitch isn't reworded or deleted, and its company doesn't change.
- Only its own exhibitor retires a pitch, and nobody retires more than two. It has to be counted as delivered first, though the counting is only tested.
- A retired pitch and its saved ranking never change. No round delivers it, and buyers who have it keep it.

### Secrets
- A saved ranking, which includes a buyer's shares, is only read for its owner or to run and check a round. Until a round uses it, it makes no difference to any reply or refusal that someone else gets. Saving it leaves no trace of it in any other table.
- Each of an exhibitor's leads comes from a mark of interest in one of their own pitches. No query tells them the name, company or email address of a buyer who has no such mark.
- An exhibitor's other queries can't tell a pass from no answer. For their leads, that's only tested.
- The deliveries that are fetched for an inbox are all its buyer's.

### The buyer's form
- The form's preview of a day adds up to the inbox limit, and its "Spread evenly" button gives no share below 1. Which category gets how many is only tested.

### Where the proofs stop
- They take Stet's word for its store and for who is signed in, and the server's clock for the time. They say nothing about timing, about a call that panics, or about whether a valid request is accepted.
- They're about changes, so they don't cover what an earlier release saved. A show keeps any rounds that were too close together, any pitches or names in the same words, and any organizer who exhibits. That organizer still sees who every buyer is.
- They know accounts, and not people. Nothing stops an organizer from opening a second account, and exhibiting with that.
- A different letter, accent, digit or punctuation mark makes new words, even a letter that looks the same in another alphabet. A buyer can then get both pitches.
- The proofs that compare replies, in src/privacy.stet, cover the calls that src/replies.stet and src/writes.stet list, and a script checks those lists. They leave out starting a round, filling the first lists, the mutations about accounts and the layout of the leads' download. Mutations are only proved to hide rankings, and not passes or who a buyer is.
- A round does depend on the rankings, so its deliveries and totals can hint at them. An organizer who leaves one buyer in a round can read theirs from the totals. Everyone who is signed in can see how many buyers there are of each kind.

## What's checked as it runs
A change that fails one of these checks isn't saved.
- Each round's limits, eligibility and pairs are checked again from the saved rows, by src/audit.stet.
- While a round is under way, nothing changes the pitches, the buyers, their rankings or the settings.
- Only its owner or an organizer sets a person's name, and only an organizer dates an invitation. The server may remove both when it withdraws an expired invitation.

## What's only tested
`stet test --scripts` runs the tests, which check these.
- A valid request is accepted, and saves what was asked for. Each buyer and pitch is saved with a ranking, and with a kind or category that exists.
- Each rule about changes refuses what it should, since the tests break every clause on purpose.
- An inbox and a list of leads have everything that they should, with the right details. A retired pitch can still be marked, and still brings leads.
- No route at all gives away a ranking before a round uses it, a pass, a private note or who is interested. None shows one user's inbox or leads to another, and a visitor sees only the show's name.
- A round that's due is saved, whatever else is saved meanwhile, and changes to roles and to who is disabled wait for it. A restart in the middle delivers nothing and holds up nobody. The time that's given for the next round is right.
- Ties are broken fairly, and go both ways from one round to the next. Crowded rounds agree with a slow model, and the buyer's preview agrees with the matching.
- Joining takes a mailed code. An expired invitation neither keeps its person out nor gives them its role.
- Shows that three earlier releases saved still open and work.
- The page shows the right things, on screen and on paper, and copes with a lost reply, a restart or two presses at once. The first round above is one of the tests.
- A show of 2,000 buyers and 1,200 pitches runs on one Wi-Fi, in test/big_show.py. slow/huge_show.sh, which is run by hand, does the same with 10,000 and 6,000.

## A large round
With 10,000 buyers and 6,000 pitches, where everyone ranks 38 of a list's 40 entries, a round has taken 13 to 23 seconds and up to 1.1 GB. Meanwhile people can sign in, read and mark their pitches, but a save that could affect the round is refused with a request to try again. These limits remain:
- A round has 60 seconds and 2 GB in all. If nearly everyone wants everyone, that isn't enough for 16,000 buyers and 10,000 pitches, which would need a matching that doesn't list every eligible pair.
- Its last step checks and saves the deliveries, and everyone else's saves wait for that. The store drops it if it keeps one waiting for 10 seconds. At that size it takes 1 to 2 seconds, and took 3 on one core with 300 callers.
- The organizer who started it has to stay signed in, so signing out or changing that account's password meanwhile loses it. So can a jump in the server's clock.

A round that's lost delivers nothing and doesn't use up the day, so it can be started again.

## The code
- src/matching/ has the algorithm and its proof. src/draw.stet feeds it from the saved rows, and src/draw_proof.stet carries the proof over to them.
- src/rounds.stet starts and saves a round, and the comment at its top says how the pieces fit.
- src/rows.stet and src/state.stet have the saved data. Run `stet accept` after changing a saved type.
- src/state/guards.stet lists the rules for every change, and src/rules.stet has their conditions. src/access.stet says who may see what.
- site/src/ is the page, with a file for each screen. share/shares.stet has the sums behind a buyer's form.
- The .tests files are beside the server's code, and AGENTS.md names their helpers.

The page uses Stet's look, data table, sortable list, tabs, dialogs, menus, combobox, toasts and tooltips. It leaves out MultiSelect, since a ranking needs an order and its few choices are better all in view, and shortcuts, since ten cards with two buttons each don't need them. Stet has no part for charts, so the one here is a styled list.

## Putting it online
Stet's pages are experimental, and `stet doc KNOWN.pages` lists their known bugs.

For a hosting service, run `stet release --verify --target x86_64-linux-gnu` and then `stet deploy docker`, which adds a Dockerfile and out/backup. Ship everything in out/, and give it these settings. `stet doc DEPLOY BACKUPS` has the rest.
- HOST=0.0.0.0 serves other machines, and PORT is 8080 by default. HOSTS lists the names that people call it by, separated by commas, such as show.example.com or a router's nas.lan or nas.fritz.box. The server refuses any other, apart from an address or a local name such as localhost.
- STET_BEHIND_PROXY=https says that a proxy in front of it handles TLS. With no proxy, as on a local network, set it to `none`. Passwords and cookies then travel unencrypted.
- DATA is the folder that it saves in, which has to be on a disk that lasts. After the first start, set DATA_THERE=1, so that it won't start empty if that disk is missing. Back it up with `out/backup --from FOLDER --to NEW_FOLDER`, and never with cp.
- ADMIN_EMAIL and ADMIN_PASSWORD add an admin. Use an address that's yours, since its mail can reset the password. If no admin can sign in, a new address adds another.
- SMTP is the mail relay's HOST:PORT, and SMTP_LOGIN is user:password@HOST if it needs a login. MAIL_FROM is the sender's address, and SITE_URL is where a mail's links lead.
- Anyone can join, unless share/joining.stet says otherwise. Staff and admins are organizers. Staff invite and disable members, and admins also give roles, and can demote or disable each other.

Back up before each deploy, since an earlier release may not open the data afterward. One from before shares never can. Nor can one from before retiring, once a pitch has been retired, or one that doesn't date invitations, once someone has been invited.
