# Repairs That Last League

This web app runs a repair contest for the volunteers at an equipment charity. A **volunteer** logs each wheelchair or walker that they mend. A **checker** inspects the repair and grades it as a Quick fix (5 points), Routine (10), Tricky (20) or a Rebuild (40). The points are provisional for thirty days, and then secure. If the item comes back in that time, they go on offer to whoever mends it next.

Places go by secure points alone. Ties share a place, and someone with no secure points has none yet. A **coordinator** invites people, gives them their roles, disables accounts and runs the seasons, each of which has its own standings and winners. NOTES.md has the rest of the rules.

## Your first repair
Start the app from this folder, and wait until it says that it's listening. It saves its data in data/, and Ctrl-C stops it.

    ADMIN_EMAIL=you@example.com ADMIN_PASSWORD=a-long-password stet run

1. Open http://127.0.0.1:8080, and sign in with that address and password. You are the coordinator, so you can inspect repairs too.
2. Go to **People**, enter the name `Ann` and the email `ann@example.com`, and press **Invite**. No mail is sent on your own machine, so look in the terminal for a link that begins `http://127.0.0.1:8080/reset#`.
3. Open that link, enter `anns-long-password`, and press **Set password**. Press **Sign in with it**, and sign in as Ann.
4. Press **Log a repair**, and enter the tag `WC-1`. Say what was wrong and what you did, and press **Send for inspection**.
5. Sign out with the button beside Ann's name, and sign in as the coordinator again. Go to **Inspections**, choose **Tricky**, and press **Pass WC-1**.
6. Go to **Standings**. Ann has 0 secure and 20 provisional points, and the Ripening list says that they'll be safe in 31 days.

If WC-1 comes back, press **Record a return** on its screen. If a repair was logged under the wrong person, **Change repairer** moves it to the right one.

For a real workshop, set the time zone under **How it works** before anything is booked in, since it's UTC until then. Have at least two checkers, since nobody inspects their own repair. To add a season, go to **Standings** and then **List of seasons**. Any coordinator can demote or disable another.

## What's proved
These hold for every input, and not just for those that were tried.

- **No change to the saved data breaks one of the 36 rules in src/state.stet,** even in code that's added later. Each is also checked as the server runs. The main ones are these:
  - Nobody inspects or regrades their own repair, or records its return. Only its repairer logs, rewords or withdraws it.
  - A repair whose points are secure isn't regraded, moved or removed, though a return that's recorded late can still cancel them.
  - Only a checker moves a repair, and not to someone who is found to have judged it. Nobody else can then give its new owner a different name.
  - Each change to an item or a season is signed and dated in a logbook, which is never altered.
  - Only a coordinator changes a season or the time zone. Seasons share no day, and declared results never change.
  - A new name or tag matches no other, and nobody makes more than 500 counted changes in a day.
- **An item's points follow the rules, whatever its history.** A return by the thirtieth day cancels them, and a later one doesn't. Only its latest repair can be provisional. Every point that a grade added is held by one repair or is on offer, exactly once, and a retired item holds its offer back.
- **The server sends the right figures.** That covers the statuses, points, safe dates and offers for an item's screen and the workbench, and the equipment list's offers. It also covers the rows, places, totals and ripening list for all time and for each season, and a volunteer's all-time score and place.
- **Logging a known item's repair, passing, sending back, regrading, recording a return and moving succeed just when the rules allow,** and save what was asked. If declaring a season succeeds, its repairs have had their thirty days, and it saves the true results that the coordinator saw.

The proofs take the caller, their role and the clock as given, and trust Stet's store. If the machine's clock is set back, secure points can become provisional again. They say nothing of what an earlier release saved, or of whether a request panics, in which case it saves nothing.

## What's only tested
- Several proved rules rely on lookups that are only tested: who has judged a repair, who has had one moved to them, which changes count toward the daily limit, and which tags or names match. Today's date and what each grade is worth are only tested too.
- The other requests, such as undoing, rewording and correcting details, are proved only to keep the 36 rules. Tests check the rest of what they do, and that declaring succeeds when it should.
- Tests check what each logbook entry says was done, which items are in each list and in what order, and the names beside the figures. They also check the move, regrade and season on a repair's card, and the winners and season places that each screen gets.
- Nothing that the page draws is proved. Tests read its figures back, and check that a half-filled form is never applied to another repair.
- Accounts and invitations are only tested, including that visitors see nothing and that only coordinators see email addresses.
- Generated histories are compared with a separate scorekeeper. Other tests try people acting at once, lost replies, restarts, an earlier release's data, and a workshop of 2,000 items and 1,000 seasons.

## Known faults
- A name, description or reason can be only invisible characters, and a name can hide a mark that reverses its letters.
- A phone 360 pixels wide cuts off the day in the Ripening list.
- The tag I-1 matches İ-1, and की-1 matches कु-1.
- A change between time zones that are over 24 hours apart can end the thirty days two days early.
- On a tablet, Log a repair shows only the initials of whoever is signed in.
- The standings, the inspection queue and the workbench are each sent whole, and nothing is ever deleted. With every text at its longest, the standings work at 20,000 repairs and fail at 22,500, whichever season is shown. The queue works at 12,500 and fails at 15,000, and the workbench works at 24,000 items and fails at 26,000. The daily limit gives a coordinator some seven weeks to disable anyone who floods them.

The rules also leave these gaps:
- A checker can move their own repair to a friend, and then pass it.
- Tags and names can look alike and not match, as with WC-01 and WC-1, or a Latin C and a Cyrillic С. So one chair can be booked in twice.
- Points, results and logbook entries belong to an account, and are shown under its current name. Whoever can read the mail at its address can choose its password, and then its name.
- If a second invitation renames an account before a checker's page has heard of it, their move goes to that account under its new name.

## Working on it
AGENTS.md says where things are and what to keep in mind. The tests and `--watch` need Node 22.15 or later, and a few tests need Chromium.

    stet prove --thorough              # proves the claims
    stet test --thorough --scripts     # runs the tests, and tries the built server
    stet accept                        # records the saved types, after they change

To see each edit as you make it, start the app like this and open http://127.0.0.1:8081. The first two settings make an invitation's link lead there too.

    SMTP=log SITE_URL=http://127.0.0.1:8081 ADMIN_EMAIL=you@example.com ADMIN_PASSWORD=a-long-password stet run --watch

The page uses Stet's look, data_table, combobox, dialog, menus, toasts, avatar and icons. The wheelchairs and walkers are drawn by hand, so that the four kinds can be told apart. People and the logbooks are plain lists, since they have no columns to compare. Tabs and tooltips are left out, so that each screen has its own address and each hint shows on a phone.

## Putting it online
Stet's pages are still experimental. For a hosting service, run `stet release --verify --target x86_64-linux-gnu` and then `stet deploy docker`, which adds a Dockerfile and out/backup. Ship everything in out/, and give it these settings. `stet doc DEPLOY BACKUPS` has the rest.
- HOST=0.0.0.0 serves other machines, and PORT is 8080 by default. HOSTS lists the names that people call it by, separated by commas, such as notes.example.com or a router's nas.lan or nas.fritz.box. The server refuses any other, apart from an address or a local name such as localhost.
- STET_BEHIND_PROXY=https says that a proxy in front of it handles TLS. With no proxy, as on a local network, set it to `none`. Passwords and cookies then travel unencrypted.
- DATA is the folder that it saves in, which has to be on a disk that lasts. After the first start, set DATA_THERE=1, so that it won't start empty if that disk is missing. Back it up with `out/backup --from FOLDER --to NEW_FOLDER`, and never with cp.
- ADMIN_EMAIL and ADMIN_PASSWORD add a coordinator. Use an address that's yours, since its mail can reset the password. If no coordinator can sign in, a new address adds another.
- SMTP is the mail relay's HOST:PORT, and SMTP_LOGIN is user:password@HOST if it needs a login. MAIL_FROM is the sender's address, and SITE_URL is where a mail's links lead.
