# Repairs That Last League

A repair contest for the volunteers at an equipment charity. They log each wheelchair or walker that they mend, and a checker inspects and grades it. The points are provisional for thirty days. If the item comes back in that time, they go on offer to whoever mends it next. A checker can move a repair that was logged under the wrong person. The league runs in seasons, each with its own standings and winners, as well as for all time. NOTES.md has the rules in full.

## Starting it

    ADMIN_EMAIL=you@example.com ADMIN_PASSWORD=a-long-password stet run --watch

Open http://127.0.0.1:8081 and sign in with those, as the coordinator. Before anything is booked in, set the workshop's time zone under **How it works**, and invite volunteers and checkers under **People**. To add a season, go to **Standings** and then **List of seasons**. Nobody can join without an invitation, and `stet run` prints each one in place of mailing it. Any coordinator can demote or disable another. `stet run --watch` and the tests need Node 22.15 or later, and a few tests need Chromium.

    stet prove --thorough              # proves the claims
    stet test --thorough --scripts     # runs the tests, and tries the built server
    stet accept                        # records the saved types, after they change

## How much it holds
The standings and the inspection queue are sent whole, and a request may use 256 MiB. With every text at its longest, the standings work at 20,000 repairs and fail at 22,500, and the queue works with 12,500 waiting and fails at 15,000. Shorter texts leave room for more. The limit is on all repairs, whichever season is shown, and nothing is ever deleted.

The daily limit of 500 changes lets one member add 250 such repairs a day, so a coordinator has some seven weeks to disable anyone who floods them.

## What's proved
"Where the proofs stop", below, has the gaps that these rules share.

### Every change to the saved data
These hold for code that's added later too. No change may skip their proofs, and each is also checked as the server runs (src/state.stet and src/rules/).

Repairs:
- Only its repairer logs, rewords or withdraws a repair, and not while it has an inspection.
- Only a checker inspects or regrades a repair, or records or undoes its return, and never while the repair is their own.
- An inspection is in its checker's name and dated today. A return is in its checker's name, and dated between the inspection and today.
- An inspection is only undone on the day it was made. While it stands, only its grade can change, and only while the points are provisional.
- A repair whose points are secure isn't regraded or removed, and what it took from an offer doesn't change. A return that's recorded late can still cancel them.
- A repair doesn't change while another follows it.

Moves:
- Only a checker moves a repair to another person, and only while it's awaiting inspection or its points are provisional.
- While its inspection stands, a repair isn't moved to a checker who passed or regraded it.
- A repair isn't moved to someone who is found in the logbook to have undone its return or another checker's inspection of it, or to have changed its item's tag after a pass. Each undoing and each change of tag adds an entry that says so. Finding those entries, and which repair they're about, is only tested.
- A move changes who did one repair. The rest of that repair stays the same, as do other repairs, items, names, seasons and the time zone.
- Each move adds a logbook entry that says from whom and to whom.
- A repair is only moved to someone who has a name, and they can't then be left without one. That the person it came from keeps a name is only tested.
- Once a repair has been moved to someone, nobody else gives them a name that doesn't match the one they have. So an invitation can't put their repairs, points or wins under another person's name.

Equipment:
- Once one of an item's repairs has passed, only a checker changes its tag, and not while the latest repair is their own.
- A new or changed tag has a letter or digit, and matches no other item's.
- Only a checker retires an item or brings it back, and it can't be retired while it's in use or awaiting inspection.
- Each change to an item adds an entry to its logbook, in the name of whoever made it and dated today. No entry is changed or removed.
- Each change to an item gives it another revision number, which is how an out-of-date screen is noticed.

People and the date:
- A new or changed name matches no other account's.
- Only a coordinator sets the time zone or someone else's name. Once an item has been booked in, a change of zone doesn't turn the date back.
- Nobody makes more than 500 counted changes in a day.

Seasons:
- Only a coordinator adds, changes, removes or declares a season. That alters no item, and so no points or offers.
- No two seasons share a day, so a repair belongs to one at most.
- A season's new or changed name matches no other season's.
- A season is only declared more than thirty days after its last day, in the name of whoever declares it and dated today. Its name, dates and results are then never changed or removed.
- Each change to a season adds an entry with its name and dates to the seasons' logbook, in the name of whoever made it and dated today. No entry is changed or removed.

### An item's points
These hold for any history (src/model/ and share/ripening.stet). A run is an item's passed repairs since the last one that kept its points.
- Points are provisional through the thirtieth day, and secure from the next, which is the safe date.
- A return dated on or before the thirtieth day cancels them, and a later one leaves them secure.
- A repair is worth the sum of each repairer's highest grade in its run, up to and including itself. In a run, nobody's repairs add more than their highest grade.
- The whole offer goes to the next repair that passes. Every point that a grade added is held by one repair or is on offer, exactly once. A retired item holds its offer back, and one that's in use has none.
- Only an item's latest repair can be provisional. That follows from each earlier repair having been sent back or returned, which is checked on every change to the item.

### The figures that the server sends
These hold whatever is saved (src/standings.stet, src/season_standings.stet, src/shown.stet and src/equipment.stet).
- An item's screen and the workbench get the right offer, and each repair's right status, points and safe date. The equipment list gets the right offers.
- The all-time league has one row for each person with a repair that has passed, and no others. A row has their secure and provisional points, how many of their repairs lasted and failed, and their next safe date. The totals and the points on offer are right too.
- Places go by secure points alone, ties share a place, and someone with no secure points has none. Rows are in order of secure points, and then provisional ones.
- Every point that a grade added is in someone's row, on offer, or held by a retired item.
- The ripening list has just the provisional repairs. A volunteer's screen gets just their repairs, and the score and place that they have in the all-time league.
- An undeclared season's rows, places, totals and ripening list follow those same rules, on just the repairs that passed on its days. A final season's rows and totals are the declared ones. Either way, the points on offer are the whole workshop's.
- A season's winners are those with the most secure points, if anyone has some. Picking them from its rows is proved, and that each screen gets them is only tested.

### What a request does
The claims are in src/access.stet, and beside each request's code.
- The permission check allows just what NOTES.md says, for each thing that can be done to an item.
- Logging a repair of a known item succeeds just when that check and the daily limit allow it, and saves what was asked.
- Passing, sending back, regrading, recording a return and moving each succeed just when NOTES.md allows it and the screen is up to date, and save what was asked. The daily limit stops none of them.
- A move changes no declared result, and nobody gains or loses a secure repair or any of its points.
- If declaring succeeds, each of the season's repairs has had its thirty days, and the right rows and totals are saved. They're the ones that the coordinator's page sent, as are its name and dates. That it succeeds whenever it should is only tested.

Other requests, such as undoing, rewording or correcting details, are proved only to keep the rules for every change. It isn't proved that they make the permission check, refuse an out-of-date screen, succeed when they should or save what was asked.

### Where the proofs stop
- Several rules rely on lookups that are only tested: who regraded or otherwise judged a repair, who has had one moved to them, which changes count toward someone's daily limit, and which tags or names match. A slip there could let a bad change through, or refuse a good one.
- Apart from a move, an undoing or a change of tag, that a logbook entry says what was really done is only tested.
- "Their own" means whose repair it is at that moment. A checker can move theirs to someone else, and then inspect it, undo its inspection, record its return or change its item's tag. The rules for moves then limit whether they can take it back, but nothing stops them from favouring a friend. A change of tag that an earlier release saved isn't held against them.
- A move names an account. If a second invitation renames it before the checker's page has heard of that, the repair goes to it under its new name, and has to be moved again.
- Points, results and logbook entries belong to an account, and are shown under its current name. Whoever can read the mail at its address can choose its password, and then its name.
- Tags and names can look alike and not match, as with a Latin C and a Cyrillic С, or a name that hides a mark which reverses its letters. WC-01 and WC-1 don't match either. So one chair can be booked in twice, and two people can seem to have one name.
- The proofs take who is asking, their role and the time as given, and trust Stet's store. If the machine's clock is set back, secure points can become provisional again, and can then be regraded or moved.
- The server isn't proved free of panics. A request that panics fails, and saves nothing.
- The rules for every change say nothing of what an earlier release saved. Nor do they cover who corrects an item's kind or model, or its tag before a repair has passed.
- A repair saves its grade and not its points. A release that changes what a grade is worth, or how a run is scored, changes secure points too, but not declared results, which are saved.
- The proofs end at what the server sends. Nothing that the page draws is proved.

## What's only tested
- Working out today's date in the workshop's time zone, and how many points each grade is worth.
- Whole histories. Generated ones log, pass, send back, return, regrade, move, undo, withdraw and retire, and add, move, remove and declare seasons. Their scores, places, safe dates, offers, stages, winners and items' logbooks are compared with a separate scorekeeper's.
- Which season Standings opens on, a volunteer's places and wins in seasons, the season on a repair's card, the warning that results will stand, and the list of repairs that have changed since a declaration.
- Which items are on the workbench and in the checkers' lists, the names and tags beside the figures, and the order of every list but the league.
- Everything on the page. Its figures and lists are compared with answers worked out by hand. Each link in the menu is followed, and the screens that show a person's or a season's name are measured with the longest one.
- That what was entered for one repair isn't filled in for another, in each form, after Back, a reload, a closed tab or a lost network. That a return keeps its date through those, and over midnight.
- Who gave each grade on a repair's card, which is read from the logbook. It's tried on generated histories.
- Which checkers a repair may be moved to. Two of them take generated steps, and a move to each is tried after every one.
- The latest move on a repair's card, the names shown for a move, the list of people to move it to, and that a move isn't counted toward the daily limit.
- That visitors see nothing, and only coordinators see email addresses. A scene is played twice with one address changed, and the replies to volunteers, checkers and visitors have to be the same.
- People acting at once, lost replies, restarts, and a workshop of 2,000 items and 1,000 seasons. The menu's queries are held to a memory limit. The lists and the standings aren't (How much it holds, above).
- Accounts and invitations.
- Which tags and names match, on generated spellings, and that each field and search finds an item by any spelling of its tag. That Change repairer finds a person by any spelling of their name.
- That data from an earlier release opens with no seasons, and stays usable (src/old_data.tests).

## Finding your way
- src/model/ has what's saved, and how points are worked out from it. Start with repair.stet.
- src/model/runs.stet, src/model/outcome.stet and src/true_standings.stet say what the figures have to be. Only claims use them.
- src/access.stet says who may do what, and the other files in src/ export what the page calls.
- site/src/ has a file for each screen, and share/ has what both sides use.

No table is private, since the whole workshop may read every row, and borrowers aren't recorded.

The page uses Stet's look, data_table, combobox, dialog, menus, toasts, avatar and icons. The wheelchairs and walkers are drawn by hand, so that the four kinds can be told apart. People is a plain list and not a data_table, since it has no columns to compare. The logbooks are plain lists too. Tabs and tooltips are left out, so that each screen and each season has its own address and each hint shows on a phone.

## Putting it online
Stet's pages are experimental, and `stet doc KNOWN.pages` lists their known bugs.

For a hosting service, run `stet release --verify --target x86_64-linux-gnu` and then `stet deploy docker`, which adds a Dockerfile and out/backup. Ship everything in out/, and give it these settings. `stet doc DEPLOY BACKUPS` has the rest.
- HOST=0.0.0.0 serves other machines, and PORT is 8080 by default. HOSTS lists the names that people call it by, separated by commas, such as notes.example.com or a router's nas.lan or nas.fritz.box. The server refuses any other, apart from an address or a local name such as localhost.
- STET_BEHIND_PROXY=https says that a proxy in front of it handles TLS. With no proxy, as on a local network, set it to `none`. Passwords and cookies then travel unencrypted.
- DATA is the folder that it saves in, which has to be on a disk that lasts. After the first start, set DATA_THERE=1, so that it won't start empty if that disk is missing. Back it up with `out/backup --from FOLDER --to NEW_FOLDER`, and never with cp.
- ADMIN_EMAIL and ADMIN_PASSWORD add a coordinator. Use an address that's yours, since its mail can reset the password. If no coordinator can sign in, a new address adds another.
- SMTP is the mail relay's HOST:PORT, and SMTP_LOGIN is user:password@HOST if it needs a login. MAIL_FROM is the sender's address, and SITE_URL is where a mail's links lead.
