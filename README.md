# Repairs That Last League

A repair contest for the volunteers at an equipment charity. They log each wheelchair or walker that they mend, and a checker inspects and grades it. The points are provisional for thirty days. If the item comes back in that time, they go on offer to whoever mends it next. A checker can move a repair that was logged under the wrong person. The league runs in seasons, each with its own standings and winners, as well as for all time. NOTES.md has the rules in full.

## Starting it

    ADMIN_EMAIL=you@example.com ADMIN_PASSWORD=a-long-password stet run --watch

Open http://127.0.0.1:8081 and sign in with those, as the coordinator. Before anything is booked in, set the workshop's time zone under **How it works**, and invite volunteers and checkers under **People**. To add a season, go to **Standings** and then **List of seasons**. Nobody can join without an invitation, and `stet run` prints each one in place of mailing it. Any coordinator can demote or disable another. `stet run --watch` and the tests need Node 22.15 or later, and a few tests need Chromium.

    stet prove --thorough              # proves the claims
    stet test --thorough --scripts     # runs the tests, and tries the built server
    stet accept                        # records the saved types, after they change

## How much it holds
The standings and the inspection queue are sent whole, and a request may use 256 MiB. With every text at its longest, the standings work at 20,000 repairs and fail at 22,500, and the queue works with 12,500 waiting and fails at 15,000. Shorter texts leave room for more. The limit is on all repairs, whichever season is shown, and nothing is ever deleted.

The daily limit of 500 changes lets one member add 250 such repairs a day, so a coordinator has some seven weeks to disable anyone who floods them.

## What's proved
For every change to the saved data, including by a mutation that's added later (src/state.stet, src/league_rules.stet and src/season_rules.stet). No change may skip these proofs, and each rule is also checked as the server runs:
- Only a checker inspects or regrades a repair, or records or undoes its return, and never for their own repair.
- Only its repairer logs, rewords or withdraws a repair, and not while it has an inspection.
- Only a checker moves a repair to another person, and only while it's awaiting inspection or its points are provisional.
- A repair isn't moved to the checker who passed it, or to one who is found to have regraded it. Finding them in the logbook is only tested.
- A move changes who did one repair, and no other part of it, no other repair or item, no name, no season and not the time zone.
- Each move adds an entry that says from whom and to whom. Whoever it's moved to has a name, which is never removed.
- An inspection is in its checker's name and dated today. A return is in its checker's name, and dated between the inspection and today.
- An inspection is only undone on the day it was made. While it stands, only its grade can change, and only while the points are provisional.
- A repair whose points are secure isn't regraded or removed, and what it took from an offer doesn't change. A return that's recorded late can still cancel them.
- A repair doesn't change while another follows it.
- Once one of an item's repairs has passed, only a checker changes its tag, and not if the latest repair is their own.
- A new or changed tag has a letter or digit, and matches no other item's. Which spellings match is only tested.
- Only a checker retires an item or brings it back, and it can't be retired while it's in use or awaiting inspection.
- A new or changed name matches no other account's. Which spellings match is only tested.
- Only a coordinator sets the time zone or someone else's name. Once an item has been booked in, a change of zone doesn't turn the date back.
- Nobody adds more than 500 counted entries to the logbook in a day. Which deeds count is only tested.
- Each change to an item gives it another revision, and adds an entry to its logbook, in the caller's name and dated today. No entry is changed or removed. That the entry names the right deed is only tested.
- Only a coordinator adds, changes, removes or declares a season, and a change that does so alters no item. Points, offers and the all-time league come from the items alone.
- No two seasons share a day, so a repair belongs to one at most.
- A season's new or changed name matches no other season's. Which spellings match is only tested.
- A season is only declared more than thirty days after its last day, in the caller's name and dated today. Its name, dates and results are then never changed or removed.
- Each change to a season adds an entry with its name and dates to the seasons' logbook, in the caller's name and dated today. No entry is changed or removed. That it names the right deed is only tested.

For any item's history (src/model/ and share/ripening.stet):
- Points are provisional through the thirtieth day, and secure from the safe date.
- A return dated on or before the thirtieth day cancels them, and a later one leaves them secure.
- A repair is worth the sum of each repairer's highest grade in its run, up to and including itself. In a run, nobody's repairs add more than their highest grade.
- The whole offer goes to the next repair that passes. Every point that a grade added is held by one repair or is on offer, exactly once. An item that's in use or retired offers nothing.
- Only its latest repair can be provisional. That follows from each earlier repair having been sent back or returned, which is checked at run time whenever an item is made or changed.

For the figures that the server sends, whatever is saved (src/standings.stet, src/season_standings.stet, src/shown.stet and src/equipment.stet):
- An item's screen and the workbench get the item's true offer, and each repair's true status, points and safe date. The equipment list gets true offers.
- The all-time league has one row for each person who has had a repair pass, and no others. A row has their secure and provisional points, how many of their repairs lasted and failed, and their next safe date. The totals and the points on offer are right too.
- Places go by secure points alone, ties share a place, and someone with no secure points has none. Rows are in order of secure points, and then provisional ones.
- Every point that a grade added is in someone's row, on offer, or held by a retired item.
- The ripening list has just the provisional repairs. A volunteer's screen gets just their repairs, and the score and place that they have in the all-time league.
- An undeclared season's rows, places, totals and ripening list follow those same rules, on just the repairs that passed on its days. A final season's rows and totals are the declared ones. Either way, the points on offer are the whole workshop's.
- Picking the winners from a season's rows gives just those in first place, who are those with the most secure points, if anyone has some. That each screen gets them is only tested.

For a request (src/access.stet and the mutations):
- The permission check allows just what NOTES.md says, for each thing that can be done to an item.
- Logging a repair of a known item, passing it, sending it back, regrading it and recording its return each succeed just when they should, and save what was asked. So the daily limit stops the first, and none of the others.
- Moving a repair succeeds just when it should, whatever anyone's daily count, and gives it to the person who was asked for. It changes no declared result, and nobody gains or loses a secure repair or any of its points.
- If declaring succeeds, it saves the season's true rows and totals. They're the ones that the coordinator's page sent, as are its name and dates, and each of its repairs has had its thirty days. That it succeeds whenever it should is only tested.
- For the other mutations, that they succeed when they should is only tested.

### Where the proofs stop
- They take the caller, their role and the time as given, and trust Stet's store. If the machine's clock is set back, points can become provisional again.
- They're about calls that return. The server isn't proved free of panics, and a request that panics saves nothing.
- The first list is about changes, so it says nothing of rows that an earlier release saved. It doesn't cover who corrects an item's kind or model, or its tag before a repair has passed.
- They go by whose repair it is at the time. So a checker can move their own repair to someone else and then pass it, though it can't then be moved back to them.
- An item is a record, so they can't tell if one chair has been booked in under two tags that don't match. WC-01 and WC-1 differ, as do lookalikes from other alphabets, such as a Latin C and a Cyrillic С. Names with such lookalikes differ too.
- A repair saves its grade and not its points. A release that changes what a grade is worth, or how a run is scored, changes secure points too, but not declared results, which are saved.
- They end at what a query returns. Nothing that the page draws is proved.

## What's only tested
- Working out today's date in the workshop's time zone, and how many points each grade is worth.
- Whole histories. Generated ones log, pass, send back, return, regrade, move, undo, withdraw and retire, and add, move, remove and declare seasons. Their scores, places, safe dates, offers, stages, winners and items' logbooks are compared with a separate scorekeeper's.
- Which season Standings opens on, a volunteer's places and wins in seasons, the season on a repair's card, the warning that results will stand, and the list of repairs that have changed since a declaration.
- Which items are on the workbench and in the checkers' lists, the names and tags beside the figures, and the order of every list but the league.
- Everything on the page. Its figures and lists are compared with answers worked out by hand. Each link in the menu is followed, and the screens that show a person's or a season's name are measured with the longest one.
- Who gave each grade on a repair's card, which is read from the logbook. It's tried on generated histories.
- The latest move on a repair's card, the names shown for a move, the list of people to move it to, and that a move isn't counted toward the daily limit.
- That visitors see nothing, and only coordinators see email addresses. A scene is played twice with one address changed, and the replies to volunteers, checkers and visitors have to be the same.
- People acting at once, lost replies, restarts, and a workshop of 2,000 items and 1,000 seasons. The menu's queries are held to a memory limit. The lists and the standings aren't (How much it holds, above).
- Accounts and invitations.
- Which tags and names match, on generated spellings, and that each field and search finds an item by any spelling of its tag.
- That data from an earlier release opens with no seasons, and stays usable (src/old_data.tests).

## Finding your way
- src/model/ has what's saved, and how points are worked out from it. Start with repair.stet.
- src/model/runs.stet, src/model/outcome.stet and src/true_standings.stet say what the figures have to be. Only claims use them.
- src/access.stet says who may do what, and the other files in src/ export what the page calls.
- site/src/ has a file for each screen, and share/ has what both sides use.

No table is private, since the whole workshop may read every row, and borrowers aren't recorded.

The page uses Stet's look, data_table, combobox, dialog, menus, toasts, avatar and icons. The wheelchairs and walkers are drawn by hand, so that the four kinds can be told apart. People is a plain list and not a data_table, since it has no columns to compare. The logbooks are plain lists too. Tabs and tooltips are left out, so that each screen and each season has its own address and each hint shows on a phone.

## Putting it online
Stet's pages are experimental, and `stet doc KNOWN.pages` lists their known bugs.

For a hosting service, run `stet release --verify --target x86_64-linux-gnu` and then `stet deploy docker`, which adds a Dockerfile and out/backup. Ship everything in out/, and give it these settings. `stet doc DEPLOY BACKUPS` has the rest.
- HOST=0.0.0.0 serves other machines, and PORT is 8080 by default. HOSTS lists the names that people call it by, separated by commas, such as notes.example.com or a router's nas.lan or nas.fritz.box. The server refuses any other, apart from an address or a local name such as localhost.
- STET_BEHIND_PROXY=https says that a proxy in front of it handles TLS. With no proxy, as on a local network, set it to `none`. Passwords and cookies then travel unencrypted.
- DATA is the folder that it saves in, which has to be on a disk that lasts. After the first start, set DATA_THERE=1, so that it won't start empty if that disk is missing. Back it up with `out/backup --from FOLDER --to NEW_FOLDER`, and never with cp.
- ADMIN_EMAIL and ADMIN_PASSWORD add a coordinator. Use an address that's yours, since its mail can reset the password. If no coordinator can sign in, a new address adds another.
- SMTP is the mail relay's HOST:PORT, and SMTP_LOGIN is user:password@HOST if it needs a login. MAIL_FROM is the sender's address, and SITE_URL is where a mail's links lead.
