# Room in the Oven

Once her own loaves are out, a village baker lends her wood oven's falling heat to her neighbors. They ask for room on her form. She picks a request on her own screen, sees where both the heat and the hearth's 12 tins suit it, and places it or declines it with a note. The neighbor then reads when to shape the dough and when to arrive, on their page and by email.

While the oven is open, she can enter what her thermometer says, which corrects the cooling curve for everyone. Bakes that the heat no longer suits are listed as at risk, and the Replan button proposes moves for them. NOTES.md has the rules in full.

## Place a first bake
You need Stet, and Node 22.15 or later. Start the server from this folder:

    ADMIN_EMAIL=you@example.com ADMIN_PASSWORD=a-long-password stet run --watch

It saves in data/, and prints each mail in the terminal instead of sending it.

1. **The baker adds a day.** Open http://127.0.0.1:8081, press "Sign in or join", and sign in with that address and password. Press "Add a day", and change the date to tomorrow. Leave the oven at 1 PM, 260 °C and 8 hours, and press "Open it to the neighbors". This brings up the day's board.
2. **A neighbor joins.** Open the same address in a private window. The form is filled in for 2 tins of Bread, which rises for two hours and bakes for 45 minutes. Press "Sign in to ask" and then "Create an account". Enter ann@example.com, the name Ann and a password, and press "Join". Copy the code from the terminal, and press "Join" again.
3. **Ann asks.** She's back at the form, so press the "Ask for room on…" button under it. Her page says "Waiting for the baker".
4. **The baker places it.** Bread has appeared on the board, under Waiting. Press it, and the curve lights up from 1:30 PM to 2:45 PM. Press "1:30 PM", and then "Place at 1:30 PM".
5. **Ann reads her times.** Her page now has these, and so does her mail in the terminal:

| When | What |
|-|-|
| 11:30 AM | Shape the dough |
| 1:20 PM | Arrive at the yard |
| 1:30 PM | Into the oven, at 242 °C |
| 2:15 PM | Out of the oven, at 218 °C |

At People, the baker can invite or disable someone, or make them a baker too. Any baker can demote or disable the others.

## What it can't know or promise
- The app can't see a kitchen or the oven, so what's shaped, in or out goes by the clock. It only knows the heat at a reading, and the heat after the latest one is a forecast.
- A neighbor's time to get ready counts from when the baker saves, however late they hear of it. Nothing limits how long a dough waits after it has risen.
- Neighbors can share a device. But what a visitor enters in the form can be read by anyone at that tab, and then belongs to the first person who signs in there, whoever that is. If a session is ended from another device, an open page only hides itself once it next reaches the server.
- A neighbor can guess at how busy the oven is from what the baker decides and writes.

## What's proved
The proofs are about what the server saves and answers, and a few calculations that the screens use. They take Stet's word for its store, and say nothing of a call that panics.

These hold of **every change that the server can save,** including kinds that are added later:
- The hearth never holds over 12 tins, and every placed bake is out by closing. No two days overlap, unless one is called off.
- When a bake is placed or moved, or its day gets a new time or starting heat, the curve suits its whole stay. Only giving or taking back a reading can put it at risk. Neither of those changes a request, and a day's time and starting heat don't change while it has readings.
- A bake that's placed or gets an earlier time has its whole rise and 10 minutes to arrive, to the minute. Nobody is given a time that has passed.
- A dough is due for shaping one rising time before it goes in. Once it's shaped, that time and its whole rise stand for as long as it keeps a slot.
- A placed request can only be corrected before its time to go in, and all of its times stay the same.
- Only a baker decides a request, or changes a day, its readings or someone else's name. Only its neighbor makes, changes or withdraws a request. A disabled neighbor's is never placed, moved or put back, though a shift of the day takes it along.
- Calling a day off is final, and leaves nobody waiting or holding a slot for a bake that hasn't come out.

These hold of **particular calls and calculations:**
- The baker can give a waiting or placed request any quarter hour that has heat and space, allows its whole rise and is at least 10 minutes off, unless the day is called off, the neighbor is disabled, or her screen is out of date or has missed a warning. The request gets just that slot, and no other request changes. A refused move changes nothing.
- A shaped dough isn't put back to waiting unless her screen says that it warned her.
- A correction is accepted exactly when it's from the request's own neighbor, is in time, adds no tins, and keeps the heat, baking time and rise, unless their form has missed another of their changes. It saves just what was sent, and a refused one saves nothing.
- A reading is accepted exactly while its day is under way and isn't called off, and so is taking back the latest if it's the one that she saw. The curve starts afresh from a reading, keeps its earlier minutes, and never rises between readings.
- A bake is found to be at risk exactly when the heat will leave its range during the rest of its stay, and the heat that's given with it is the worst to come.
- Replan only moves bakes that are at risk and aren't due in yet. Confirming makes all of its moves or none, and changes no other request.
- The step that declines a disabled neighbor's requests takes all of theirs that are still to come, and no others.
- A neighbor's steps are in order, with shaping one rising time before the bake goes in, or else listed as done, and arriving 10 minutes before.
- The search for what lights up counts every placed tin on the board, and finds exactly the starts that pass the server's check of a slot.
- When a neighbor reads, makes, changes or withdraws a request, neither the answer nor what's saved in their own requests depends on anyone else's. Their list has all of their own requests and no others. A request is only opened for its neighbor, a baker, the checks on saving and mail, and the other bakes that a mail lists are all one neighbor's.
- The function that carries an unsent request to the form stores it for whoever is signed in, or for the tab if nobody is.

The proofs of privacy leave out the server's other calls, how long a reply takes, the order of a neighbor's list or a repeat in it, and anything that the baker's calls copy into an oven day, which everyone can see.

As a second guard, which the proofs don't count on, the server checks each save against `State.rules` in src/state.stet. A new release doesn't start on rows that lack space, run past closing or have overlapping days. It doesn't check their heat, which a reading may have taken away.

## What's only tested
Everything else is only tested, including all of this:
- What the screens show and send, warnings included, and who is mailed what.
- What stays on a shared device, and that the next person is shown none of it.
- Signing in, who gets to be a baker, time zones, how fast the oven cools, the limit of 10 requests, and the deadlines for changing a waiting request or withdrawing one.
- That a fair call is accepted, where the list above doesn't say so, and that the checks on saving never stop one.
- Which bakes Replan moves and where to, that a confirmation is refused exactly when the proposal has changed, and that a correction puts the baker's decision out of date.
- How the proved parts are joined up. That's giving the saved times to a neighbor's steps, building the board and its lit stretches, having Disable take that step, and having no other call put a bake back.

The tests run the real page and server, through stale screens, two people at once, lost replies and crashes. They play generated afternoons against a plain model, and compare all that a neighbor is sent with and without someone else's request. Layout is only tested in Chromium, with no on-screen keyboard, and mail has only been sent to stand-ins for a relay.

slow/crowded_day.py puts 8,000 requests on a day of the built server, and later confirms a replan of 444 moves. Each call has to take under a second. It takes some minutes, so `stet test` leaves it out.

## Working on it
The server is in src/, the page is in site/, and the oven's rules, which both use, are in share/. AGENTS.md says where to find things, and what a change has to pass.

The page uses Stet's look, icons, avatar, dialogs, toasts, drafts and range slider. It leaves out extra/data_table, since the requests are large buttons to pick and no screen has a table, and widgets/tabs, since the baker needs the waiting and the placed bakes in view together. Stet has no part for charts, so the curve is plain SVG.

## Putting it online
Stet's pages are experimental, and `stet doc KNOWN.pages` lists their known bugs.

For a hosting service, run `stet release --verify --target x86_64-linux-gnu` and then `stet deploy docker`, which adds a Dockerfile and out/backup. Ship everything in out/, and give it these settings. `stet doc DEPLOY BACKUPS` has the rest.
- HOST=0.0.0.0 serves other machines, and PORT is 8080 by default. HOSTS lists the names that people call it by, separated by commas, such as notes.example.com or a router's nas.lan or nas.fritz.box. The server refuses any other, apart from an address or a local name such as localhost.
- STET_BEHIND_PROXY=https says that a proxy in front of it handles TLS. With no proxy, as on a local network, set it to `none`. Passwords and cookies then travel unencrypted.
- DATA is the folder that it saves in, which has to be on a disk that lasts. After the first start, set DATA_THERE=1, so that it won't start empty if that disk is missing. Back it up with `out/backup --from FOLDER --to NEW_FOLDER`, and never with cp.
- ADMIN_EMAIL and ADMIN_PASSWORD add the baker. Use an address that's yours, since its mail can reset the password. If no baker can sign in, a new address adds another.
- SMTP is the mail relay's HOST:PORT, and SMTP_LOGIN is user:password@HOST if it needs a login. MAIL_FROM is the sender's address, and SITE_URL is where a mail's links lead.
