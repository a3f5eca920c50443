# Room in the Oven

A village baker lends her wood oven's falling heat to her neighbors. Anyone can fill in her form, and signs in to send it. On her own screen she picks a request, sees the stretches light up where both the heat and the hearth suit it, and places it or declines with a note. The neighbor then sees when to shape the dough and when to arrive, and gets that by email too. Until it goes in they can correct its name or note, or bring fewer tins, and it keeps its slot.

Once the oven is open she can enter what her thermometer says, which corrects the curve for everyone. Bakes that the heat no longer suits are listed as at risk, and Replan proposes moves for them, which she confirms together.

    ADMIN_EMAIL=you@example.com ADMIN_PASSWORD=a-long-password stet run --watch

Open http://127.0.0.1:8081, sign in with those as the baker, and add an oven day. Neighbors join by themselves, with a code that's mailed to them, and `stet run` prints the mail. It needs Node 22.15 or later. At People, the baker can invite or disable someone, or make them a baker too. Any baker can demote or disable the others.

What's in or out goes by the clock. The app can't see a kitchen or the oven, so it doesn't know what really was shaped, went in or came out. It only knows the heat at a reading, and the heat after the latest one is a forecast.

## What's proved, and what's tested
### Proved of every change that the server can save
These cover a mutation that's added later too. None of them counts on a check at saving to stop a mistake.
- **Space.** Every placed bake is out by closing, and the hearth never holds over 12 tins. That's so of all the saved requests, even after a day is changed.
- **Heat.** When a bake is placed or moved, or its day gets a new time or starting heat, the corrected curve suits it at each minute of its stay. No change puts a bake at risk unless it changes that day's readings, and nor does time passing. The curve is proved to start afresh from a reading, to keep its earlier minutes, and only to fall between readings. How fast it falls is tested.
- **Readings.** Only a baker gives or takes one back, and no request changes along with it. A day's time and starting heat don't change while it has readings.
- **Time to rise.** When a bake is placed, moved earlier or shifted earlier with its day, it gets its whole rise, counted from its shaping if it's shaped and otherwise from now, and at least 10 minutes in which to arrive. When it's moved or shifted later, its new time hasn't passed. That's to the minute, by the server's clock. Nothing limits how long a dough waits after it has risen.
- **Shaped once.** When a dough's minute for shaping is over, that time never changes while it keeps a slot, and no change takes away its whole rise. Any other dough, such as one that lost its slot and got another, is due for shaping just one rising time before it goes in. That's so of the saved rows, and passing their times on to the page and the mail is only tested.
- **Corrections.** What a placed request asks for changes only before its time to go in. That never changes when its dough is shaped, or when it goes in or comes out.
- **Disabled neighbors.** None of their requests is placed, moved or put back to waiting. A shift of the day still takes a placed one along.
- **One oven.** No two days overlap, apart from those that are called off. Turning the baker's date and time into a moment is only tested.
- **Calling off** is final, and leaves nobody waiting or holding a slot for a bake that hasn't come out.
- **Who does what.** Only a baker adds or changes an oven day, or decides a request. Only its neighbor makes, changes, corrects or withdraws one. Signing in, and who gets to be a baker, are only tested.

### Proved of particular calls
- **Placing.** A waiting or placed request is given any quarter hour that has heat and space, gives it its whole rise and is at least 10 minutes off. That's unless the day is called off, its neighbor is disabled, or the baker's screen is behind or lacks a warning that's due. It gets just that slot, and no other request changes. A refused move changes nothing. That other fair calls are accepted is only tested.
- **Correcting.** A correction is accepted just when it's from the request's own neighbor, before its time to go in, with no more tins and the same heat, baking time and rise. That's unless they've saved another since their form began. It saves just what was sent, changes no other request, and gives the request a new revision if it differs. A refused one changes nothing. That it sends no mail, and that the new revision stops the baker's decision or replan, are only tested.
- **Giving a reading.** One is accepted just when its day is under way and isn't called off, whatever is placed, and is saved for the present minute. Taking one back is accepted in the same hours, if it's the latest, and removes just that one. That the checks on saving let both through, and that neither sends mail, is only tested.
- **At risk.** The check behind both screens finds a risk just when a bake isn't out and the heat leaves its range from now on, and gives the worst heat to come. Listing and drawing those is only tested.
- **Replan.** A confirmation that's accepted makes each move that her screen sent, and changes no other request. Only bakes that are at risk, and whose time to go in hasn't come, are proposed. Which of them move and where to, that a proposal which still holds is accepted and a stale one isn't, and that her screen sends what it showed, are only tested. A call that's refused saves nothing, by the store's word.
- **When to shape and arrive.** The list of steps behind a neighbor's page and mail has them shape one rising time before the bake goes in, and arrive 10 minutes before, and is in order of time. Given that a dough is shaped, it has that time as done, and no step to shape it. Writing those on the bakery's clock, and sending the mail, are only tested.
- **Disabling.** The step that declines a neighbor's requests gives the note to each that's waiting on a day that isn't over, or is placed for a time that hasn't come, and changes no other request. That disabling takes this step, shows the count first and sends no mail is only tested.
- **What lights up.** The baker's screen counts every placed tin on its board. Its search finds just the starts that pass the server's check of a slot, and grouping them into stretches loses none. Filling the board, joining those parts up and drawing them are only tested.
- **Privacy.** What a neighbor is told when they read, make, change, correct or withdraw a request doesn't depend on anyone else's requests, even if it's a refusal, and nor does what those calls save in their own. Their list has all of their own and no others. The compiler also checks that a request is opened only for its own neighbor, for a baker, by the rules and by the mail job. The other bakes that a mail lists are all one neighbor's. These don't cover the list's order or a repeat in it, other routes, the rest of a mail or who gets it, how long a reply takes, or what the baker's calls copy into a public day.

The proofs take Stet's word for its store, and say nothing of a call that panics.

### Checked as it runs
Every save is also checked for space, the heat and time of each slot that it gives or shifts, overlapping days, who made it, that a correction keeps its slot and adds no tins, that a reading changes no request, that a disabled neighbor is given nothing, and that a day that's called off stays so. A new release doesn't start on rows that lack space, run past closing or have overlapping days, and those checks are proved to be enough. It doesn't check their heat, which a reading may have taken away. That only the baker sets someone else's name is checked on every save, and not proved.

### Only tested
- **Whole afternoons.** Generated ones, with three neighbors, are played against a plain model. The server has to accept and refuse the same calls, each neighbor's list and mail have to match, each mail has to give all of its reader's slots and say which doughs are shaped or will rise longer, and their dough has to have risen. Neighbors correct their bakes, and are disabled and enabled, along the way. Some afternoons have readings and replans, where the risks and each proposal have to match too.
- **The baker's warnings.** In those afternoons the server has to insist on just the warnings that the model gives. Generated decisions on her screen have to show just those too.
- **The rest of privacy.** Scenes are played with and without another's request, and all the replies to a neighbor and a visitor are compared. They hide a placing, a decline and its note, a withdrawal, and a move and a change of the day that the hidden bake stops. The last three also check that the neighbor gets no mail of it. Others hide a neighbor's email address, and a full hearth from someone who corrects their tins. A neighbor can still guess at how busy the oven is from what the baker decides and writes.
- **Unsent requests.** Generated entries are interrupted by reloads, links and signing in, and just what was entered has to be saved.
- **A flooded day.** slow/crowded_day.py puts 8,000 requests on a day of the built server, and the calls about it have to take under a second each. It does that twice, the second time for a replan of 444 moves. The gate doesn't run that, and only checks that the rules on saving stay quick when 2,000 are called off.
- **Everything else:** the screens, accounts, the limit of 10 requests, and the deadlines for changing a waiting one or withdrawing any. The scenes include stale screens, two people at once, lost replies and crashes. Mail has only been sent to stand-ins for a relay.

## Where things are
- NOTES.md has the rules, in words.
- share/ has what both sides use: the curve and its readings in oven.stet, whether a bake fits in plan.stet, whether it's at risk in risk.stet, which slots are open in slots.stet, what a neighbor does when in steps.stet, and what the baker is warned of in cautions.stet.
- src/ is the server. state.stet and rules.stet have the data and its rules, access.stet says who sees a request, requests.stet is the neighbor's side, and yard.stet, readings.stet and disabling.stet are the baker's. So are replanning.stet, which changes a day or calls it off, and proposals.stet, which is the Replan button's and gets its moves from rescue.stet.
- src/promises.stet says what's proved of the saved rows, and src/privacy.stet has the proofs of privacy.
- site/ is the page, which starts in site/src/app.stet.
- `stet test` runs the .tests files. After changing a saved type, run `stet accept`.

The page uses Stet's look, icons, avatar, dialogs, toasts, drafts and range slider. It leaves out extra/data_table, since the requests are large buttons to pick, a proposal is a few moves to read in order with their warnings, and no screen has a table, and widgets/tabs, since the baker needs the waiting and the placed bakes in view together. Stet has no part for charts, so the curve is plain SVG.

## Putting it online
Stet's pages are experimental, and `stet doc KNOWN.pages` lists their known bugs.

For a hosting service, run `stet release --verify --target x86_64-linux-gnu` and then `stet deploy docker`, which adds a Dockerfile and out/backup. Ship everything in out/, and give it these settings. `stet doc DEPLOY BACKUPS` has the rest.
- HOST=0.0.0.0 serves other machines, and PORT is 8080 by default. HOSTS lists the names that people call it by, separated by commas, such as notes.example.com or a router's nas.lan or nas.fritz.box. The server refuses any other, apart from an address or a local name such as localhost.
- STET_BEHIND_PROXY=https says that a proxy in front of it handles TLS. With no proxy, as on a local network, set it to `none`. Passwords and cookies then travel unencrypted.
- DATA is the folder that it saves in, which has to be on a disk that lasts. After the first start, set DATA_THERE=1, so that it won't start empty if that disk is missing. Back it up with `out/backup --from FOLDER --to NEW_FOLDER`, and never with cp.
- ADMIN_EMAIL and ADMIN_PASSWORD add the baker. Use an address that's yours, since its mail can reset the password. If no baker can sign in, a new address adds another.
- SMTP is the mail relay's HOST:PORT, and SMTP_LOGIN is user:password@HOST if it needs a login. MAIL_FROM is the sender's address, and SITE_URL is where a mail's links lead.
