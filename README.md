# Room in the Oven

A village baker lends her wood oven's falling heat to her neighbors. Anyone can fill in her form, and signs in to send it. On her own screen she picks a request, sees the stretches light up where both the heat and the hearth suit it, and places it or declines with a note. The neighbor then sees when to shape the dough and when to arrive, and gets that by email too. Until it goes in they can correct its name or note, or bring fewer tins, and it keeps its slot.

Once the oven is open she can enter what her thermometer says, which corrects the curve for everyone. Bakes that the heat no longer suits are listed as at risk, and Replan proposes moves for them, which she confirms together.

    ADMIN_EMAIL=you@example.com ADMIN_PASSWORD=a-long-password stet run --watch

Open http://127.0.0.1:8081, sign in with those as the baker, and add an oven day. Neighbors join by themselves, with a code that's mailed to them, and `stet run` prints the mail. It needs Node 22.15 or later. At People, the baker can invite or disable someone, or make them a baker too. Any baker can demote or disable the others.

Neighbors can share a device. What a visitor enters in the form belongs to the first person who then signs in on that tab, whoever that is, and until then anyone at that tab can read it. After that nobody else is shown it. If a session is ended from another device, an open page hides itself once it next reaches the server.

What's in or out goes by the clock. The app can't see a kitchen or the oven, so it doesn't know what really was shaped, went in or came out. It only knows the heat at a reading, and the heat after the latest one is a forecast.

## What's proved, and what's tested
The proofs are about what the server saves and answers, and a few calculations that the screens use. **What the screens show and send, and what is or isn't mailed, are only tested.** The proofs take Stet's word for its store, and say nothing of a call that panics.

### Proved of every change that the server can save
These also cover any kind of change that's added later. None of them counts on the checks that run on saving.
- **Space.** Every placed bake is out by closing, and the hearth never holds over 12 tins, even after a day is changed.
- **Heat.** When a bake is placed or moved, or its day gets a new time or starting heat, the corrected curve suits it at each minute of its stay. Only giving or taking back a reading can put it at risk.
- **The curve** starts afresh from a reading, keeps its earlier minutes, and never rises between readings. How fast it falls is only tested.
- **Readings.** Only a baker gives or takes one back, and no request changes along with it. A day's time and starting heat don't change while it has readings.
- **Time to get ready.** A bake that's placed, or gets an earlier time, has its whole rise, counted from its shaping if it's shaped and otherwise from now. It also goes in at least 10 minutes from now. A bake that gets a later time never gets one that has passed. All this is to the minute, and counts from when the baker saves, however late the neighbor hears of it. Nothing limits how long a dough waits after it has risen.
- **Shaped once.** Once a dough's minute for shaping is over, that time stands for as long as it keeps a slot, and it keeps its whole rise. Any other placed dough, such as one that lost its slot and got another, is due for shaping one rising time before it goes in.
- **Corrections.** A placed request can be corrected only before its time to go in. Its times for shaping, going in and coming out stay the same.
- **Disabled neighbors.** None of their requests is placed, moved or put back to waiting. A shift of the day still takes a placed one along.
- **One oven.** No two days overlap, apart from those that are called off. Reading the baker's date and time in her time zone is only tested.
- **Calling off** is final, and leaves nobody waiting or holding a slot for a bake that hasn't come out.
- **Who does what.** Only a baker adds or changes an oven day, or decides a request. Only its neighbor makes, changes, corrects or withdraws one. Signing in, and who gets to be a baker, are only tested.

### Proved of particular calls
A call also has to pass the checks that run on saving, which are listed below. That those never stop a fair call is only tested, and so is the acceptance of any call that isn't named here.
- **Placing.** The baker can give a waiting or placed request any quarter hour that has heat and space, allows its whole rise and is at least 10 minutes off. The exceptions are a day that's called off, a disabled neighbor, and a screen that's out of date or hasn't shown a warning that's due. The request gets just that slot, and no other request changes. A refused move changes nothing.
- **Putting back.** "Back to waiting" is refused for a shaped dough, unless the baker's screen says that it warned her of that dough and its whole rise. That the screen does show the warning, that she can then go ahead, and that no other call puts a placed bake back, are only tested.
- **Correcting.** A correction is accepted exactly when it's from the request's own neighbor, comes before its time to go in, adds no tins, and keeps the heat, baking time and rise. The exception is a form that has missed another of their changes. It saves just what was sent, and changes no other request. A refused one changes nothing. That it puts the baker's decision or replan out of date is only tested.
- **Giving a reading.** One is accepted exactly when its day is under way and isn't called off, whatever is placed. It's saved for the present minute. In the same hours the latest can be taken back, which removes just that one.
- **At risk.** A bake is found to be at risk exactly when it isn't out and the heat will leave its range during the rest of its stay. The heat that's given with it is the worst to come.
- **Replan** proposes moving only bakes that are at risk, and whose time to go in hasn't come. A confirmation that's accepted makes each of its moves, and changes no other request. One that's refused saves nothing. Which bakes move and where to, and that a confirmation is refused exactly when the proposal has changed, are only tested.
- **When to shape and arrive.** A neighbor's steps are in order of time, and have them shape one rising time before the bake goes in, and arrive 10 minutes before. For a shaped dough, they list that time as done instead. Passing the saved times to that list, and writing them on the bakery's clock, are only tested.
- **Disabling** declines, with its note, each of the neighbor's requests that's waiting on a day that isn't over, or is placed for a time that hasn't come. No other request changes. That's proved of the step that does the declining, and that Disable takes this step is only tested.
- **What lights up.** The baker's screen counts every placed tin on its board. Its search finds exactly the starts that pass the server's check of a slot, and grouping them into stretches loses none. That the board has every request, and that these parts are put together rightly, are only tested.
- **Privacy on the server.** When a neighbor reads, makes, changes, corrects or withdraws a request, neither the answer nor what's saved in their own requests depends on anyone else's. That includes a refusal. Their list has all of their own requests and no others. A request is opened only for its own neighbor, a baker, the checks on saving and the sending of mail, and the other bakes that a mail lists are all one neighbor's.

The proofs of privacy leave out:
- **What the page keeps on a shared device.** It's only proved that the function which carries a request to the form stores it for whoever is signed in, or for the tab if nobody is. That a visitor's is handed over, that nothing else keeps one, and that the next person is shown nothing, are only tested.
- The server's other calls, how long a reply takes, and the order of a neighbor's list or a repeat in it.
- Who gets a mail, and what else it says.
- Anything that the baker's calls copy into an oven day, which everyone can see.

### Checked as it runs
Every save is also checked for space, the heat and time of each slot that it gives or shifts, overlapping days, who made it, that a correction keeps its slot and adds no tins, that a reading changes no request, that a disabled neighbor is given nothing, and that a day that's called off stays so. A new release doesn't start on rows that lack space, run past closing or have overlapping days, and those checks are proved to be enough. It doesn't check their heat, which a reading may have taken away. That only the baker sets someone else's name is checked on every save, and not proved.

### Only tested
- **Whole afternoons.** Generated ones, with three neighbors, are played against a plain model. The server has to accept and refuse the same calls, each neighbor's list and mail have to match, each mail has to give all of its reader's slots and say which doughs are shaped or will rise longer, and their dough has to have risen. Neighbors correct their bakes, and are disabled and enabled, along the way. Some afternoons have readings and replans, where the risks and each proposal have to match too.
- **The baker's warnings.** In those afternoons the server has to insist on just the warnings that the model gives. Generated decisions on her screen have to show just those too.
- **Notes.** While they're written and cleared, and bakes are put back, declined and put at risk, the baker's open board has to show just the notes of the waiting and placed ones.
- **The rest of privacy.** Scenes are played with and without another's request, and all the replies to a neighbor and a visitor are compared. They hide a placing, a decline and its note, a withdrawal, and a move and a change of the day that the hidden bake stops. The last three also check that the neighbor gets no mail of it. Others hide a neighbor's email address, and a full hearth from someone who corrects their tins. A neighbor can still guess at how busy the oven is from what the baker decides and writes.
- **Unsent requests.** Generated entries are interrupted by reloads, links and signing in, and just what was entered has to be saved. Others leave fields blank or invalid, and each has to be the same after signing in, joining or resetting a password.
- **A shared device.** In generated turns, a request is typed, corrected or asked for again, and its neighbor signs out there or in another tab, or changes their password elsewhere. Whatever screens and oven days come between, neither a visitor nor the next neighbor may be shown it.
- **Refusals on a phone.** Each of a neighbor's forms is refused in Chromium, at 390 wide, and the reason and its field have to be between the bars. That's with no on-screen keyboard.
- **A flooded day.** slow/crowded_day.py puts 8,000 requests on a day of the built server, and the calls about it have to take under a second each. It does that twice, the second time for a replan of 444 moves. The gate doesn't run that, and only checks that the rules on saving stay quick when 2,000 are called off.
- **Everything else:** the screens, accounts, the limit of 10 requests, and the deadlines for changing a waiting one or withdrawing any. The scenes include stale screens, two people at once, lost replies and crashes. Mail has only been sent to stand-ins for a relay.

## Where things are
- NOTES.md has the rules, in words.
- share/ has what both sides use: the curve and its readings in oven.stet, whether a bake fits in plan.stet, whether it's at risk in risk.stet, which slots are open in slots.stet, what a neighbor does when in steps.stet, and what the baker is warned of in cautions.stet.
- src/ is the server. state.stet and rules.stet have the data and its rules, access.stet says who sees a request, requests.stet is the neighbor's side, and yard.stet, readings.stet and disabling.stet are the baker's. So are replanning.stet, which changes a day or calls it off, and proposals.stet, which is the Replan button's and gets its moves from rescue.stet.
- src/promises.stet says what's proved of the saved rows, and src/privacy.stet has the proofs of privacy.
- site/ is the page, which starts in site/src/app.stet.
- `stet test` runs the .tests files. After changing a saved type, run `stet accept`.

The page uses Stet's look, icons, avatar, dialogs, toasts, drafts and range slider. It leaves out extra/data_table, since the requests are large buttons to pick, a proposal is a few moves to read in order with their warnings, and no screen has a table, and widgets/tabs, since the baker needs the waiting and the placed bakes in view together. Stet has no part for charts, so the curve is plain SVG.

## Putting it online
Stet's pages are experimental, and `stet doc KNOWN.pages` lists their known bugs.

For a hosting service, run `stet release --verify --target x86_64-linux-gnu` and then `stet deploy docker`, which adds a Dockerfile and out/backup. Ship everything in out/, and give it these settings. `stet doc DEPLOY BACKUPS` has the rest.
- HOST=0.0.0.0 serves other machines, and PORT is 8080 by default. HOSTS lists the names that people call it by, separated by commas, such as notes.example.com or a router's nas.lan or nas.fritz.box. The server refuses any other, apart from an address or a local name such as localhost.
- STET_BEHIND_PROXY=https says that a proxy in front of it handles TLS. With no proxy, as on a local network, set it to `none`. Passwords and cookies then travel unencrypted.
- DATA is the folder that it saves in, which has to be on a disk that lasts. After the first start, set DATA_THERE=1, so that it won't start empty if that disk is missing. Back it up with `out/backup --from FOLDER --to NEW_FOLDER`, and never with cp.
- ADMIN_EMAIL and ADMIN_PASSWORD add the baker. Use an address that's yours, since its mail can reset the password. If no baker can sign in, a new address adds another.
- SMTP is the mail relay's HOST:PORT, and SMTP_LOGIN is user:password@HOST if it needs a login. MAIL_FROM is the sender's address, and SITE_URL is where a mail's links lead.
