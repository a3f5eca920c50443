# Room in the Oven

A village baker lends her wood oven's falling heat to her neighbors. Anyone can fill in her form, and signs in to send it. On her own screen she picks a request, sees the stretches light up where both the heat and the hearth suit it, and places it or declines with a note. The neighbor then sees when to shape the dough and when to arrive, and gets that by email too.

    ADMIN_EMAIL=you@example.com ADMIN_PASSWORD=a-long-password stet run --watch

Open http://127.0.0.1:8081, sign in with those as the baker, and add an oven day. Neighbors join by themselves, with a code that's mailed to them, and `stet run` prints the mail. It needs Node 22.15 or later. At People, the baker can invite or disable someone, or make them a baker too. Any baker can demote or disable the others.

## What's proved, and what's tested
Proved, by `stet prove`:
- The check of a slot accepts it exactly when the expected heat suits the bake at every minute of its stay, and the hearth stays within 12 tins. Placing or moving a bake in such a slot spoils no other in that plan.
- Whichever mutation places or moves a request, its slot has passed that check, and hasn't gone by. A first slot also leaves time to rise and to arrive. Gathering a day's other bakes for the check, and turning the clock's time into the oven's minutes, are only tested.
- A refused move changes nothing.
- Only a baker adds or changes an oven day, or decides a request. Only its neighbor makes, changes or withdraws one.

Checked on every save, and tested: each day's whole plan still has heat and space, even after the day is changed; moving or calling off a day leaves nobody with a slot that they can't use; and no two days overlap.

Requests are private rows. The compiler checks that they're opened only for their own neighbor, for a baker, by the rules and by the mail job. That no reply or mail gives one away to someone else is tested, partly by playing a scene with and without another's request and comparing all that a neighbor is sent.

Only tested: the cooling table, everything that the screens draw, the times that a neighbor is shown and mailed, and accounts. The scenes include stale screens, two people at once, lost replies, crashes and generated afternoons. The curve is an expectation, and nothing measures the real oven.

## Where things are
- NOTES.md has the rules, in words.
- share/ has what both sides use: the curve in oven.stet, whether a bake fits in plan.stet, and which slots are open in slots.stet.
- src/ is the server. state.stet and rules.stet have the data and its rules, access.stet says who sees a request, requests.stet is the neighbor's side, and yard.stet is the baker's.
- site/ is the page, which starts in site/src/app.stet.
- `stet test` runs the .tests files. After changing a saved type, run `stet accept`.

The page uses Stet's look, icons, avatar, dialogs, toasts and range slider. It leaves out extra/data_table, since the requests are large buttons to pick and no screen has a table, and widgets/tabs, since the baker needs the waiting and the placed bakes in view together. Stet has no part for charts, so the curve is plain SVG.

## Putting it online
Stet's pages are experimental, and `stet doc KNOWN.pages` lists their known bugs.

For a hosting service, run `stet release --verify --target x86_64-linux-gnu` and then `stet deploy docker`, which adds a Dockerfile and out/backup. Ship everything in out/, and give it these settings. `stet doc DEPLOY BACKUPS` has the rest.
- HOST=0.0.0.0 serves other machines, and PORT is 8080 by default. HOSTS lists the names that people call it by, separated by commas, such as notes.example.com or a router's nas.lan or nas.fritz.box. The server refuses any other, apart from an address or a local name such as localhost.
- STET_BEHIND_PROXY=https says that a proxy in front of it handles TLS. With no proxy, as on a local network, set it to `none`. Passwords and cookies then travel unencrypted.
- DATA is the folder that it saves in, which has to be on a disk that lasts. After the first start, set DATA_THERE=1, so that it won't start empty if that disk is missing. Back it up with `out/backup --from FOLDER --to NEW_FOLDER`, and never with cp.
- ADMIN_EMAIL and ADMIN_PASSWORD add the baker. Use an address that's yours, since its mail can reset the password. If no baker can sign in, a new address adds another.
- SMTP is the mail relay's HOST:PORT, and SMTP_LOGIN is user:password@HOST if it needs a login. MAIL_FROM is the sender's address, and SITE_URL is where a mail's links lead.
