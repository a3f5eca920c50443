# Reviews

## 2027-01-09, at 3731d7c
The examples use TICKET.md's Monday, with Ann's Rye and Stew, and Bo's Buns and Meringues.

### Bugs
**1. After "Ask again" with no oven day open, the next neighbor in that tab is shown the request, note and all.**
- Input: Bo's Buns have the note "Key is under the mat". It's 10 PM, so Monday is over, and there's no other day. Bo signs in, and on My bakes presses "Ask again for Buns", which says that the baker hasn't set her next day. He signs out at Your account. In the same tab, Ann presses "Sign in or join" and signs in. The baker adds Saturday, either before or after Ann sends her password. Ann presses "Ask for room".
- Right answer: the usual form, with Bread and no note. SPEC.md says that neighbors see only their own requests, and NOTES.md says that an unsent request goes when its neighbor signs out.
- What it did: Ann's page says "Buns is filled in below, but isn't sent yet", and has Bo's dish, tins, heat, times and note. Pressing "Ask for room on Saturday, Mar 6" saves all that as her request. Seen in the simulated browser and in Chromium.

I found no other bug.

### For the owner to decide
I saw each of these. They look deliberate or are known, but could hurt someone.
1. **A slip in the tins can't be undone.** Ann corrects Rye from 8 tins to 1, which asks no question. Going back to 8 is refused, on an otherwise empty hearth, and she's told to make a new request. At 12:30 that's refused too, since it's too late for the rise, though her dough is already shaped. The ticket allows any tins within the form's limits. This is the open question in NOTES.md.
2. **The baker can miss a note.** Bo corrects his placed Meringues' note to "I can't come at all." It isn't anywhere on her open board, since a note shows only when she picks that bake or Replan moves it. Nor does "Change the day" show any: opening at noon took Stew to 4:00 with no sign of "I can't come before five."
3. **A neighbor may get under 10 minutes' notice.** At 4:20:50 she moves Stew from 5:00 to 4:30, with no warning. Ann's page says "Be at the yard now", before she could have read the mail.
4. **"Back to waiting" can't be undone for a shaped dough.** At 12:30 she puts Rye back, which was shaped at 11:30. Its old slot of 1:30 is then refused as too soon, and nothing else lights up. She was told that Ann "may have started already", but not that the slot couldn't be given back.
5. **Only a warning stops her from moving a bake that's in the oven.** At 1:35 she moved 12 tins of a bread that went in at 1:30 to 8:15, for a rise that's 6 hours and 45 minutes too long. Another 12 tins were then accepted for 1:45.
6. **On a phone, the bottom bar hides most of a refusal.** At 390 by 800, asking for Bread at 1 PM shows only the top line of the refusal under the button.

### What I tried, which held
- In scenes: correcting from two devices, twice over, after Back, and with unsent corrections of two bakes; a lost reply and no network at the deadline; a correction during a move, a decline and a putting back; Replan just after a lost connection, with a long note on a phone, and confirmed by a double press with a lost reply; a draft whose day closes; an invited person joining by the form; and a board of 200 requests in Chromium.
- On the built server, with a stand-in relay: correcting and reading as another neighbor, the baker and a visitor; five placings, six corrections and 16 requests at once; a repeated call; names with line breaks, a NUL, markup, only invisible characters, and 60 and 61 emoji; old and unknown time zones, both changes of the clocks, and the years 1 and 9999; a relay that puts off one neighbor's mail; and a kill and restart.
- I didn't run slow/crowded_day.py, or open the board of a day that large.

## 2027-01-09, a second look, at 057b4e8
The code is the same as above, so that bug and those six questions still stand. In both bugs here, an oven day is open.

### Bugs
**1. What a neighbor typed before signing in is shown to the next neighbor in that tab, note and all.** Unlike the leak above, it needs neither "Ask again" nor a gap between oven days.
- Input: as a visitor, Bo types "Bo's buns" and the note "Key is under the mat". He presses "Sign in or join" in the top bar and signs in, which takes him to My bakes. In a second tab, he signs out at Your account. Ann signs in on the first tab, which now shows the sign-in form, and presses "Ask for room".
- Right answer: the usual form, with Bread and no note. SPEC.md says that neighbors see only their own requests, and NOTES.md says that an unsent request goes when its neighbor signs out.
- What it did: Ann's page says "Bo's buns is filled in below, but isn't sent yet", and has his dish and his note. Seen in Chromium, on the built server. Her form has them too if his session ends because he changes his password on another device, which I saw in a scene.

**2. Signing in silently drops all that a visitor entered after leaving one field blank.**
- Input: as a visitor, Ann names her bake "Plum pie" and clears "Minutes to rise", since a pie has none. She then sets 3 tins, 35 minutes to bake and the note "I can't come before five." She presses "Sign in or join" in the top bar, signs in, and presses "Ask for room".
- Right answer: the form as she left it. NOTES.md says that an unsent request is kept "through a reload and through signing in". A reload does keep a form with a blank field.
- What it did: the page says "Plum pie is filled in below", but has 2 tins, 45 minutes, a rise of 120 minutes and no note. Nothing says that anything was lost. If the first thing that she does is to clear the rise or the name, the whole form goes back to Bread. Seen in Chromium, on the built server, and the last case in scenes too.

### For the owner to decide
I saw each of these. They look deliberate or are known, but could hurt someone.
1. **A neighbor can be told that a dough is shaped before they've heard of its slot.** The baker placed Rye for 1:30 at 10 AM, with the mail relay down until 11:40. Ann's first mail of it says "Dough shaped (done): Monday 11:30 AM", and the board gave no sign that mail was stuck. With the relay working, placing Rye at 11:30:50 gives no warning, and 15 seconds later Ann's page says that it's done too. Her card had told her to wait for the answer before starting.
2. **The baker's note for the day is never mailed.** Changing it to "Come to the mill, not the yard." sends nothing. The next mail about Rye leaves it out, and says "Arrive at the yard".
3. **A shift can hold space for someone who can't come.** Ann is disabled at 1:31, so her Rye of 1:30 is left. The baker is running late, and shifts the day to 2 PM. Rye then holds 8 tins at 2:30, though Ann can't sign in and isn't mailed.
4. **Running late past midnight moves the day back.** Changing Saturday's opening from 11:30 PM to 12:15 AM is accepted, and takes its placed bake 23 hours and 15 minutes earlier, since the date can't change.
5. **A right-to-left name jumbles the next chore.** For a neighbor called דוד, the count of tins is drawn before the name, in the order "for 8 ,NAME tins". The lists are right.

### What I tried, which held
- Size: slow/crowded_day.py passes, with no call over 0.2 s. In Chromium, a board of 1,000 requests with 479 placed opens in 0.6 s, and a pick or a decline takes under 0.4 s. The server lists all of 111 people. I didn't open a board of 8,000.
- Data: starting on the data of the release from before shaping times and readings, whose placed tins still count; a journal that's cut short, has a changed bit or is missing; and a second server on the same folder. The last four refuse to start, and say why.
- Accounts: looking for a neighbor's address by joining, signing in and resetting; capitals in an address; inviting or deleting a member; a disabled person joining again or using their invitation; two bakers demoting or disabling each other at once; a baker demoted with her screens open; and Back after the baker signs out.
- Shared devices: an unsent correction when a session ends, and an unsent invitation after signing out. Neither reaches the next person.
- Screens: a note for declining one Bread and then another; Take back during her own slow reading; two bakers changing the day; two changes that together would invert a heat range; a lost reply and then a reload; a page that's offline during a shift; tabs asleep past closing with Replan open; odd text in the thermometer; tapping the curve at 390 and 1280 wide; dark mode; and the countdown against a real clock.
