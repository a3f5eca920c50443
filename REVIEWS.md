# Reviews

## 2027-01-09, at 3731d7c
The examples use TICKET.md's Monday, with Ann's Rye and Stew, and Bo's Buns and Meringues.

### Bugs
**1. After "Ask again" with no oven day open, the next neighbor in that tab is shown the request, note and all.**
- Input: Bo's Buns have the note "Key is under the mat". It's 10 PM, so Monday is over, and there's no other day. Bo signs in, and on My bakes presses "Ask again for Buns", which says that the baker hasn't set her next day. He signs out at Your account. In the same tab, Ann presses "Sign in or join" and signs in. The baker adds Saturday, either before or after Ann sends her password. Ann presses "Ask for room".
- Right answer: the usual form, with Bread and no note. SPEC.md says that neighbors see only their own requests, and NOTES.md says that an unsent request goes when its neighbor signs out.
- What it did: Ann's page says "Buns is filled in below, but isn't sent yet", and has Bo's dish, tins, heat, times and note. Pressing "Ask for room on Saturday, Mar 6" saves all that as her request. Seen in the simulated browser and in Chromium.

I found no other bug.

### For the owner to decide
I saw each of these. They look deliberate or are known, but could hurt someone.
1. **A slip in the tins can't be undone.** Ann corrects Rye from 8 tins to 1, which asks no question. Going back to 8 is refused, on an otherwise empty hearth, and she's told to make a new request. At 12:30 that's refused too, since it's too late for the rise, though her dough is already shaped. The ticket allows any tins within the form's limits. This is the open question in NOTES.md.
2. **The baker can miss a note.** Bo corrects his placed Meringues' note to "I can't come at all." It isn't anywhere on her open board, since a note shows only when she picks that bake or Replan moves it. Nor does "Change the day" show any: opening at noon took Stew to 4:00 with no sign of "I can't come before five."
3. **A neighbor may get under 10 minutes' notice.** At 4:20:50 she moves Stew from 5:00 to 4:30, with no warning. Ann's page says "Be at the yard now", before she could have read the mail.
4. **"Back to waiting" can't be undone for a shaped dough.** At 12:30 she puts Rye back, which was shaped at 11:30. Its old slot of 1:30 is then refused as too soon, and nothing else lights up. She was told that Ann "may have started already", but not that the slot couldn't be given back.
5. **Only a warning stops her from moving a bake that's in the oven.** At 1:35 she moved 12 tins of a bread that went in at 1:30 to 8:15, for a rise that's 6 hours and 45 minutes too long. Another 12 tins were then accepted for 1:45.
6. **On a phone, the bottom bar hides most of a refusal.** At 390 by 800, asking for Bread at 1 PM shows only the top line of the refusal under the button.

### What I tried, which held
- In scenes: correcting from two devices, twice over, after Back, and with unsent corrections of two bakes; a lost reply and no network at the deadline; a correction during a move, a decline and a putting back; Replan just after a lost connection, with a long note on a phone, and confirmed by a double press with a lost reply; a draft whose day closes; an invited person joining by the form; and a board of 200 requests in Chromium.
- On the built server, with a stand-in relay: correcting and reading as another neighbor, the baker and a visitor; five placings, six corrections and 16 requests at once; a repeated call; names with line breaks, a NUL, markup, only invisible characters, and 60 and 61 emoji; old and unknown time zones, both changes of the clocks, and the years 1 and 9999; a relay that puts off one neighbor's mail; and a kill and restart.
- I didn't run slow/crowded_day.py, or open the board of a day that large.
