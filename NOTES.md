# Notes

## Rules that always hold
Who may see and do what:
- A visitor sees the coming oven days, their expected heat and the form, and nothing about anyone's requests.
- A neighbor sees only their own requests, and nobody else makes, changes, corrects or withdraws one, not even the baker. They learn nothing of anyone else's requests or address, or of how full the oven is.
- Nothing of a neighbor's request, sent or unsent, is shown to the next person on their device once their session is over.
- Signing in or joining never changes what a visitor entered, even a field that's blank or not yet valid.
- Only the baker sees everyone's requests, decides them, adds, changes or calls off an oven day, and gives or takes back a reading.
- No request of a disabled neighbor can be placed, moved or put back to waiting.

The oven:
- A bake is given a slot only if that hasn't passed, and has space, time and suitable heat for its whole stay, by the corrected curve at that moment. A refused move leaves the old slot standing.
- The hearth never holds more tins than it has room for, at any minute.
- Two oven days never overlap, since there's one oven.
- Nothing but a reading, or taking one back, ever puts a bake at risk, and neither of those changes anyone's request.
- A replan saves exactly the moves that the baker saw, or none.
- A correction never changes when a dough is shaped, or when a bake goes in or comes out.
- Every placed dough gets at least its whole rise, and nobody is told to shape one again while it keeps a slot.
- No shaped dough is put back to waiting until the baker has been warned.

## Other rules
Oven days:
- The oven loses a seventh of its heat above 20 °C each hour.
- A day can be added up to a year ahead. Its times are shown by the bakery's clock, which is that of the device that added it. An opening time that the clocks skip is put forward with them, and one that comes twice is the first of the two.
- The baker's list has every coming day, and the last 8 that are over.
- A day's date can't change, but its time, heat, hours and note can. A new time shifts every placed bake by as much. A new time or heat is refused while the day has readings, or if any placed bake, even one that's done or at risk, would then lack its heat or couldn't make its time. New hours only have to leave every placed bake out by closing.
- Calling a day off is final. It declines every open request with the baker's note, apart from the bakes that have come out.

Requests:
- A request is refused at once if it couldn't be baked even on an empty hearth, or couldn't be ready before the heat is gone.
- A neighbor can ask 10 times for each oven day, counting requests that were withdrawn or declined, but not corrections.
- A neighbor can change anything in a waiting request. Until a placed one's time to go in, they can only correct its name and note, and lower its tins. They can never add tins, even ones that they gave up, since the answer would tell how full the hearth is. A corrected bake keeps its slot, and no mail is sent.
- Whether it's a change or a correction goes by the request as it is on arriving, and a declined one takes neither. Either puts the baker's decision out of date, unless it changes nothing. If a request is placed while its form has an unsent heat, baking time or rise, the form says so, and those have to be dropped before the rest is saved.
- A neighbor can withdraw a request until its time to go in, and that's final.
- An unsent request or change is kept on the device, through a reload and through signing in, until it's sent or discarded or its neighbor signs out. A visitor's goes with their tab. "Ask again" replaces an unsent request, and is for the same day if that's still open. If no day is open, it waits in that tab for that neighbor's next form.
- On any of a neighbor's forms, a refusal is scrolled wholly into view, clear of the top and bottom bars, and so is the first field that's refused.

Slots and shaping:
- Bakes go in when the oven opens, or a whole number of quarter hours later, and are out by closing. A tin's place is free again at the minute that it comes out.
- Time counts in whole minutes. So a slot at 1:30 can be given, and the neighbor's page says that a step is due now, until that minute is over.
- A new slot, or an earlier one by a move or a shift, has to leave 10 minutes to arrive, and the whole rise. That counts from the shaping if the dough is shaped, and otherwise from now. A later slot only has to fit and not have passed.
- A placed dough counts as shaped once its minute for shaping is over, and a bake with no rise never does. That time then stays fixed through every move and shift, and is forgotten with the slot.
- A neighbor's page and mail list the steps in order of time, so a rise of under 10 minutes is shaped after arriving. They show a shaping that's past as done. If the dough will rise for longer than was asked, they say by how much, and to keep it cool, until its minute for going in is over.

The baker's decisions:
- She can place, move, decline, put back or reopen a request until its day closes.
- Before she confirms a decision, her screen names each bake that one of these warnings is due for. She may go ahead, and the tins of a slot that's given up then count as free. If a warning falls due that she wasn't shown, nothing is saved, and she's shown it and presses again.
  - **A longer rise,** and by how much, when a move, a shift or a replan leaves a shaped dough rising for longer than was asked.
  - **In the oven, or done,** by the clock, when she moves, shifts, declines or puts back a bake whose time to go in has come. Calling a day off warns of those that are in the oven.
  - **Its whole rise again,** how long that is, and that it may not get a slot back, when she puts back a shaped dough, even one that's in the oven or done.
- Her lists show the whole note of every waiting or placed request. A picked request also shows its neighbor's email address, since anyone can join under any name.
- Placed bakes are numbered in the order that they go in, on the hearth and in the lists. A block that's too narrow for its name has just its number.

Mail:
- Whoever asked for a bake is emailed when it's placed, moved, shifted, declined or put back to waiting, unless the day is over or they're disabled by then. Each mail has all the slots that they hold on that day.
- The baker is mailed about her own bakes, as any neighbor is. She gets no mail about anyone else's, and sees those arrive on her screen.

Disabling:
- Disabling someone asks first, and says how many requests it will decline. It declines all of theirs that are waiting on a day that isn't over, or are placed for a time that hasn't come, with the note "Your account was disabled." and no mail. That includes any that arrive while the question is open, so that nobody can put it off by asking again.
- The board marks a disabled neighbor's requests. Each can be declined, and a shift takes a placed one along. Enabling them brings nothing back, but the baker can then reopen a request.

Readings:
- From opening until closing, unless the day is called off, the baker can enter a reading, in whole degrees from 30 to 350, or take back the latest, repeatedly. Neither is ever refused because of a bake, or sends mail.
- A reading is for the minute in which the server gets it, and replaces any other of that minute for good. Taking one back asks first, and does nothing if there's a newer one that her screen hadn't shown.
- From a reading until the next, the oven cools as if it had opened at that minute with that heat, which may be hotter than expected. Earlier minutes keep their heat. Everything that shows or checks heat goes by this corrected curve, but only the baker's chart marks the readings, with the original curve faint behind.

Bakes at risk:
- A placed bake that isn't out yet is at risk if the heat is outside its range at any minute of its stay from now on, including the minute that it comes out. It keeps its slot and its tins.
- The board lists these first, and marks them on the hearth. Each says too hot or too cool, with the worst heat that's still to come, and too hot if it's both. Its neighbor's page says that the oven is running hotter or cooler than suits it, and, until its time to go in, that the baker may move it.
- Replan proposes moves for just the bakes at risk whose time to go in hasn't come. Of those that have a lit start, it takes the one with the earliest slot, or the first asked on a tie, and gives it the lit start nearest its slot. It repeats that on the resulting board, until none can move.
- The proposal shows each move's old and new time, note and warnings, and the bakes that would stay at risk, and holds still while she reads it. If any of that would be different when she confirms, or a bake that it names has been corrected, nothing is saved, and she sees the new one. A change in how hot or cool a bake will get doesn't count.
