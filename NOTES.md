# Notes

## Open questions
None.

## Rules that always hold
Who may see and do what:
- A visitor sees the coming oven days, their expected heat and the form, and nothing about anyone's requests.
- A neighbor asks for room, and sees, changes, corrects and withdraws only their own requests. They learn nothing of anyone else's requests or address, or of how full the oven is.
- Nothing of a neighbor's request, sent or unsent, is shown to the next person on their device once their session is over.
- Signing in or joining never changes what a visitor entered, even a field that's blank or not yet valid.
- Only the baker sees everyone's requests, and only she places, moves or declines one.
- Only the baker adds, changes or calls off an oven day.
- Only the baker gives or takes back a thermometer reading, and that never changes anyone's request.
- No request of a disabled neighbor can be placed, moved or put back to waiting.
- Nobody asks from someone else's account, and the baker can't rewrite what a neighbor asked for.

The oven:
- A bake is given a slot only if it has space, time and suitable heat for its whole stay, by the corrected curve at that moment.
- Nothing but a reading, or taking one back, ever puts a bake at risk.
- A replan saves exactly the moves that the baker saw, or none.
- The hearth never holds more tins than it has room for, at any minute.
- A refused move leaves the old slot standing.
- A correction never changes when a dough is shaped, or when a bake goes in or comes out.
- Nobody is given a slot that has passed.
- Every placed dough gets at least its whole rise, and nobody is told to shape one again while it keeps a slot.
- No shaped dough is put back to waiting until the baker has been warned.
- Two oven days never overlap, since there's one oven.

## Other rules
- The hearth holds 12 tins. A tin's place is free again at the minute that it comes out.
- The oven loses a seventh of its heat above 20 °C each hour. The baker says how hot it is when her loaves come out, and for how many hours she lends it.
- Bakes go in when the oven opens, or a whole number of quarter hours later, and are out by closing.
- Times are shown by the bakery's clock, which is that of the device that added the oven day.
- Time counts in whole minutes, so a slot at 1:30 can be given, and a dough can be shaped for 11:30, until that minute is over. There's no margin for reading the mail. The neighbor's page says that a step is due now for all of its minute.
- A request is refused at once if it couldn't be baked even on an empty hearth, or couldn't be ready before the heat is gone.
- A neighbor can ask 10 times for each oven day, counting requests that were withdrawn or declined.
- A request or a change that hasn't been sent is kept on the device, through a reload and through signing in, until it's sent or discarded or its neighbor signs out. A visitor's goes with their tab, or to the first person who signs in on it. "Ask again" replaces it, and is for the same day if that's still open. If no day is open, it waits in that tab for that neighbor's next form.
- On any of a neighbor's forms, a refusal is scrolled wholly into view, clear of the top and bottom bars, and so is its field if it has one. If several fields are refused, that's the first.
- A neighbor can change a request while it's waiting, and withdraw it until its time to go in. A withdrawal is final.
- Until a placed request's time to go in, its neighbor can correct what they're bringing and their note, and lower its tins, within the form's limits. A correction never adds tins, even on an empty hearth, since the answer would tell how full it is. So tins that were given up can't be taken back, and extra ones need a new request. Its heat, baking time and rise can't change. It keeps its slot, even if it's shaped or at risk. A correction sends no mail, and doesn't count toward the 10 requests.
- A change or a correction applies to the request as it is on arriving. So it's a correction if the request has been placed or moved meanwhile, an ordinary change if it's waiting again, and refused if it's been declined. If it's placed while the form has an unsent heat, baking time or rise, the form says so, and those have to be dropped before the rest is saved.
- A change or a correction makes the baker's decision on that request out of date, unless it changes nothing.
- A neighbor shapes the dough one rising time before it goes in, and arrives 10 minutes before. A new slot has to leave time for both, and so does a move or a shift to an earlier one. Their page and mail list the steps in order of time, so a rise of under 10 minutes is shaped after arriving.
- A placed dough counts as shaped once its minute for shaping is over. That time then stays fixed, through every move and every shift of the day. Losing the slot forgets it, so the dough needs its whole rising time again. A bake with no rise is never shaped.
- A bake that has a slot can always move later, if that fits and hasn't passed. A shaped dough can also move or shift earlier, if that gives it its whole rise since shaping, and 10 minutes to arrive.
- Before the baker confirms a move or a shift that leaves a shaped dough rising for longer than was asked, her screen names it and says by how much. She may go ahead.
- Before she moves, declines or puts back a bake whose time to go in has come, or shifts its day, her screen names it and says that by the clock it's in the oven, or done. She may go ahead, since its neighbor may be late, and its tins then count as free. Calling a day off names the bakes that are in the oven too, since it declines them.
- Before she puts back a shaped dough, even one that's in the oven or done, her screen names it and says that it's shaped, will need its whole rise again, how long that is, and that it may not get a slot back. She may go ahead. Declining one has no such warning.
- If a warning falls due while her decision is on its way, nothing is saved. Her screen then shows the warning, and she presses again. For putting a bake back, that also goes for one that falls due while the question is open, and she's asked again.
- The neighbor's page and mail show when a dough was shaped, as done. If it will rise for longer than was asked, they say by how much, and to keep it cool, until its minute for going in is over.
- In the baker's lists, every waiting or placed request shows its neighbor's whole note, whether or not it's picked or at risk.
- A picked request shows its neighbor's email address beside the name, since anyone can join under any name. Only bakers see it.
- Declining takes a note. The baker can move, decline or reopen a request until the day closes.
- A day can be added up to a year ahead. Its date can't change, but its time, heat, hours and note can. A new time moves every placed bake by as much. While it has readings, its time and heat can't change. A change of either is refused if a placed bake, even one that's done, wouldn't have its heat or couldn't make its new time. That includes one that lacked its heat already. A change of only its hours or note is never refused for heat, but every placed bake has to be out by closing.
- The baker's list has every coming day, and the last 8 that are over.
- Calling a day off is final. It declines every open request with the baker's note, apart from the bakes that have come out.
- Disabling someone asks first, and says how many requests it will decline. It declines all of theirs that are waiting or placed on days that aren't over, with the note "Your account was disabled.", and sends no mail. A bake whose time to go in has come is left. It also declines any that arrive while the question is open, so that nobody can put off being disabled by asking again.
- The board marks a disabled neighbor's requests. Each can be declined, and a shift of the day still takes it along. Enabling them brings nothing back, but the baker can then reopen a request.
- A neighbor is emailed when their bake is placed, moved, declined or put back to waiting, unless the day is over or they're disabled by then. Each mail has all the slots that they hold on that day. The baker gets no mail, and sees requests arrive on her screen.

Readings:
- From opening until closing, unless the day is called off, the baker can enter a reading, in whole degrees from 30 to 350. It's for the minute in which the server gets it, and replaces any other of that minute. It may be hotter than expected.
- During those hours she can take back the latest, repeatedly. Her screen asks first, and nothing is taken back if there's a newer one that it hadn't shown. A reading that was replaced doesn't come back.
- From a reading until the next, the oven cools as if it had opened at that minute with that heat. Earlier minutes keep their heat. Everything that shows or checks heat goes by this corrected curve, for visitors and neighbors too. Only the baker's chart marks the readings, with the original curve faint behind.
- A reading, or taking one back, is never refused because of a bake, and sends no mail.

Bakes at risk:
- A placed bake that isn't out yet is at risk if the heat is outside its range at any minute of its stay from now on, including the minute that it comes out. It keeps its slot and its tins, and can be moved, declined or put back as usual.
- The board lists these first, and marks them on the hearth. Each says too hot or too cool, with the worst heat that's still to come. One that's both says too hot, since that comes first.
- Its neighbor's page says that the oven is running hotter or cooler than suits it, and, until its time to go in, that the baker may move it.
- Replan proposes moves for the bakes at risk whose time to go in hasn't come. Of those that have a lit start, it takes the one with the earliest slot, or the first asked on a tie, and gives it the lit start nearest its slot. It repeats that on the resulting board, until none can move. No other bake moves, and a disabled neighbor's has no lit start.
- She sees each move's old and new time, its neighbor's note, the usual warnings, and the bakes that would stay at risk. That holds still while she reads it. Confirming saves all the moves together, and each is mailed as usual. If the proposal would be different by then, nothing is saved, and she sees the new one.
- A proposal is different if its moves, its warnings or the bakes that would stay at risk change, or if any bake that it names is corrected. A change in how hot or cool a bake will get doesn't count. A note has no effect on which moves are proposed.
- Placed bakes are numbered in the order that they go in, on the hearth and in the lists. A block that's too narrow for its name has just its number.
