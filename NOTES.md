# Notes

## Open questions
- **Does "her form, then sign in" let a visitor fill it in first?** We took it that way. A visitor sees the oven days and fills in the form, and signs in to send it.
- **Is a bake that can't rise in time unsuitable?** The brief only names heat and space. We also refuse a slot if the neighbor would have had to shape the dough already.
- **May there be more than one baker?** We let the baker give her role to someone else, such as a partner. Every baker sees and decides every request.

## Rules that always hold
Who may see and do what:
- A visitor sees the coming oven days, their expected heat and the form, and nothing about anyone's requests.
- A neighbor asks for room, and sees, changes and withdraws only their own requests. They can't find out what anyone else has asked for, or how full the oven is.
- Only the baker sees everyone's requests, and only she places, moves or declines one.
- Only the baker adds, changes or calls off an oven day.
- Nobody asks in someone else's name, and the baker can't rewrite what a neighbor asked for.

The oven:
- A bake is accepted only if the heat suits it for its whole stay.
- The hearth never holds more tins than it has room for, at any minute.
- A refused move leaves the old slot standing.
- Nobody is given a slot that has passed, or that leaves their dough too little time to rise.
- Two oven days never overlap, since there's one oven.

## Other rules
- The hearth holds 12 tins. A tin's place is free again at the minute that it comes out.
- The oven loses a seventh of its heat above 20 °C each hour. The baker says how hot it is when her loaves come out, and for how many hours she lends it.
- Bakes go in when the oven opens, or a whole number of quarter hours later, and are out by closing.
- Times are shown by the bakery's clock, which is that of the device that added the oven day.
