# Notes

## Open questions
There are none.

## Rules that always hold
Who may see and do what:

- A visitor sees nothing, and can't join without the coordinator's invitation.
- Nobody joins by an invitation whose recorded sender is no longer a coordinator who can sign in.
- A member sees the roster, with the names on it, and their own shifts and changes. They never see an email address or someone else's changes.
- Only you can put your name down, and only you or the coordinator can take it off. The sample season's invented members are the one exception.
- Only the coordinator changes a nest, records its stage, writes its directions, approves wardens, sees the season chart, or previews or sends an appeal.
- Only you turn your appeals off or on.
- Only you change your role, except that a warden who loses approval becomes a recorder.
- Directions to a nest reach only the coordinator and people who are confirmed there, from the start of the day before their shift until it ends. They're never mailed.
- Everyone to whom a shift has opened a nest's directions is on the coordinator's lists, with their address, for as long as the nest exists. Only she sees those.
- A watcher's note reaches only its author, the coordinator and people who are confirmed at that watch point, from the start of the day before their shift there until it ends.
- Nobody reads another watcher's note at a time when they couldn't read that nest's directions.
- Only someone who was confirmed on a shift as it began, or who stepped in to it, can leave a note about it.

The roster:

- A watch point never has more people than its cap, counting both shifts at a handover, even when two people claim a place together.
- A learner is only confirmed alongside an approved warden. If that warden withdraws or changes role, the learner goes to the head of the waiting list, or leaves too if the shift has begun.
- Nobody waiting displaces someone confirmed who still fits, or is confirmed while someone ahead of them could be.
- During a handover, nobody loses a place on a later shift so that one on the shift that's ending can be kept.
- Only an approved warden holds a warden's place.
- Changing your role never costs you your place or your turn.
- Nobody changes their role on a shift that has begun.
- Nobody is down for two places at once.
- A disabled member's name is never put down, even by the sample season.
- Nobody is stood down by a change to a nest unless the coordinator saw their name before she confirmed it.
- Whenever someone else's action changes your place, you're told. Each place gets its own notice, which names the shift and says what happened. Someone who is stood down is never told that they were taken off, or the other way round.
- Anyone who gives up or loses a confirmed place once its shift has begun, for whatever cause, stays on its record as having left at that time. That record is never changed, short of removing its nest.
- An hour that has passed guarded never becomes unguarded because someone withdraws or is stood down.
- Changing the watch hours never changes the unguarded hours so far, or hides a shift that was kept.
- Once a shift has begun, nobody is told that its waiting list will fill a place.
- A shift that has ended is never changed, short of removing its nest.

Gaps. A gap is a nest's shift, within its watch hours, whose three hours aren't over, and on which nobody holds a confirmed place at any watch point:

- Nobody joins a shift that has begun, except by stepping in to a gap. Its record then shows from when they were there, and that is never changed.
- Stepping in never breaks a cap or costs anyone a place, and just one of those who try together gets the gap.
- Stepping in never turns an hour that began earlier into a guarded one.
- An appeal never asks anyone about a gap that they couldn't have taken when it was sent, or about the same gap twice. A gap that's filled and opens again is a new one.

## Other rules
Shifts:

- All times are the club's, which is UK time. Hours are counted by the clock, even on the night that it changes.
- If the server's clock is set back, the roster follows it, so a shift that had ended can be under way again. If that's now over its cap, the next change at its nest stands someone down with no preview. Until then, or until it ends again, changes to the roster at other nests fail.
- A place needs no approval, so any member can take tomorrow's shift and read the directions.
- Shifts start every three hours from midnight, within a nest's watch hours. Each lasts 15 minutes into the next, which is the handover.
- Someone who stays on for the next shift at the same watch point counts once. Back-to-back shifts at different watch points overlap, so they're refused, even on a waiting list.
- Once a shift has begun, nobody comes off its waiting list, which lapses. So a place that's lost during a shift isn't refilled from the list, or restored if the change is taken back. You can withdraw until it ends. Someone who is stood down or taken off during it is told that it's for the rest of the shift, even if they were only on its lapsed waiting list. They held no place then, so they may still step in.
- A sheet shows a lapsed list as lapsed, without numbers, and Withdraw and Remove say that nobody from it will take over. If the shift begins while that question is open, or its answer is on the way, nothing is changed, and you have to decide again.
- A place that has been left takes no room, accompanies no learner, clashes with no other, and opens neither directions nor other people's notes. The headcounts on a shift's sheet leave it out.
- If the place that you asked for has just gone, you're told, and aren't put on the waiting list unless you ask.
- Caps don't look ahead. Every coming shift has the cap of the stage that was last recorded, and so does one that's under way.
- A cap of 0 closes a watch point for that stage.
- A shift at its cap leaves no room for a handover, so only someone who stays on can take the shift before or after. The season screen points out those gaps, and the coordinator can take someone off.
- "Shifts done", on the Members screen, counts a shift only if the person held their place for all three of its hours, whether or not they stepped in or left. "To come" counts every confirmed place that hasn't ended.

Stepping in:

- Anyone may take a gap that has begun, as a recorder or an approved warden. They're confirmed at once or refused, and never wait.
- They must fit the cap from then on, handovers included. A shift that has ended takes no room and clashes with nothing, and a sheet's headcount for a handover leaves out anyone who stepped in after it.
- A lapsed place on a waiting list neither bars them nor gives priority. Someone who left that shift, for whatever cause, can't return to it at that watch point, but can at another.
- Times are kept to the minute, so someone who steps in while the clock shows 14:00 guards the hour from 14:00.
- Otherwise it's an ordinary confirmed place, with directions, notes and a note of their own.

Asking for cover:

- Watchers wanted lists the gaps in the season screen's next seven days for which you'd be confirmed at once as a recorder, with the watch points that are open to you. The soonest is first, and then they go by nest name, ignoring case.
- An appeal is for one nest or all. It sends each member but its sender one mail, which names the gaps there that are on their list, apart from any that they've been asked about or that their own withdrawal opened. Someone with none gets no mail. Other coordinators count as members.
- If the roster changes between an appeal's preview and its sending, it goes to whoever can help at that moment, and she's told how many that was.
- A gap that goes out of the watch hours and comes back without being filled isn't new, so nobody is asked about it again.
- Appeals start on, and turning them off affects no other mail. Disabled members and those who are only invited get none.
- An appeal is refused if the site isn't set up to send mail, so that nobody is counted as asked who wasn't.
- A mail about gaps that has had to wait is dropped if its reader should no longer get it, as when they've since been disabled or turned appeals off. They still count as asked.
- When someone's own withdrawal opens a gap on a shift that's under way, or begins today or tomorrow, every other coordinator who can sign in is mailed the nest, the shift and who withdrew. Nothing is sent if the waiting list fills it at once.

Changing role:

- You can change the role of one place at a time, confirmed or waiting, until its shift begins. Choosing the role that you have changes nothing.
- It's refused, with the reason, if you'd be a warden without approval, or a confirmed learner with no other warden confirmed on that shift. A warden who is only waiting doesn't count. It's also refused if a clock set back has left the watch point over its cap, and settling that would cost you this place or turn.
- A shift's only confirmed warden may change role beside a confirmed learner, after a warning. Changing back only restores the learner if there's still room.
- Someone who is waiting may become a learner on a shift that has no warden. They keep their number, but are passed over until it has one.
- You're stood down by your new role, as having asked when you first did.
- It isn't a withdrawal, so it opens no gap and doesn't list you among those who withdrew.
- The waiting list is then worked as usual. So a learner who was only waiting for a warden is confirmed at once on becoming a recorder or a warden, and a new warden brings in learners if there's room.
- You get no notice or mail about the place that you changed, even if that confirms it. Any other place that's confirmed or lost as a result gets its usual notice.

Waiting and standing down:

- A free place goes at once to the first person waiting who can use it. Neighbouring shifts compete for room at their handover, so a watch point has one queue, and each shift shows its part of that.
- Learners are stood down first, then recorders, then wardens, and within each, whoever asked last. But the most senior person on each shift goes after all of those, so with a cap of 2 or more it stays guarded.
- During a handover, places on the shift that's ending are given up before any others, in that order among themselves. Someone who stays on takes no extra room, so the cap doesn't cost them the earlier place while they keep the later.
- People who are stood down go to the head of the waiting list, unless their shift has begun.
- A learner whose warden withdraws or changes role stays confirmed beside another confirmed warden. If the other warden is only waiting, the learner goes to the head of the list, and keeps their place only if there's still room once that warden is confirmed. With a cap of 2, a recorder who waits ahead of the warden gets the other place.
- Shifts that fall outside a shortened season or shortened hours are cancelled. That's also how to end the watch on a nest that has failed.
- A warden who loses approval keeps their coming places as a recorder. A member who is disabled loses theirs.
- Each change to your place is also mailed to you, in one mail for each cause and nest. There's no limit on changes or their mail, and notices are kept for good.

Nests:

- Laying, hatching and fledging are recorded in that order, each with a date that isn't in the future. The latest can be taken back.
- A season lasts at most a year. Its first and last days apply to all of it, however lately they were changed.
- Once a shift's three hours are over, whether it was within the watch hours is settled for good, on the chart, in its totals and on the roster. Other shifts follow the hours as they are now. A nest that an earlier release saved counts as having always had the hours that it had at the upgrade.
- Where the hours differ from day to day, the chart leaves the other shifts blank, and the roster calls them "Not watched". A shift that shorter hours cancelled while it was under way isn't charted, but the roster still shows who left it.
- If the server's clock is set back, shifts that had been settled keep their hours until the nest's details are next saved.
- Unguarded hours are whole hours of the clock. An hour is guarded if some one person, even a recorder alone, held a confirmed place at that nest for all of it.
- The season screen lists the unguarded hours of the shift that's under way, even once someone has stepped in.
- The chart draws a shift as partly guarded if one or two of its hours were, and as having a warden only if one was there for all three. A warden who loses approval during a shift counts as a recorder for all of it.
- A nest can be removed, with its history, once no shift there that hasn't ended has a name on it, even on a waiting list that has lapsed. Those who have left don't count.
- The nest's screen has three lists of who has had its directions: those who can read them now, those who kept a shift, and those who withdrew or were stood down. Anyone who left during a shift is on the last, and someone is once on each list that applies. A sample member whose invitation was withdrawn never signed in, and has no address.
- A note can be written or taken back until the end of the day after the shift, even by someone who left it early.
- Watchers are shown the notes of the two latest shifts at their watch point that have any, the later shift first.
- Until a watch point's note opens to you, you're told the day on which it will, whether or not there is one.
- The nest's screen shows its latest 20 notes, and any older one that watchers are still being shown.

Invitations:

- When a coordinator is disabled or made an ordinary member, every open invitation that she was the last to send is withdrawn as if by hand, even one that has expired. Whoever does it is told how many. Restoring her doesn't restore them.
- A sample member counts as invited by her only if she sent them a new invitation. They then lose their coming places too, and a notice that follows from that names all who went together.

Names:

- You can't change your name to one that someone else has, ignoring case and extra spaces. That includes members who are disabled or only invited.
- Someone who shares a name can save it again as it is, but can't change its case or spacing while the other person has it.
- Only a coordinator may change their name to "Coordinator", and only if nobody else has it.
- Invitations, the sample and names that are already saved aren't checked, so two people can share a name.
