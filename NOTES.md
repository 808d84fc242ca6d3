# Notes

## Open questions
There are none.

## Rules that always hold
Who may see and do what:

- A visitor sees nothing. Nobody joins without an invitation, or by one whose recorded sender is no longer a coordinator who can sign in.
- A member sees the roster, with the names on it, and their own shifts and changes. They never see an email address or someone else's changes.
- Only you put your name down, change your role, or turn your appeals off or on, and only you or the coordinator take your name off. The two exceptions are that the sample season books its invented members, and that a warden who loses approval becomes a recorder.
- Only the coordinator changes a nest, records its stage, writes its directions, approves wardens, sees the season chart, or previews or sends an appeal.
- Directions to a nest reach only the coordinator and people who are confirmed there, from the start of the day before their shift until it ends. They're never mailed.
- Everyone to whom a shift has opened a nest's directions is on the coordinator's lists, with their address, for as long as the nest exists. Only she sees those.
- Only someone who was confirmed on a shift as it began, or who stepped in to it, can leave a note about it. The note reaches only its author, the coordinator, and people whose place at that very watch point has the directions open.

The roster:

- A watch point never has more people than its cap, counting both shifts at a handover, even when two people claim a place together.
- Only an approved warden holds a warden's place, and a learner is only confirmed alongside one. If that warden withdraws or changes role, the learner goes to the head of the waiting list, or leaves too if the shift has begun.
- Nobody is down for two places at once, and a disabled member's name is never put down, even by the sample season.
- Nobody waiting displaces someone confirmed who still fits, or is confirmed while someone ahead of them could be.
- During a handover, nobody loses a place on a later shift so that one on the shift that's ending can be kept.
- Changing your role never costs you your place or your turn, and can't be done once the shift has begun.
- Nobody is stood down by a change to a nest unless the coordinator saw their name before she confirmed it.
- Whenever someone else's action changes your place, you're told. Each place gets its own notice, which names the shift and says what happened. Someone who is stood down is never told that they were taken off, or the other way round.

The record:

- Whoever steps in to a shift, or gives up or loses a confirmed place once it has begun, is on its record with the time. Neither that nor a shift that has ended is ever changed, short of removing the nest.
- An hour that has passed guarded never becomes unguarded because someone leaves, and one that has begun never becomes guarded because someone steps in.
- Changing the watch hours never changes the unguarded hours so far, or hides a shift that was kept.

Gaps. A gap is a nest's shift, within its watch hours, whose three hours aren't over, and on which nobody holds a confirmed place at any watch point:

- Once a shift has begun, nobody joins it except by stepping in to a gap, and nobody is told that its waiting list will fill a place.
- Stepping in never costs anyone a place, and just one of those who try together gets the gap.
- An appeal never asks anyone about a gap that they couldn't have taken when it was sent, or about the same gap twice. A gap is a new one only if it has been filled and opened again, and not if it went out of the watch hours and came back.

## Other rules
Shifts and caps:

- Shifts start every three hours from midnight, within a nest's watch hours, and each lasts 15 minutes into the next, which is the handover. Hours and minutes go by the club's clock, even on the night that it changes.
- Someone who stays on for the next shift at the same watch point counts once, so only they can take the shift before or after one that's at its cap. The season screen points out such gaps. Back-to-back shifts at different watch points overlap, so they're refused, even on a waiting list.
- Every shift that hasn't ended has the cap of the stage that was last recorded. A cap of 0 closes a watch point.
- If the place that you asked for has just gone, you're told, and aren't put on the waiting list unless you ask.

Waiting and standing down:

- A free place goes at once to the first person waiting who can use it, so a learner keeps their number but is passed over until the shift has a warden. Neighbouring shifts compete for room at their handover, so a watch point has one queue, and each shift shows its part of that.
- Learners are stood down first, then recorders, then wardens, and within each, whoever asked last. But the most senior person on each shift goes after all of those, so with a cap of 2 or more it stays guarded. They go to the head of the waiting list, unless their shift has begun.
- During a handover, places on the shift that's ending are given up before any others, in that order among themselves. Someone who stays on doesn't lose the earlier place to the cap while they keep the later.
- A learner whose warden goes stays confirmed beside another confirmed warden. If the other is only waiting, the learner keeps their place only if there's still room once that warden is confirmed. With a cap of 2, a recorder who waits ahead of the warden gets it.
- Shifts that fall outside a shortened season or shortened hours are cancelled, which is also how to end the watch on a nest that has failed. A member who is disabled loses their coming places.
- Each notice is kept for good, and is also mailed, in one mail for each cause and nest. You get neither for a place that you yourself cancelled, stepped in to or changed the role of, even if that confirms it. You do for any other, as when a coordinator's own change of cap stands her down.

Changing role:

- You change the role of one place at a time, confirmed or waiting. It isn't a withdrawal, and you're stood down by your new role, as having asked when you first did.
- It's refused, with the reason, if you'd be a warden without approval, or a confirmed learner with no other confirmed warden on that shift.
- A shift's only confirmed warden may change role beside a confirmed learner, after a warning. Changing back only restores the learner if there's still room.

Once a shift has begun:

- Its waiting list lapses, so a place that's lost isn't refilled, or restored if the change is taken back. The sheet shows the list as lapsed, without numbers. If the shift begins while Withdraw or Remove is asking, or the answer is on the way, nothing changes and you have to decide again.
- You can withdraw until it ends. Someone who is stood down or taken off is told that it's for the rest of the shift, even if they were only on its lapsed list.
- A place that has been left takes no room, accompanies no learner, clashes with no other, opens neither directions nor other people's notes, and isn't in the sheet's headcounts. Its holder can't return to that shift at that watch point, but can at another.
- Anyone may step in to a gap as a recorder or an approved warden, and a lapsed wait neither bars them nor gives priority. They're confirmed at once if they fit the cap from then on, and are otherwise refused. A shift that has ended takes no room and clashes with nothing, and the headcount for a handover leaves out anyone who stepped in after it.

Asking for cover:

- Watchers wanted lists the gaps in the season screen's next seven days for which you'd be confirmed at once as a recorder, with the watch points that are open to you. The soonest is first, and then they go by nest name, ignoring case.
- An appeal is for one nest or all. It mails each member or other coordinator once, with the gaps there that are on their list at that moment, apart from any that their own withdrawal opened. It leaves out its sender, anyone with no such gap, and anyone who is disabled, is only invited or has turned appeals off. She's told how many it went to, which may differ from its preview.
- Appeals start on, and turning them off affects no other mail. An appeal is refused if the site isn't set up to send mail.
- When someone's own withdrawal opens a gap on a shift that's under way, or begins today or tomorrow, every other coordinator who can sign in is mailed the nest, the shift and who withdrew.
- A mail about gaps that has had to wait is dropped if its reader should no longer get it, as when they've since been disabled or turned appeals off. They still count as asked.

Nests and their hours:

- Laying, hatching and fledging are recorded in that order, each with a date that isn't in the future. The latest can be taken back.
- A season lasts at most a year. New first and last days apply to all of it, but new watch hours apply only to shifts whose three hours aren't over.
- Where the hours differ from day to day, the chart leaves the other shifts blank, and the roster calls them "Not watched". A shift that shorter hours cancelled while it was under way isn't charted, but the roster still shows who left it.
- An hour of the clock is guarded if some one person, even a recorder alone, held a confirmed place at that nest for all of it. Times are kept to the minute, so someone who steps in while the clock shows 14:00 guards the hour from 14:00. The season screen lists the unguarded hours of the shift that's under way, even once someone has stepped in.
- The chart draws a shift as partly guarded if one or two of its hours were, and as having a warden only if one was there for all three. A warden who loses approval during a shift counts as a recorder for all of it.
- A nest can be removed, with its history, once nobody is confirmed or waiting on a shift there that hasn't ended, even on a list that has lapsed.

Directions and notes:

- The nest's screen lists who can read its directions now, who kept a shift, and who withdrew or was stood down, which includes anyone who left during a shift. Someone is once on each list that applies. A sample member whose invitation was withdrawn has no address there.
- A note can be written or taken back until the end of the day after the shift, even by someone who left it early.
- Watchers are shown the notes of the two latest shifts at their watch point that have any, the later shift first, however lately an older one was written. Until those open to you, you're told the day on which they will, whether or not there are any. The nest's screen shows its latest 20 notes, and any older one that watchers are still being shown.

Members:

- "Shifts done" counts a shift only if the person held their place for all three of its hours. "To come" counts every confirmed place that hasn't ended.
- When a coordinator is disabled or made an ordinary member, every open invitation that she was the last to send is withdrawn, even one that has expired, and restoring her doesn't restore them. Whoever does it is told how many. A sample member counts only if she sent them a new invitation. They then lose their coming places too, and a notice that follows from that names all who went together.
- You can't change your name to one that someone else has, ignoring case and extra spaces, even if they're disabled or only invited. Someone who already shares a name can only save it again exactly as it is. Only a coordinator may change theirs to "Coordinator".

If the server's clock is set back:

- The roster follows it, so a shift that had ended can be under way again. Shifts keep the watch hours that they were settled with until the nest's details are next saved.
- If that leaves a shift over its cap, the next change at its nest stands someone down with no preview, though a change of role is refused if it would cost you that place or turn. Until then, or until the shift ends again, changes to the roster at other nests fail.
