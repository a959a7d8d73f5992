# Reviews

## 2027-01-08, of 2a99f7f
Two bugs, both about recordings. Neither breaks a rule that's proved.

Everything was tried from C++, on the release build:
- Four million random shows on rigs of one to six channels, against a new model written from NOTES.md. It checked the board after each step, whom each load pushed out, and that no instruction was wasted. That found bug 2, and nothing else.
- By hand: answers that cross with other reports, a restart, the largest ids, frames, margin and first ticket, and README.md's examples, with the address and undefined-behavior sanitizers on.
- Playing right through a show with a dead channel. Even with the sanitizers, 100 clips took 0.01 s in all, 1,000 took 1 s and 3,000 took 11 s.

The cases below have channels 0 and 1 on server 1, 2 and 3 on server 2, a margin of 50, and nothing on air at first. To *settle* is to take all the instructions and confirm each load, until there are none.

### Bug 1. A recording isn't tried again if its early load fails just after it gets its frames
1. Insert clip 1, complete and important. Settle, play it on channels 0 and 2, and report 0 on air.
2. Insert clip 2 after it, important and with 20 frames recorded. Start it at 125.
3. Take the instructions. Tickets 3 and 4 load it on channels 1 and 3, at a frame that isn't recorded yet.
4. Report 175 frames. Then report tickets 3 and 4 failed, as when those loads time out.
5. Settle, report 5,000 frames, settle, and take.

**Right answer:** clip 2 is loaded again, and take plays it. README.md says of these very numbers, "It's loaded as soon as it has any frame, and if that fails, it's tried again at 175." The open question in NOTES.md has it shown as failed only "until it's the margin past its start frame". That's what happens if the two halves of step 4 are swapped.

**What it did:** it released channels 1 and 3, and left them empty. Clip 2 is cued and shown as failed, and take plays nothing. Cueing it again mends that. A clip that isn't important is stuck in the same way, as retrying, if just one channel is free. NOTES.md's rule on when failures are forgotten allows this, so the two files disagree.

### Bug 2 (small). A recording whose frames fall to none loses its load
1. Insert clips 1 to 5. Clip 1 has 100 frames recorded, and the rest are complete. Cue 1, and settle.
2. Report 0 frames of clip 1, and settle. Report 100 frames again, and take.

**Right answer:** there's no instruction in step 2, and take plays clip 1. NOTES.md says that a recording "keeps its load if its frames then fall, even to none". That's what happens if they fall to 1, or if there's no clip 5.

**What it did:** it loaded clip 5 on channel 0, over the cued clip. Clip 1 is shown as waiting, and take plays nothing.

### For the owner to decide
Each of these was seen. The written rules allow them, but they could hurt a show.
- **A cued recording that's short of its start frame can knock out the standby.** This bears on the open question. With clips 1 to 6, standby 6 loaded and clip 1 playing, clip 2 has 20 frames and starts at 125. It fails on channels 1 and 3, and then takes the standby's channel. Until the standby's new load is confirmed, take plays nothing.
- **Such recordings get good channels shown as failing.** With three of them and no other clips, all four channels were.
- **A late `report_played` clears the running-short warning.** With 100 frames recorded, reporting 80 played gives the warning, and a stale 10 then takes it away. README.md doesn't ask for these reports in order.
- **A new take can be played from the old take's load.** If a recording's frames go from 100 to 0 to 60 and no other clip wants its channel, it's ready on its first ticket. Only NOTES.md says to remove it and insert it again.
- **A restart forgets what's playing off air.** With channel 0 reported on air, a new Playout loads over channel 2 at once, where the mirror may be rolling. Reporting that channel as on air too would protect it, but README.md doesn't say so.
- **Swapping two clips that have been played can cue one again.** Play 1 and 2 of three, and move 1 to position 1. Clip 1 is then cued, in place of 3.
- **An important clip can go without a mirror while a channel is idle.** Settle clips 1 to 3, remove 2, and add an important clip 4. It's ready on server 2 alone, and that server's other channel is empty.
- **A recording that's removed as it plays gets no running-short warning,** even if it's inserted again. The owner has already accepted this one.

## 2027-01-08, second review, of 73a4ec2
No new bug. The code hasn't changed since the review above, so its two bugs are still open.

This one looked where that one didn't:
- **States that random shows seldom reach.** The planner was handed 50 million made-up states, on two to eight channels and one to four servers, with many failures on record. It never sent a channel two loads, left one idle that a needed clip could use, or kept the clip that's next up waiting behind a later one.
- **Every healthy show of eight clips,** each important or not and a standby or not, with three timings of the finish report. Each take played the right clip, with its mirror if it was important, and not on the channel of the one before.
- **Changing one thing that shouldn't matter,** in 5,000 random shows: extreme ids, server numbers and first ticket, each edit and report sent twice, refused calls in between, and two more channels that stay offline. No answer changed.
- **Rule 15.** 20,000 random shows with no start frames gave the same answers as a build of f10f80b, from before the ticket.
- **The C++ side:** a Playout on each of four threads, one passed from thread to thread, a 64 KB stack, and linking statically, into a shared object and with `-O3 -flto`. Valgrind found no bad access or leak. Memory didn't grow over a million clips that were inserted and removed, with one channel dead.

The rig and *settle* are as above.

**For whoever fixes bug 1:** it needs no start frame. With only channel 3 free, send the load of a recording of 20 frames, report it complete, and then report that load failed. It stays retrying, and channel 3 stays empty.

### For the owner to decide
Each of these was seen from C++, on the release build. The written rules allow them, but they could hurt a show. The worst is first.
- **A short storage outage can fail the whole show, and it stays failed.** With clips 1 to 12 and standby 12, fail every load until there are no more, which takes 48. Once the storage is back, cueing 1 loads it and take plays it. But clip 2 is then cued and failed, as is the standby, and take plays nothing with three channels empty. Reporting each channel offline and back mends it, as README.md says. But channel 0 is no longer shown as failing, so nothing tells the operator that it needs that too.
- **A clip whose play fails is passed over, with no sign on the board.** Settle, take clip 1, and report its ticket failed. It's shown as waiting, and the next take plays 2. A channel that confirms its loads but fails every play lost clips 1, 5, 8 and 11 of 12 in this way, and kept being used.
- **A mirror that can't be played yet can cost the standby.** Clip 1 is playing with its mirror, and a standby is ready. Insert an important replay of 10 frames next. It takes both other channels, so take plays nothing until the replay has 50. That's the order that the standby ticket asked for, but it's also the moment that a standby is for.
- **A ready standby can be pushed out while a channel is empty.** With server 2 offline, play clip 1 on channel 0, and report it finished and off air. Standby 2 is ready on channel 1. Insert a clip next: it takes channel 1, to avoid the one that played last, and the standby starts again on 0. Take plays nothing until a load is confirmed.
- **A standby that's played can go back to a channel that's known to be failing.** With clips 1 to 12, standby 12 and channel 3 failing every load, settle and play 12. It's sent to channel 3, so there's no standby until that load has timed out and another is confirmed.
- **Moving the playing clip and putting it back cues it again.** Play 1 of three, move it to position 2 and back to 0, and settle. The running order is as it was, but take plays 1 again, in place of 2. This is close to the swap in the review above.
