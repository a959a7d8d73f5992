# Notes

## Open questions
None.

## Rules that must always hold
1. **On air.** A channel that's on air, or still playing, is never loaded with another clip or released.
2. **Ready.** A clip is shown as ready only after its latest load is confirmed, and only a ready clip is played.
3. **Restart.** An answer to a ticket below a Playout's first never changes what it shows or does.
4. **Recording.** A clip that's still recording is loaded only once its start frame has been recorded, and starts only when enough frames are safely ahead of that.
5. **Start frame.** A clip is only ever started from the start frame that it has at that moment.
6. **Mirror.** A clip's mirror is never on the same server as its main copy, and one that's loaded is shown and played with it.
7. **Jump.** Wherever the director jumps, that clip gets a channel if any is free to take it, once its start frame has been recorded.
8. **Turn.** A load only replaces a less urgent clip or a spare copy, however far a recording's frames fall. So a standby loses its last copy only for the cued clip, the one next up, an earlier standby, or a mirror of one of those.
9. **Place.** Playing or cueing a standby never changes which clip is next up.
10. **Take.** Take plays something exactly when the cued clip or a standby is ready.
11. **Failed.** A clip is shown as failed only when it's given up. Straight after the director cues such a clip, none is shown as failed or retrying.
12. **Failing.** The cued clip is never sent to a failing channel while another could take it.
13. **No waste.** With no news in between, no channel is sent two instructions.

## Other rules
- Clips get channels in this order: the cued clip, the one next up, the standbys in running order, and the rest from the place on. Each mirror comes straight after its own clip. With fewer than three channels online, every clip comes before any mirror.
- With two channels online, a clip plays on both if no other clip could be loaded when it started. A clip that arrives after that isn't loaded until one of the two is reported finished.
- With two channels online, an important clip isn't sent to a channel that a retrying clip would take from it as soon as its second copy had gone out. It goes straight to the other one.
- A mirrored clip is ready while its mirror is still loading, since "its latest load" is read for each channel. The mirror is neither shown nor played until its own load is confirmed.
- No earlier clip is moved to make room for a mirror. So an important clip can be ready without one, until a channel on another server comes free.
- While both copies of a clip are loading, the percentage that's shown is of one of them, and not always the one that's further on.
- A load takes an empty or finished channel first, then one with a skipped clip, then the one that's needed last. Among equals, it takes the server with the fewest preloaded clips. Before all of those, the cued clip and its mirror avoid a failing channel, and then the channel that played last.
- Consecutive clips take different channels if there's a choice, even when the first is over and off air. The next clip does use that channel if no other can take it, or if it's already loaded there.
- Clips before the place aren't loaded unless they're standbys, but stay ready until their channel is needed. So does the mirror of a clip that's no longer important.
- The show's *place* moves to a clip that's cued, and to just after one that's played, unless that clip is a standby. The clip that's *next up* is the first from there on that isn't a standby. It's the cued clip, unless the director has cued a standby.
- The place follows the clip that the director jumped to through edits, even while a standby is cued, until that clip is removed or marked. Otherwise it stays where it is, so a clip that's put there is next up.
- A standby that the director cues stays cued until it's played or removed, another clip is cued, or a clip that isn't a standby is played. Playing another standby leaves it cued.
- Marking the clip that the director cued leaves it cued, and the place where it is. That includes one that's cued again because a standby's turn is over. Unmarking the cued standby leaves it cued, and moves the place to it.
- A standby's mark stays through moves and plays, and goes when the clip is removed. Marking or unmarking a clip doesn't forget its failures.
- A clip that has been played needs a new load to be played again, and can be cued for that while it's still playing. A standby is due that load at once. A mirror that's still loading when the clip starts is dropped.
- A removed clip plays on if it has started. It's then shown only among the channels, with no warning about its recording, even if its id is used again.
- There's one margin for the whole show, of at least a frame, which the control program chooses.
- A clip starts at frame 0 until it's given a start frame, which stays through moves and plays, and goes when the clip is removed. Any frame from 0 up is accepted, even one that's past the end or isn't recorded yet.
- Changing a clip's start frame ends its copies that are loading or loaded, even one whose still frame is on air, and forgets its failures. A copy that's playing plays on. Setting the frame that it already has changes nothing.
- Failed loads at a bad start frame count toward a channel's failing like any others, and changing the frame doesn't take them back.
- A recording that stalls after its clip has started plays on, and the director is warned. Frames played count from where that copy started, whatever the clip's start frame is by then.
- A recording isn't loaded until it has its start frame, even if it's cued or a standby, and no channel is saved for it. A complete clip is loaded at any start frame.
- However far a recording's frames fall, the copies that it has keep their turn, the mirror too, so a new take has to be removed and inserted again. They still give way to a more urgent clip, and it gets no new load until its start frame is there again.
- A clip isn't tried again on a channel where it failed until the director cues or plays it, or cues any clip that's shown as failed, or until its start frame changes, its recording gets the margin past its start frame or is completed, or that channel has been offline.
- If a recording gets the margin past its start frame, or is completed, while a load of it is unconfirmed, and that load then fails unconfirmed, the failure doesn't go on the clip's record, even if its frames have fallen again. It still counts toward the channel's failing.
- A clip is *given up* only while it has failures on record on two different servers, or has some and they cover every online channel. Until then it keeps its place in the order of loading, as does its mirror, and may push out a later clip. While it's given up, it doesn't push out a standby or an upcoming clip unless it's the cued clip. Being a standby or next up isn't enough.
- A clip with a failure on record and no copy loading or loaded is shown as failed if it's given up, and otherwise as retrying. That includes one that's before the place, or has no channel to go to for now.
- A channel is *failing* once three of its loads have been reported failed since it last had one confirmed or was offline. A confirmed clip that it then loses counts as one. A failed play isn't one of the three, and nor is a report that's ignored.
- A channel is also failing as soon as a play on it is reported failed, a mirror's too, until a later play on it is reported finished or it's reported offline. A confirmed load doesn't end that. The report doesn't count if the channel is offline, or if it's ignored. The clip gets no failure on record, and the place doesn't go back.
- A copy that's already on a failing channel isn't moved when its clip is cued. Other clips are tried there as on any channel, which is how it recovers. A confirmed copy there is ready, and can be the main one.
- If the cued clip has to lose one of two copies that are both loading, and only one is on a failing channel, it loses that one.
- A channel that goes offline loses its preloaded clip, and is sent nothing until it's back. If it was playing, it counts as playing until that's reported finished or failed.
