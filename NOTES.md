# Notes

## Open questions
None.

## Rules that must always hold
1. **On air.** A channel that's on air, or still playing, is never loaded with another clip or released.
2. **Ready.** A clip is shown as ready only after its latest load is confirmed, and only a ready clip is played.
3. **Restart.** An answer to a ticket below a Playout's first never changes what it shows or does.
4. **Recording.** A clip that's still recording is loaded only once its start frame has been recorded, and starts only when enough frames are safely ahead of that.
5. **Start frame.** A clip is only ever started from the start frame that it has at that moment.
6. **Mirror.** A clip's mirror is never on the same server as its main copy, and one that's loaded is shown and played with it.
7. **Jump.** Wherever the director jumps, that clip gets a channel if any is free to take it, once its start frame has been recorded.
8. **Turn.** A load only replaces a less urgent clip or a spare copy, however far a recording's frames fall. So a standby loses its last copy only for the cued clip, the one next up, an earlier standby, or a mirror of one of those.
9. **Place.** Playing or cueing a standby never changes which clip is next up.
10. **Take.** Take plays something exactly when the cued clip or a standby is ready.
11. **Failed.** A clip is shown as failed only when it's given up. Straight after the director cues such a clip, none is shown as failed or retrying.
12. **Failing.** The cued clip is never sent to a failing channel while another could take it.
13. **No waste.** With no news in between, no channel is sent two instructions.

## Other rules
These add to README.md, and use its words.

### Choosing channels
- Each mirror's turn comes straight after its own clip's, and a clip has two copies at most. With fewer than three channels online, every clip comes before any mirror. A second copy is *spare* then, or if its clip isn't important.
- A load takes an empty or finished channel first, then one with a skipped clip, then the one that's needed last. Among equals, it takes the server with the fewest preloaded clips. Before all of those, the cued clip and its mirror avoid a failing channel, and then the channel that played last.
- The next clip does use the channel that played last if no other can take it, or if it's already there.
- Clips before the place aren't loaded unless they're standbys, but stay ready until their channel is needed. So does the mirror of a clip that's no longer important.
- No instruction stops the cued clip being ready, or takes its last *good* copy, which is one that's loaded, or is loading on a channel that isn't failing.

### Mirrors
- A clip is ready as soon as one copy is loaded. Its mirror is neither shown nor played until that's loaded too, and is dropped if the clip starts first. While both are loading, the percentage that's shown may be either's.
- No earlier clip is moved to make room for a mirror. So an important clip can be ready without one, until a channel on another server comes free.
- With two channels online, an important clip plays on both if no other clip could be loaded when it started. A clip that arrives after that waits until one of the two is reported finished.
- With two channels online, an important clip isn't sent to a channel that a retrying clip would take from it as soon as its second copy had gone out. It goes straight to the other one.

### The place and the cue
- The show's *place* moves to a clip that's cued, and to just after one that's played, unless that clip is a standby.
- The place follows the clip that the director jumped to through edits, even while a standby is cued, until that clip is removed or marked as a standby. Otherwise it stays where it is, so a clip that's put there is next up, even one that's playing.
- The clip that the director jumps to stays cued until it's played or removed, another is cued, or a clip that isn't a standby is played.
- Marking that clip as a standby leaves it cued, and the place where it is. That includes one that's cued again because a standby's turn is over. Unmarking the cued standby leaves it cued, and moves the place to it.

### Edits and plays
- A clip's settings stay through moves and plays, and go when it's removed. Setting what it already has changes nothing.
- Any start frame from 0 up is accepted, even one that's past the end or isn't recorded yet. A change ends even a copy whose still frame is on air. A play or a release has the start frame of the load that it's about.
- A clip that has been played needs a new load to be played again, and can be cued for that while it's still playing. A standby is due that load at once.
- A removed clip plays on if it has started. It's then shown only among the channels, with no warning about its recording, even if its id is used again.

### Answers and outages
- A load is *over* once it's replaced or reported failed, its channel goes offline, or its clip is played, removed or given another start frame. No later answer brings it back. What it leaves on a channel is released or replaced once that channel is free.
- An answer that comes at the wrong stage, such as a finish before the play, is ignored.
- A channel that goes offline while it's playing counts as playing until that's reported finished or failed.

### Recordings
- There's one margin for the whole show, of at least a frame.
- A recording that lacks its start frame isn't loaded even if it's cued or a standby, and no channel is saved for it. A complete clip is loaded at any start frame.
- The latest `report_media` counts, even if it has fewer frames. The copies that the clip has keep their turn, but it gets no new load until its start frame is there again.
- A clip is running short if any copy that's playing is, counting from the frame where that copy started.

### Failures
- A clip's failed load goes *on record*, and it isn't tried on that channel again until the failure is forgotten. That happens when the director cues or plays the clip, or cues any clip that's shown as failed. It also happens when its start frame changes, its recording gets the margin past its start frame or is completed, or that channel goes offline.
- If a recording gets the margin or is completed while a copy is loading, and that copy then fails while it's still loading, the failure doesn't go on record, even if the frames have fallen again.
- A clip is given up only for as long as its failures on record are on two servers, or cover every online channel. Until then it keeps its turn, as does its mirror. While it's given up, it pushes out no standby or upcoming clip unless it's the cued clip.
- A clip with a failure on record and no copy is shown as *retrying* if it isn't given up, even if it's before the place, or has no channel to go to for now.
- A channel's count of failed loads starts again when a load there is confirmed, or it goes offline. It takes in a loaded copy that's then lost, and failures that are forgotten or stay off the record. It leaves out failed plays, and reports that are ignored.
- A failed play, a mirror's too, leaves its channel failing until a later play there is reported finished, or it goes offline. It doesn't count if the channel is offline. The clip gets no failure on record, and isn't cued again.
- A copy that's already on a failing channel isn't moved when its clip is cued. Once it's loaded it's ready, and can be the main one.
