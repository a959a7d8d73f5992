# Notes

## Open questions
- **Is a mirrored clip ready while its mirror is still loading?** Here it is. "Its latest load" is read for each channel, since otherwise a slow backup server would keep a good copy off the air. The mirror is neither shown nor played until its own load is confirmed.
- **What should happen if a recording stalls after its clip has started?** The only instruction that would stop it is a release, which would put black on air. So the clip plays on, and the director is warned.
- **How many frames are "enough"?** The control program chooses one margin, of at least a frame, for the whole show.
- **Must consecutive clips be on different channels even when the first is over and off air?** Here they are if there's a choice. The next clip does use that channel if no other can take it, or if it's already loaded there.

## Rules that must always hold
1. **On air.** A channel that is on air is never loaded with another clip, or released.
2. **Ready.** A clip is shown as ready only after its latest load is confirmed, and only a ready clip is played.
3. **Recording.** A clip that is still recording starts only when enough frames are safely ahead.
4. **Consecutive.** The next clip never takes the channel of a clip that is still playing.
5. **Mirror.** A clip's mirror is never on the same server as its main copy.
6. **Jump.** Wherever the director jumps, that clip gets a channel if any is free to take it.
