// What's known about one playback channel.

import ./running_order { ClipId }

// A channel's position in the list that the Playout was made with, from 0.
pub type ChannelId = Int

// The control program's own number for a video server.
pub type ServerId = Int

// Names one load. No two loads have the same ticket, even of the same clip on the same channel, so
// a late answer to an earlier load can't be mistaken for an answer to the latest.
pub type Ticket = Int

pub type Stage =
  // The server hasn't confirmed the load. It last said that this percentage was done.
  | loading(Int)
  // The server has confirmed the load, and is holding the clip's first frame.
  | loaded
  // The copy is of no more use, and will be released once the channel is free.
  | spent

// The latest load that a channel was told to make.
pub data Load { clip: ClipId, ticket: Ticket, stage: Stage }

pub data Channel {
  server: ServerId,
  // The control program may have been restarted in the middle of a show, so a channel counts as on
  // air until it's reported not to be.
  is_on_air: Bool = true,
  load: Load? = none,
}

// Whether the channel may be loaded or released.
pub fn Channel.is_free(self) -> Bool { not @is_on_air }

// The clip that's waiting here to be played, whether or not its load has been confirmed.
pub fn Channel.preloaded_clip(self) -> ClipId? {
  load = try @load
  if load.stage is :loading(_) | :loaded { load.clip } else { none }
}

pub fn Channel.set_stage(edit self, stage: Stage) {
  if edit @load is some(load) { load.stage = stage }
}
