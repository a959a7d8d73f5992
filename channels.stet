// What's known about one playback channel.

import ./rules
import ./running_order { ClipId }

// A channel's position in the list that the Playout was made with, from 0.
pub type ChannelId = Int

// The control program's own number for a video server.
pub type ServerId = Int

// Names one load. No two loads have the same ticket, even of the same clip on the same channel, so
// a late answer to an earlier load can't be mistaken for an answer to the latest.
pub type Ticket = Int

const failed_loads_for_failing = 3

pub type Stage =
  // The server hasn't confirmed the load. It last said that this percentage was done.
  | loading(Int)
  // The server has confirmed the load, and is holding its start frame.
  | loaded
  // The channel was told to play. The server last said that this many frames had been played,
  // counting from the start frame.
  | playing(Int)
  // The copy is of no more use, and will be released once the channel is free.
  | spent

// The latest load that a channel was told to make. It keeps the start frame that it was made with.
pub data Load { clip: ClipId, ticket: Ticket, stage: Stage, start_frame: Int = 0 }

pub data Channel {
  server: ServerId,
  // The control program may have been restarted in the middle of a show, so a channel counts as on
  // air until it's reported not to be.
  is_on_air: Bool = true,
  is_online: Bool = true,
  load: Load? = none,
  // Whether the load's recording has got its margin, or been completed, since the load was sent. If
  // it then fails while it's loading, that may only be because it was sent too soon.
  is_load_early: Bool = false,
  // The clips that have failed here, which aren't tried here again until something changes.
  failed_clips: List<ClipId> = [],
  // How many loads have failed here since one was confirmed, or the channel was offline.
  failed_loads: Size = 0,
  // Whether a play has failed here since one finished, or the channel was offline.
  has_failed_play: Bool = false,
  // Whether the latest clip to be played was played here.
  played_last: Bool = false,
  // Whether the clip that was last started here was removed as it played. Its id may now be another
  // clip's.
  plays_removed_clip: Bool = false,
}

pub fn Channel.is_loading(self) -> Bool { @load?.stage is some(:loading(_)) }

pub fn Channel.is_loaded(self) -> Bool { @load?.stage is some(:loaded) }

pub fn Channel.is_playing(self) -> Bool { @load?.stage is some(:playing(_)) }

pub fn Channel.is_failing(self) -> Bool {
  @has_failed_play or @failed_loads >= failed_loads_for_failing
}

// Whether the channel may be loaded or released. One that's playing is kept even while it's off
// air, since the report that it's on air may be on its way, and the director may cut away and back.
pub fn Channel.is_free(self) -> Bool { @is_online and not @is_on_air and not @is_playing() }

// The clip that's waiting here to be played, whether it's loading or loaded.
pub fn Channel.preloaded_clip(self) -> ClipId? {
  load = try @load
  if load.stage is :loading(_) | :loaded { load.clip } else { none }
}

pub fn Channel.set_stage(edit self, stage: Stage) {
  if edit @load is some(load) { load.stage = stage }
}

pub fn Channel.forget_failure(edit self, clip: ClipId) {
  @failed_clips.retain(failed => failed != clip)
}

// What a clip's failures on record say of it. It's given up once the fault seems to be its own, and
// not one channel's or one server's.
pub type Standing = no_failures | retrying | given_up

pub fn standing(clip: ClipId, channels: [Channel]) -> Standing {
  claim (result is :no_failures) == not rules.has_failure(clip, channels)
  claim (result is :given_up) == rules.is_given_up(clip, channels)

  var failed_on: ServerId? = none, has_untried_channel = false
  for at, channel in channels {
    invariant every seen in channels[..at] {
      if seen.failed_clips.has(clip) { failed_on == seen.server }
    }

    if channel.failed_clips.has(clip) {
      if failed_on is some(server) and server != channel.server { return :given_up }
      failed_on = channel.server
    } else if channel.is_online {
      has_untried_channel = true
    }
  }

  if failed_on is none { :no_failures } else if has_untried_channel { :retrying } else { :given_up }
}

pub fn channel_ids(channels: [Channel]) -> List<ChannelId> {
  List.filled_by(channels.size, id => id)
}

// Returns the channels where a clip is preloaded, with the best one to play first. If its start
// frame is already on air, that's the copy that has to move.
pub fn copies_of(clip: ClipId, channels: [Channel]) -> List<ChannelId> {
  channel_ids(channels).filter(id => channels[id].preloaded_clip() == clip).sorted_by(id => {
    channel = channels[id]
    (not channel.is_loaded(), not channel.is_on_air, channel.played_last)
  })
}
