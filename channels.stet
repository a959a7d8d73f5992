// What's known about one playback channel, and what each event does to it.

import ./rules
import ./running_order { ClipId }

// A channel's position in the list that the Playout was made with, from 0.
pub type ChannelId = Int

// The control program's own number for a video server.
pub type ServerId = Int

// Names one load. No two loads have the same ticket, even of the same clip on the same channel, so
// a late answer to an earlier load can't be mistaken for an answer to the latest.
pub type Ticket = Int

const failed_loads_for_failing = 3

pub type Stage =
  // The server hasn't confirmed the load. It last said that this percentage was done.
  | loading(Int)
  // The server has confirmed the load, and is holding its start frame.
  | loaded
  // The channel was told to play. The server last said that this many frames had been played,
  // counting from the start frame.
  | playing(Int)
  // The copy is of no more use, and will be released once the channel is free.
  | spent

// The latest load that a channel was told to make. It keeps the start frame that it was made with.
pub data Load { clip: ClipId, ticket: Ticket, stage: Stage, start_frame: Int = 0 }

pub type Channel {
  pub readonly server: ServerId,
  // The control program may have been restarted in the middle of a show, so a channel counts as on
  // air until it's reported not to be.
  pub readonly is_on_air: Bool = true,
  pub readonly is_online: Bool = true,
  pub readonly load: Load? = none,
  // Whether the load's recording has got its margin, or been completed, since the load was sent. If
  // it then fails while it's loading, that may only be because it was sent too soon.
  pub readonly is_load_early: Bool = false,
  // The clips that have failed here, which aren't tried here again until something changes.
  pub readonly failed_clips: List<ClipId> = [],
  // How many loads have failed here since one was confirmed, or the channel was offline.
  pub readonly failed_loads: Size = 0,
  // Whether a play has failed here since one finished, or the channel was offline.
  pub readonly has_failed_play: Bool = false,
  // Whether the latest clip to be played was played here.
  pub readonly played_last: Bool = false,
  // Whether the clip that was last started here was removed as it played. Its id may now be another
  // clip's.
  pub readonly plays_removed_clip: Bool = false,
}

pub fn Channel.new(server: ServerId) -> Channel { Channel { server } }

pub fn Channel.is_loading(self) -> Bool { @load?.stage is some(:loading(_)) }

pub fn Channel.is_loaded(self) -> Bool { @load?.stage is some(:loaded) }

pub fn Channel.is_playing(self) -> Bool { @load?.stage is some(:playing(_)) }

pub fn Channel.is_failing(self) -> Bool {
  @has_failed_play or @failed_loads >= failed_loads_for_failing
}

// Whether the channel may be loaded or released. One that's playing is kept even while it's off
// air, since the report that it's on air may be on its way, and the director may cut away and back.
pub fn Channel.is_free(self) -> Bool { @is_online and not @is_on_air and not @is_playing() }

// The clip that's waiting here to be played, whether it's loading or loaded.
pub fn Channel.preloaded_clip(self) -> ClipId? {
  load = try @load
  if load.stage is :loading(_) | :loaded { load.clip } else { none }
}

// The loads and releases that a channel is sent.

pub fn Channel.send_load(edit self, load: Load) {
  @load = load
  @is_load_early = false
}

// Returns the load that's released.
pub fn Channel.send_release(edit self) -> Load? { @load.take() }

// The server's answers about the latest load. One that comes at the wrong stage changes nothing.

pub fn Channel.on_progress(edit self, percent: Int) {
  if @is_loading() { @set_stage(:loading(percent)) }
}

pub fn Channel.on_loaded(edit self) {
  if not @is_loading() { return }

  @set_stage(:loaded)
  @failed_loads = 0
}

pub fn Channel.on_played(edit self, frames: Int) {
  if @is_playing() { @set_stage(:playing(frames)) }
}

pub fn Channel.on_finished(edit self) {
  if not @is_playing() { return }

  @set_stage(:spent)
  @has_failed_play = false
}

pub fn Channel.on_failed(edit self) {
  if @preloaded_clip() is some(clip) {
    if @is_loaded() or not @is_load_early { @failed_clips.push(clip) }
    @failed_loads += 1
  }

  if @is_playing() and @is_online { @has_failed_play = true }
  @set_stage(:spent)
}

// News of the channel itself.

pub fn Channel.set_on_air(edit self, is_on_air: Bool) { @is_on_air = is_on_air }

pub fn Channel.set_online(edit self, is_online: Bool) {
  @is_online = is_online
  if is_online { return }

  // The server may restart, so a preloaded clip can't be trusted afterward. But it may also be only
  // the link that's down, so one that's playing is kept until it's reported finished or failed.
  if not @is_playing() { @set_stage(:spent) }
  @failed_clips.clear()
  @failed_loads = 0
  @has_failed_play = false
}

// For claims in other modules, which can't build a Channel.
pub spec fn Channel.as_online(self) -> Channel { Channel { ..self, is_online: true } }

// News of a clip, which every channel is given.

// The id may come back with other material, which mustn't inherit copies, playback or failures.
pub fn Channel.on_clip_removed(edit self, clip: ClipId) {
  if @is_playing() and @load?.clip == clip { @plays_removed_clip = true }
  @reset_clip(clip)
}

// Cueing a clip that's shown as failed is the director's way to try every clip again.
pub fn Channel.on_clip_cued(edit self, clip: ClipId, is_failed: Bool) {
  if is_failed { @failed_clips.clear() } else { @forget_failure(clip) }
}

// The clip is to be played. Its loaded copy starts, but one that's still loading is too late.
pub fn Channel.on_clip_played(edit self, clip: ClipId) {
  claim if not rules.preloads(old self, clip) {
    @load == old @load and @plays_removed_clip == old @plays_removed_clip
  } else if rules.is_loaded(old self) {
    @load == rules.load_at(old self, :playing(0)) and rules.plays(self, clip)
  } else {
    @load == rules.load_at(old self, :spent)
  }

  @played_last = @is_loaded() and @load?.clip == clip
  if @played_last {
    @set_stage(:playing(0))
    @plays_removed_clip = false
  }

  @reset_clip(clip)
}

// The clip has got its margin, or been completed. A server that couldn't open a short or growing
// file may manage now.
pub fn Channel.on_frames_arrived(edit self, clip: ClipId) {
  if @preloaded_clip() == clip { @is_load_early = true }
  @forget_failure(clip)
}

// Ends any copy of the clip, and forgets its failure, so that it starts again from a new load. If
// it's playing, it plays on.
pub fn Channel.reset_clip(edit self, clip: ClipId) {
  if @preloaded_clip() == clip { @set_stage(:spent) }
  @forget_failure(clip)
}

fn Channel.forget_failure(edit self, clip: ClipId) {
  claim every other: ClipId {
    @failed_clips.has(other) == (other != clip and (old @failed_clips).has(other))
  }

  @failed_clips.retain(failed => failed != clip)
}

fn Channel.set_stage(edit self, stage: Stage) {
  if edit @load is some(load) { load.stage = stage }
}

// The channel whose latest load has the ticket. There's none if the ticket is out of date.
pub fn with_ticket(channels: [Channel], ticket: Ticket) -> edit Channel? {
  channels.first_where(channel => channel.load?.ticket == ticket)
}

// What a clip's failures on record say of it. It's given up once the fault seems to be its own, and
// not one channel's or one server's.
pub type Standing = no_failures | retrying | given_up

pub fn standing(clip: ClipId, channels: [Channel]) -> Standing {
  claim (result is :no_failures) == not rules.has_failure(clip, channels)
  claim (result is :given_up) == rules.is_given_up(clip, channels)

  var failed_on: ServerId? = none, has_untried_channel = false
  for at, channel in channels {
    invariant every seen in channels[..at] {
      if seen.failed_clips.has(clip) { failed_on == seen.server }
    }

    if channel.failed_clips.has(clip) {
      if failed_on is some(server) and server != channel.server { return :given_up }
      failed_on = channel.server
    } else if channel.is_online {
      has_untried_channel = true
    }
  }

  if failed_on is none { :no_failures } else if has_untried_channel { :retrying } else { :given_up }
}

pub fn channel_ids(channels: [Channel]) -> List<ChannelId> {
  List.filled_by(channels.size, id => id)
}

// Returns the channels where a clip is preloaded, with the best one to play first.
pub fn copies_of(clip: ClipId, channels: [Channel]) -> List<ChannelId> {
  channel_ids(channels)
    .filter(id => channels[id].preloaded_clip() == clip)
    .sorted_by(id => copy_rank(id, channels[id], is_loaded: channels[id].is_loaded()))
}

// The copy with the lowest rank is the best one to play. If a clip's start frame is already on air,
// that's the copy that has to move. `is_loaded` is given so that the planner can ask about a copy
// that it hasn't sent yet.
pub fn copy_rank(
  id: ChannelId,
  channel: Channel,
  is_loaded: Bool,
) -> (Bool, Bool, Bool, ChannelId) {
  (not is_loaded, not channel.is_on_air, channel.played_last, id)
}
