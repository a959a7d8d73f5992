// Decides which video server channel preloads each clip of a live show.
//
// The control program reports what happens, and then calls `next_instruction` until there's none.
// Instructions aren't queued. Each is decided when it's asked for, from all that's been reported.

import ./board { ChannelStatus, ClipStatus }
import ./channels { Channel, ChannelId, Load, ServerId, Ticket }
import ./media { Media }
import ./planner
import ./refusals { Refusal }
import ./running_order { Clip, ClipId, RunningOrder }

pub type Action =
  // Replace whatever the channel holds or is loading with the clip, stopped at its first frame.
  | load
  // Start the clip that the channel holds.
  | play
  // Empty the channel.
  | release

// Something for the control program to tell a server. The ticket names the load that it's about.
pub data Instruction { action: Action, channel: ChannelId, clip: ClipId, ticket: Ticket }

// The play instructions for one clip. Put the main channel on air. Start the mirror with it, so
// that it's there to cut to if the main one fails.
pub data Roll { main: Instruction, mirror: Instruction? }

// One show's running order and channels.
pub type Playout {
  order: RunningOrder,
  channels: List<Channel>,
  margin: Int,
  last_ticket: Size = 0,
}

// Starts with an empty running order. `servers` says which server each channel is on, so two
// servers with two channels each are {1, 1, 2, 2}. `margin` is how many frames a recording has to
// be ahead of its playback. Nothing is loaded before the first `report_on_air`.
export fn Playout.new(servers: [ServerId], margin: Int) -> Playout fails Refusal {
  if servers.is_empty() { fail :no_channels }
  if margin < 1 { fail :bad_margin }

  Playout { order: RunningOrder.new(), channels: servers.map(server => Channel { server }), margin }
}

// Adds a clip to the running order. Positions count from 0.
export fn Playout.insert_clip(edit self, position: Int, clip: Clip) fails Refusal {
  @order.insert(position, clip)
}

// Moves a clip so that it ends up at `position`.
export fn Playout.move_clip(edit self, clip: ClipId, position: Int) fails Refusal {
  @order.move(clip, position)
}

// Takes a clip out of the running order. If it's playing, it plays on.
export fn Playout.remove_clip(edit self, clip: ClipId) fails Refusal {
  @order.remove(clip)

  // The id may come back with other material, which mustn't inherit these copies or failures.
  @forget_failures(clip)
  for edit channel in @channels {
    if channel.preloaded_clip() == clip { channel.set_stage(:spent) }
  }
}

// Says whether a clip is to be mirrored on a second server.
export fn Playout.set_important(edit self, clip: ClipId, is_important: Bool) fails Refusal {
  @order.set_important(clip, is_important)
}

// Jumps to a clip, so that it and the ones after it are loaded first. If it has failed, it's tried
// again.
export fn Playout.cue(edit self, clip: ClipId) fails Refusal {
  @order.jump_to(clip)
  @forget_failures(clip)
}

fn Playout.forget_failures(edit self, clip: ClipId) {
  for edit channel in @channels { channel.failed_clips.retain(failed => failed != clip) }
}

// Plays any clip that's ready, and cues the one after it. A clip that isn't ready is refused, and
// never starts later by itself.
export fn Playout.play(edit self, clip: ClipId) -> Roll fails Refusal {
  :ready(route) = board.readiness(@order.get(clip), @channels, @margin) else fail :not_ready

  @order.advance_past(clip)
  for edit each in @channels { each.played_last = false }
  main = @start(route.main)
  Roll { main, mirror: if route.mirror is some(channel) { @start(channel) } else { none } }
}

fn Playout.start(edit self, channel: ChannelId) -> Instruction {
  load = @channels[channel].load else panic("a ready channel holds a clip")
  @channels[channel].set_stage(:playing(0))
  @channels[channel].played_last = true
  Instruction { action: :play, channel, clip: load.clip, ticket: load.ticket }
}

// Reports how much of a clip has been recorded, or that its recording is complete. The latest
// report counts, even if it has fewer frames than the one before.
export fn Playout.report_media(edit self, clip: ClipId, media: Media) fails Refusal {
  was = @order.get(clip).media
  @order.set_media(clip, media)

  // A server that couldn't open a short or growing file may manage now.
  is_newly_complete = media == :complete and was != :complete
  is_newly_playable = media.has_enough_ahead(0, @margin) and not was.has_enough_ahead(0, @margin)
  if is_newly_complete or is_newly_playable { @forget_failures(clip) }
}

// Reports how far a load has got. Like the other reports about a load, it's ignored if the ticket
// is out of date.
export fn Playout.report_progress(edit self, ticket: Ticket, percent: Int) fails Refusal {
  if not 0 <= percent <= 100 { fail :bad_percentage }

  edit channel = @channels.first_where(each => each.load?.ticket == ticket) else return
  if channel.is_loading() { channel.set_stage(:loading(percent)) }
}

// Reports that the server has confirmed a load.
export fn Playout.report_loaded(edit self, ticket: Ticket) {
  edit channel = @channels.first_where(each => each.load?.ticket == ticket) else return
  if channel.is_loading() { channel.set_stage(:loaded) }
}

// Reports how many frames of its clip a channel has played. It's only needed while that clip is
// still recording.
export fn Playout.report_played(edit self, ticket: Ticket, frames: Int) fails Refusal {
  if frames < 0 { fail :bad_frame_count }

  edit channel = @channels.first_where(each => each.load?.ticket == ticket) else return
  if channel.is_playing() { channel.set_stage(:playing(frames)) }
}

// Reports that a channel has played its clip to the end, or that the director is done with it
// early. Until then, the channel is kept for that clip.
export fn Playout.report_finished(edit self, ticket: Ticket) {
  edit channel = @channels.first_where(each => each.load?.ticket == ticket) else return
  if channel.is_playing() { channel.set_stage(:spent) }
}

// Reports that a load failed or took too long, or that the channel has since lost its clip.
export fn Playout.report_failed(edit self, ticket: Ticket) {
  edit channel = @channels.first_where(each => each.load?.ticket == ticket) else return
  if channel.preloaded_clip() is some(clip) { channel.failed_clips.push(clip) }
  channel.set_stage(:spent)
}

// Reports that contact with a channel was lost or regained. When a server goes down, report each of
// its channels. They all start online.
export fn Playout.report_online(edit self, channel: ChannelId, is_online: Bool) fails Refusal {
  edit reported = @channels.get(channel) else fail :unknown_channel
  reported.is_online = is_online
  if is_online { return }

  // The server may restart, so a preloaded clip can't be trusted afterward. But it may also be only
  // the link that's down, so one that's playing is kept until it's reported finished or failed.
  if not reported.is_playing() { reported.set_stage(:spent) }
  reported.failed_clips.clear()
}

// Reports all of the channels that are on air now. There may be none, or several during a mix.
export fn Playout.report_on_air(edit self, on_air: [ChannelId]) fails Refusal {
  if on_air.any(id => not 0 <= id < @channels.size) { fail :unknown_channel }

  for id in 0..@channels.size { @channels[id].is_on_air = on_air.has(id) }
}

// Returns the most urgent load or release, and counts it as sent. Send it before the next call.
export fn Playout.next_instruction(edit self) -> Instruction? {
  if planner.next_assignment(@order, @channels) is some(planner.Assignment { clip, channel }) {
    @last_ticket += 1
    @channels[channel].load = Load { clip, ticket: @last_ticket, stage: :loading(0) }
    return Instruction { action: :load, channel, clip, ticket: @last_ticket }
  }

  channel = try @channels.find_where(each => each.is_free() and each.load?.stage == :spent)
  load = try @channels[channel].load.take()
  Instruction { action: :release, channel, clip: load.clip, ticket: load.ticket }
}

// Returns the running order, with what the director needs to know about each clip.
export fn Playout.clip_statuses(self) -> List<ClipStatus> {
  @order.clips.map(clip => board.clip_status(clip, @order, @channels, @margin))
}

// Returns what's known about each channel, in the order of their ids.
export fn Playout.channel_statuses(self) -> List<ChannelStatus> {
  @channels.map(board.channel_status)
}
