// Decides which video server channel preloads each clip of a live show.
//
// The control program reports what happens, and then calls `next_instruction` until there's none.
// Instructions aren't queued. Each is decided when it's asked for, from all that's been reported.

// A panic would abort the control program in the middle of a show.
must only panic explicitly

import ./board { ChannelStatus, ClipStatus }
import ./channels { Channel, ChannelId, Load, ServerId, Ticket, with_ticket }
import ./media { Media }
import ./planner
import ./refusals { Refusal }
import ./rules
import ./running_order { Clip, ClipId, Entry, RunningOrder }

const max_first_ticket = 1 << 53

pub type Action =
  // Replace whatever the channel holds or is loading with the clip, stopped at the start frame.
  | load
  // Start the clip that the channel holds.
  | play
  // Empty the channel.
  | release

// Something for the control program to tell a server. The ticket names the load that it's about,
// and the start frame is that load's.
pub data Instruction {
  action: Action,
  channel: ChannelId,
  clip: ClipId,
  ticket: Ticket,
  start_frame: Int,
}

fn instruction_for(action: Action, channel: ChannelId, load: Load) -> Instruction {
  Instruction {
    action,
    channel,
    clip: load.clip,
    ticket: load.ticket,
    start_frame: load.start_frame,
  }
}

// The play instructions for one clip. Put the main channel on air. Start the mirror with it, so
// that it's there to cut to if the main one fails.
pub data Roll { main: Instruction, mirror: Instruction? }

// One show's running order and channels.
pub type Playout {
  order: RunningOrder,
  channels: List<Channel>,
  margin: Int,
  // Any lower ticket is from before a restart.
  first_ticket: ProofOnly<Ticket>,
  last_ticket: Size,
}
  // **Recording.**
  claim @margin >= 1
  // **Mirror.**
  claim rules.copies_are_on_different_servers(@channels)
  claim rules.has_no_third_copy(@channels)
  // **Ready.**
  claim rules.tickets_are_distinct(@channels, @last_ticket)
  // **Restart.** No load has a lower ticket than the first, and no later one will.
  claim @last_ticket + 1 >= @first_ticket
  claim every channel in @channels {
    if channel.load is some(load) { load.ticket >= @first_ticket }
  }
  // **Ready.** So an id that comes back, or a channel that does, starts with nothing loaded.
  claim every channel in @channels {
    if channel.load is some(load) and rules.preloads(channel, load.clip) {
      channel.is_online and rules.lists(@order, load.clip)
    }
  }
  // **Start frame.** No copy is left waiting at a frame that its clip no longer starts from.
  claim every channel in @channels {
    if channel.load is some(load) and rules.preloads(channel, load.clip) {
      rules.starts_at(@order, load.clip, load.start_frame)
    }
  }
  // **Refusals.**
  claim every pub method {
    if fails { identical(self, old self) }
  }
  // The rig, the margin and the first ticket stay as they were given.
  claim every pub method {
    @margin == old @margin
      and @first_ticket == old @first_ticket
      and @channels.size == (old @channels).size
      and every id in 0..@channels.size { @channels[id].server == (old @channels)[id].server }
  }
  // **On air.** Only the control program says what's on air.
  claim every pub method except [report_on_air] {
    every id in 0..@channels.size { @channels[id].is_on_air == (old @channels)[id].is_on_air }
  }
  // **Ready.** A channel keeps the clip, ticket and start frame of its latest instruction.
  claim every pub method except [next_instruction] {
    @last_ticket == old @last_ticket and every id in 0..@channels.size {
      @channels[id].load?.clip == (old @channels)[id].load?.clip
        and @channels[id].load?.ticket == (old @channels)[id].load?.ticket
        and @channels[id].load?.start_frame == (old @channels)[id].load?.start_frame
    }
  }
  // **Ready.** Only the server's confirmation makes a copy loaded.
  claim every pub method except [report_loaded] {
    every id in 0..@channels.size {
      if rules.is_loaded(@channels[id]) { @channels[id].load == (old @channels)[id].load }
    }
  }
  // **Ready.** A load that's over can never be confirmed, whatever is reported later.
  claim every pub method {
    every ticket: Ticket {
      if rules.is_over(ticket, old @channels, old @last_ticket) {
        rules.is_over(ticket, @channels, @last_ticket)
      }
    }
  }
  // **Reports.** Only these calls change a load, and each one claims exactly how.
  claim every pub method except [
    remove_clip,
    set_start_frame,
    play,
    take,
    report_progress,
    report_loaded,
    report_played,
    report_finished,
    report_failed,
    report_online,
    next_instruction,
  ] {
    every id, was in old @channels { @channels[id].load == was.load }
  }
  // **Recording.** Only these calls change the clips, and each one claims exactly how.
  claim every pub method except [
    insert_clip,
    move_clip,
    remove_clip,
    set_important,
    set_standby,
    set_start_frame,
    report_media,
  ] { @order.clips == (old @order).clips }
  // **Consecutive.** A channel counts as playing until the control program says otherwise.
  claim every pub method except [report_finished, report_failed] {
    every id in 0..@channels.size {
      if rules.is_playing((old @channels)[id]) { rules.is_playing(@channels[id]) }
    }
  }
  // **Jump.** A channel only counts as offline, or as online again, when that's reported.
  claim every pub method except [report_online] {
    every id, was in old @channels { @channels[id].is_online == was.is_online }
  }
  // **Jump.** Only a reported failure bars a clip from a channel.
  claim every pub method except [report_failed] {
    every id, was in old @channels { rules.has_no_new_failures(was, @channels[id]) }
  }
  // **Crossed reports.** Only these calls say that a load was early, and each one claims exactly
  // how.
  claim every pub method except [report_media, next_instruction] {
    every id, was in old @channels { @channels[id].is_load_early == was.is_load_early }
  }
  // **Failing.** Only these calls change the count, and each one claims exactly how.
  claim every pub method except [report_loaded, report_failed, report_online] {
    every id, was in old @channels { @channels[id].failed_loads == was.failed_loads }
  }
  // **Failing.** Only these calls say whether a play has failed, and each one claims exactly how.
  claim every pub method except [report_finished, report_failed, report_online] {
    every id, was in old @channels { @channels[id].has_failed_play == was.has_failed_play }
  }
  // **Jump.** A channel only counts as playing once it's told to play.
  claim every pub method except [play, take] {
    every id, was in old @channels {
      if rules.is_playing(@channels[id]) { rules.is_playing(was) }
    }
  }
  // **Jump.** The clip that the director jumped to stays cued while it's in the running order.
  claim every pub method except [cue, play, take] {
    if rules.jump_target(old @order) is some(target) and rules.lists(@order, target) {
      rules.jump_target(@order) == target
    }
  }
  claim if rules.jump_target(@order) is some(target) { rules.cued_clip(@order)?.id == target }
  // **Board.** Only removing a clip hides its playback from the running order, and it stays hidden.
  claim every pub method except [remove_clip] {
    every id, was in old @channels {
      if rules.is_playing(was) { @channels[id].plays_removed_clip == was.plays_removed_clip }
    }
  }

// Starts with an empty running order. `servers` says which server each channel is on, so two
// servers with two channels each are {1, 1, 2, 2}. `margin` is how many frames a recording has to
// be ahead of its playback. Nothing is loaded before the first `report_on_air`. Tickets count from
// 1, so a program that may be restarted should call `with_first_ticket` instead.
export fn Playout.new(servers: [ServerId], margin: Int) -> Playout fails Refusal {
  claim succeeds == (servers.size >= 1 and margin >= 1)
  claim if succeeds { is_fresh(result, servers, margin, 1) }

  Playout.with_first_ticket(servers, margin, 1)
}

// Like `new`, but tickets count up from `first_ticket`, which is from 1 to 2^53. Choose one that's
// above every ticket from before a restart, such as the time in microseconds, and late answers to
// those are ignored.
export fn Playout.with_first_ticket(
  servers: [ServerId],
  margin: Int,
  first_ticket: Ticket,
) -> Playout fails Refusal {
  claim succeeds == (servers.size >= 1 and margin >= 1 and 1 <= first_ticket <= 1 << 53)
  claim if succeeds { is_fresh(result, servers, margin, first_ticket) }

  if servers.is_empty() { fail :no_channels }
  if margin < 1 { fail :bad_margin }
  if not 1 <= first_ticket <= max_first_ticket { fail :bad_first_ticket }

  Playout {
    order: RunningOrder.new(),
    channels: servers.map(server => Channel(server)),
    margin,
    first_ticket: proof_only(first_ticket),
    last_ticket: first_ticket - 1,
  }
}

spec fn is_fresh(playout: Playout, servers: [ServerId], margin: Int, first_ticket: Int) -> Bool {
  playout.margin == margin
    and playout.first_ticket == first_ticket
    and playout.last_ticket == first_ticket - 1
    and playout.order.clips.is_empty()
    and playout.channels.size == servers.size
    and every id, channel in playout.channels {
      channel.server == servers[id]
        and channel.is_on_air
        and channel.is_online
        and channel.load is none
        and channel.failed_clips.is_empty()
        and channel.failed_loads == 0
        and not channel.has_failed_play
    }
}

// Adds a clip to the running order. Positions count from 0.
export fn Playout.insert_clip(edit self, position: Int, clip: Clip) fails Refusal {
  claim succeeds
    == (0 <= position <= (old @order).clips.size
      and not rules.lists(old @order, clip.id)
      and rules.is_possible(clip.media))

  // **Recording.**
  claim if succeeds {
    entry = Entry {
      id: clip.id,
      start_frame: 0,
      is_important: clip.is_important,
      is_standby: false,
    }

    rules.inserts(rules.with_media(entry, clip.media), position, (old @order).clips, @order.clips)
  }

  // **Ready.** Even if its id has been used before, it needs a load of its own.
  claim if succeeds {
    every channel in @channels { not rules.preloads(channel, clip.id) }
  }

  @order.insert(position, clip)
}

// Moves a clip so that it ends up at `position`.
export fn Playout.move_clip(edit self, clip: ClipId, position: Int) fails Refusal {
  claim succeeds == (rules.lists(old @order, clip) and 0 <= position < (old @order).clips.size)

  // **Recording.**
  claim if succeeds {
    rules.moves(clip, position, (old @order).clips, @order.clips)
  }

  @order.move(clip, position)
}

// Takes a clip out of the running order. If it's playing, it plays on.
export fn Playout.remove_clip(edit self, clip: ClipId) fails Refusal {
  claim succeeds == rules.lists(old @order, clip)

  // **Recording.**
  claim if succeeds { rules.removes(clip, (old @order).clips, @order.clips) }

  // **Ready.** It ends this clip's loads, and no others.
  claim if succeeds {
    every id, was in old @channels {
      @channels[id].load
        == if rules.preloads(was, clip) { rules.load_at(was, :spent) } else { was.load }
    }
  }

  // **Jump.**
  claim if succeeds {
    every channel in @channels { not channel.failed_clips.has(clip) }
  }

  // **Board.**
  claim if succeeds {
    every id, was in old @channels {
      @channels[id].plays_removed_clip == (was.plays_removed_clip or rules.plays(was, clip))
    }
  }

  @order.remove(clip)
  for edit channel in @channels { channel.on_clip_removed(clip) }
}

// Says whether a clip is to be mirrored on a second server.
export fn Playout.set_important(edit self, clip: ClipId, is_important: Bool) fails Refusal {
  claim succeeds == rules.lists(old @order, clip)

  // **Recording.**
  claim @order.clips.size == (old @order).clips.size
  claim every position, was in (old @order).clips {
    @order.clips[position] == if was.id == clip { Entry { ..was, is_important } } else { was }
  }

  @order.set_important(clip, is_important)
}

// Marks a clip as a standby, which is kept loaded wherever it is, or unmarks it. A clip that the
// director cued stays cued either way, and unmarking it moves the show's place to it.
export fn Playout.set_standby(edit self, clip: ClipId, is_standby: Bool) fails Refusal {
  // **Marks.**
  claim succeeds == rules.lists(old @order, clip)
  claim @order.clips.size == (old @order).clips.size
  claim if succeeds {
    every position, was in (old @order).clips {
      @order.clips[position] == if was.id == clip { Entry { ..was, is_standby } } else { was }
    }
  }

  claim if rules.is_standby(old @order, clip) == is_standby { identical(self, old self) }

  // **Place.**
  claim if succeeds and not is_standby and (old @order).cued_standby == clip {
    @order.clips.get(@order.place)?.id == clip
  } else {
    @order.place == (old @order).place
  }

  @order.set_standby(clip, is_standby)
}

// Sets the frame that a clip starts from, counting from 0. A change ends the clip's copies that are
// loading or loaded, and it's loaded again in its turn, even if it has failed. If it's playing, it
// plays on.
export fn Playout.set_start_frame(edit self, clip: ClipId, frame: Int) fails Refusal {
  // **Start frame.**
  claim succeeds == (rules.lists(old @order, clip) and frame >= 0)
  claim @order.clips.size == (old @order).clips.size
  claim if succeeds {
    every position, was in (old @order).clips {
      @order.clips[position]
        == if was.id == clip { Entry { ..was, start_frame: frame } } else { was }
    }
  }

  claim if rules.starts_at(old @order, clip, frame) { identical(self, old self) }

  // **Start frame.** A change ends this clip's loads and forgets its failures, and no others.
  claim if succeeds and not rules.starts_at(old @order, clip, frame) {
    every id, was in old @channels {
      @channels[id].load
          == (if rules.preloads(was, clip) { rules.load_at(was, :spent) } else { was.load })
        and every other: ClipId {
          @channels[id].failed_clips.has(other) == (other != clip and was.failed_clips.has(other))
        }
    }
  }

  // **Place.**
  claim rules.keeps_place(old @order, @order) and @order.cued_standby == (old @order).cued_standby

  is_change = @order.set_start_frame(clip, frame)
  if not is_change { return }

  // The old frame may have caused its failures.
  for edit channel in @channels { channel.reset_clip(clip) }
}

// Jumps to a clip, so that it and the ones after it are loaded first. A standby is just cued, and
// the show keeps its place. The clip's failures are forgotten, and if it's shown as failed, so are
// every other clip's. That's the way to try again after an outage.
export fn Playout.cue(edit self, clip: ClipId) fails Refusal {
  // **Jump.**
  claim succeeds == rules.lists(old @order, clip)
  claim if succeeds { rules.jump_target(@order) == clip }

  // **Trying again.** It forgets this clip's failures, and the others' only if this one has failed.
  claim if succeeds {
    every id, was in old @channels {
      every other: ClipId {
        is_forgotten = other == clip or rules.is_failed(clip, old @channels)
        @channels[id].failed_clips.has(other) == (was.failed_clips.has(other) and not is_forgotten)
      }
    }
  }

  // **Trying again.** One cue is all that the director needs to clear the board.
  claim if (old self).clip_statuses()
      .any(shown => shown.clip == clip and shown.readiness is :failed) {
    @clip_statuses().all(shown => shown.readiness is not :failed | :retrying)
  }

  // **Place.**
  claim if rules.is_standby(old @order, clip) {
    rules.keeps_place(old @order, @order) and rules.next_up(@order) == rules.next_up(old @order)
  }

  position = @order.position_of(clip)
  shown = board.readiness(@order.clips[position], @channels, @margin)
  @order.jump_to(position)
  if shown is :failed {
    for edit channel in @channels { channel.forget_all_failures() }
  } else {
    for edit channel in @channels { channel.forget_failure(clip) }
  }
}

// Plays any clip that's ready, and moves the show's place past it unless it's a standby. A clip
// that isn't ready is refused, and never starts later by itself. A mirror that's still loading is
// dropped.
export fn Playout.play(edit self, clip: ClipId) -> Roll fails Refusal {
  // **Ready.**
  claim if succeeds {
    starts_loaded_copy(result.main, clip, old @channels, @channels)
  }

  // **Mirror.**
  claim if succeeds and result.mirror is some(mirror) {
    starts_loaded_copy(mirror, clip, old @channels, @channels)
      and @channels[mirror.channel].server != @channels[result.main.channel].server
  }

  // **Start frame.**
  claim if succeeds {
    rules.starts_at(old @order, clip, result.main.start_frame)
      and if result.mirror is some(mirror) { mirror.start_frame == result.main.start_frame }
  }

  // **Recording.** Whichever frame the server starts from, the margin has been recorded past it.
  claim if succeeds {
    every entry in (old @order).clips {
      if entry.id == clip and not entry.is_complete {
        0 <= result.main.start_frame <= entry.recorded_frames - @margin
      }
    }
  }

  // **Mirror.** No loaded copy is left standing.
  claim if succeeds {
    every id in 0..@channels.size {
      if rules.has_loaded(old @channels, id, clip) {
        id == result.main.channel or result.mirror?.channel == id
      }
    }
  }

  // **Ready.** No earlier load is left to start the clip a second time, or to fail in its name.
  claim if succeeds {
    every channel in @channels { not rules.preloads(channel, clip) }
  }

  // **Board.** A clip that plays is good, whatever became of its earlier loads.
  claim if succeeds {
    every channel in @channels { not channel.failed_clips.has(clip) }
  }

  // **Recording.**
  claim succeeds == rules.can_play(clip, old @order, old @channels, @margin)
  claim never panics

  // **Jump.** It changes this clip's loads, and no others.
  claim if succeeds {
    every id, was in old @channels {
      if not rules.has_loaded(old @channels, id, clip) {
        @channels[id].load
          == if rules.preloads(was, clip) { rules.load_at(was, :spent) } else { was.load }
      }
    }
  }

  // **Place.**
  claim if rules.is_standby(old @order, clip) {
    rules.keeps_place(old @order, @order) and rules.next_up(@order) == rules.next_up(old @order)
  }

  // **Jump.** A standby that covers for the director's clip leaves it cued.
  claim if rules.is_standby(old @order, clip) and rules.jump_target(old @order) is some(target) {
    target == clip or rules.jump_target(@order) == target
  }

  position = @order.position_of(clip)
  :ready(route) = board.readiness(@order.clips[position], @channels, @margin) else fail :not_ready

  @order.advance_past(position)
  for edit channel in @channels { channel.on_clip_played(clip) }

  Roll {
    main: play_instruction(route.main, @channels),
    mirror: if route.mirror is some(channel) { play_instruction(channel, @channels) } else { none },
  }
}

// The director's one button. Plays the cued clip if that's ready, and otherwise the first standby
// in the running order that is, just as `play` would. It's refused if there's no such clip.
export fn Playout.take(edit self) -> Roll fails Refusal {
  // **Take.**
  claim never panics
  claim succeeds == any clip in (old @order).clips {
    (rules.cued_clip(old @order)?.id == clip.id or clip.is_standby)
      and rules.can_play(clip.id, old @order, old @channels, @margin)
  }

  claim if succeeds {
    rules.clip_to_take(old @order, old @channels, @margin) is some(clip)
      and identical(after_playing(old self, clip), (self, result))
  }

  clip = board.clip_to_take(@order, @channels, @margin) else fail :nothing_ready
  @play(clip)
}

// What `play` would leave and return, for `take`'s claim.
fn after_playing(take playout: Playout, clip: ClipId) -> (Playout, Roll) fails Refusal {
  roll = playout.play(clip)
  (playout, roll)
}

spec fn starts_loaded_copy(
  sent: Instruction,
  clip: Int,
  before: [Channel],
  after: [Channel],
) -> Bool {
  sent.action is :play
    and sent.clip == clip
    and rules.has_loaded(before, sent.channel, clip)
    and before[sent.channel].is_online
    and before[sent.channel].load?.ticket == sent.ticket
    and before[sent.channel].load?.start_frame == sent.start_frame
    and after.size == before.size
    and after[sent.channel].load == rules.load_at(before[sent.channel], :playing(0))
    and rules.plays(after[sent.channel], clip)
}

fn play_instruction(channel: ChannelId, channels: [Channel]) -> Instruction {
  require 0 <= channel < channels.size

  load = channels[channel].load else panic("a ready channel holds a clip")
  instruction_for(:play, channel, load)
}

// Reports how much of a clip has been recorded, or that its recording is complete. The latest
// report counts, even if it has fewer frames than the one before.
export fn Playout.report_media(edit self, clip: ClipId, media: Media) fails Refusal {
  claim succeeds == (rules.lists(old @order, clip) and rules.is_possible(media))

  // **Recording.**
  claim @order.clips.size == (old @order).clips.size
  claim if succeeds {
    every position, entry in (old @order).clips {
      @order.clips[position]
        == if entry.id == clip { rules.with_media(entry, media) } else { entry }
    }
  }

  // **Crossed reports.**
  claim if succeeds {
    brings_frames = rules.brings_frames(clip, media, old @order, @margin)
    every id, before in old @channels {
      @channels[id].is_load_early
          == (before.is_load_early or (brings_frames and rules.preloads(before, clip)))
        and every other: ClipId {
          @channels[id].failed_clips.has(other)
            == (before.failed_clips.has(other) and not (brings_frames and other == clip))
        }
    }
  }

  (was, now) = @order.set_media(clip, media)
  is_newly_complete = now.is_complete and not was.is_complete
  is_newly_playable = now.can_start(@margin) and not was.can_start(@margin)
  if not (is_newly_complete or is_newly_playable) { return }

  for edit channel in @channels { channel.on_frames_arrived(clip) }
}

// Reports how far a load has got. Like the other reports about a load, it's ignored if the ticket
// is out of date.
export fn Playout.report_progress(edit self, ticket: Ticket, percent: Int) fails Refusal {
  // **Restart.**
  claim if ticket < @first_ticket { identical(self, old self) }

  claim succeeds == (0 <= percent <= 100)
  claim if succeeds {
    every id, was in old @channels {
      applies = was.load?.ticket == ticket and rules.is_loading(was)
      @channels[id].load == if applies { rules.load_at(was, :loading(percent)) } else { was.load }
    }
  }

  if not 0 <= percent <= 100 { fail :bad_percentage }

  if edit with_ticket(edit @channels, ticket) is some(channel) { channel.on_progress(percent) }
}

// Reports that the server has confirmed a load.
export fn Playout.report_loaded(edit self, ticket: Ticket) {
  // **Restart.**
  claim if ticket < @first_ticket { identical(self, old self) }

  // **Ready.**
  claim every id, was in old @channels {
    applies = was.load?.ticket == ticket and rules.is_loading(was)
    @channels[id].load == if applies { rules.load_at(was, :loaded) } else { was.load }
  }

  // **Failing.**
  claim every id, was in old @channels {
    applies = was.load?.ticket == ticket and rules.is_loading(was)
    @channels[id].failed_loads == if applies { 0 } else { was.failed_loads }
  }

  if edit with_ticket(edit @channels, ticket) is some(channel) { channel.on_loaded() }
}

// Reports how many frames of its clip a channel has played, not counting those before its start
// frame. It's only needed while that clip is still recording.
export fn Playout.report_played(edit self, ticket: Ticket, frames: Int) fails Refusal {
  // **Restart.**
  claim if ticket < @first_ticket { identical(self, old self) }

  claim succeeds == (frames >= 0)
  claim if succeeds {
    every id, was in old @channels {
      applies = was.load?.ticket == ticket and rules.is_playing(was)
      @channels[id].load == if applies { rules.load_at(was, :playing(frames)) } else { was.load }
    }
  }

  if frames < 0 { fail :bad_frame_count }

  if edit with_ticket(edit @channels, ticket) is some(channel) { channel.on_played(frames) }
}

// Reports that a channel has played its clip to the end, or that the director is done with it
// early. Until then, the channel is kept for that clip.
export fn Playout.report_finished(edit self, ticket: Ticket) {
  // **Restart.**
  claim if ticket < @first_ticket { identical(self, old self) }

  claim every id, was in old @channels {
    applies = was.load?.ticket == ticket and rules.is_playing(was)
    @channels[id].load == if applies { rules.load_at(was, :spent) } else { was.load }
  }

  // **Failing.**
  claim every id, was in old @channels {
    applies = was.load?.ticket == ticket and rules.is_playing(was)
    @channels[id].has_failed_play == (was.has_failed_play and not applies)
  }

  if edit with_ticket(edit @channels, ticket) is some(channel) { channel.on_finished() }
}

// Reports that a load failed or took too long, that the channel has since lost its clip, or that a
// play failed.
export fn Playout.report_failed(edit self, ticket: Ticket) {
  // **Restart.**
  claim if ticket < @first_ticket { identical(self, old self) }

  claim every id, was in old @channels {
    applies = was.load?.ticket == ticket
    @channels[id].load == if applies { rules.load_at(was, :spent) } else { was.load }
  }

  // **Jump.** It bars just the clip that this load was of, and just from that channel.
  // **Crossed reports.** An early load that's still loading bars nothing.
  claim every id, was in old @channels {
    is_excused = was.is_load_early and rules.is_loading(was)
    every clip: ClipId {
      has_just_failed = was.load?.ticket == ticket and rules.preloads(was, clip) and not is_excused
      @channels[id].failed_clips.has(clip) == (was.failed_clips.has(clip) or has_just_failed)
    }
  }

  // **Failing.** A channel that's online never loses a play and still looks healthy.
  claim every id, was in old @channels {
    if was.load?.ticket == ticket and rules.is_playing(was) and was.is_online {
      @channel_statuses()[id].is_failing
    }
  }

  // **Failing.** No other report counts as a failed play.
  claim every id, was in old @channels {
    counts = was.load?.ticket == ticket and rules.is_playing(was) and was.is_online
    @channels[id].has_failed_play == (was.has_failed_play or counts)
  }

  // **Failing.** A play isn't counted among the failed loads, and nor is a load that was already
  // over.
  claim every id, was in old @channels {
    counts = was.load?.ticket == ticket and (rules.is_loading(was) or rules.is_loaded(was))
    @channels[id].failed_loads == if counts { was.failed_loads + 1 } else { was.failed_loads }
  }

  if edit with_ticket(edit @channels, ticket) is some(channel) { channel.on_failed() }
}

// **Crossed reports.** The failure of a copy that's still loading leaves the same record, and
// counts the same against its channel, whether it's reported just before news of a recording or
// just after.
pub fn failure_may_cross_news(
  playout: Playout,
  ticket: Ticket,
  clip: ClipId,
  media: Media,
) -> ProofOnly<Bool> fails Refusal {
  spec is_loading = every channel in playout.channels {
    if channel.load?.ticket == ticket { rules.is_loading(channel) }
  }

  claim if succeeds and is_loading { result }

  var before = copy playout, after = copy playout
  before.report_failed(ticket)
  before.report_media(clip, media)
  after.report_media(clip, media)
  after.report_failed(ticket)
  proof_only(rules.have_same_failures(before.channels, after.channels))
}

// Reports that contact with a channel was lost or regained. When a server goes down, report each of
// its channels. They all start online.
export fn Playout.report_online(edit self, channel: ChannelId, is_online: Bool) fails Refusal {
  claim succeeds == (0 <= channel < @channels.size)

  // **Ready.** An outage ends a copy, whether it's loading or loaded.
  claim if succeeds and not is_online {
    was = (old @channels)[channel]
    @channels[channel].load
      == if rules.is_playing(was) { was.load } else { rules.load_at(was, :spent) }
  }

  // **Jump.** Only the named channel changes, and it comes back with no failures against it.
  claim every id, was in old @channels { id == channel or @channels[id] == was }
  claim if succeeds and is_online { @channels[channel] == (old @channels)[channel].as_online() }

  claim if succeeds and not is_online {
    not @channels[channel].is_online
      and @channels[channel].failed_clips.is_empty()
      and @channels[channel].failed_loads == 0
      and not @channels[channel].has_failed_play
  }

  edit reported = @channels.get(channel) else fail :unknown_channel
  reported.set_online(is_online)
}

// Reports all of the channels that are on air now. There may be none, or several during a mix.
export fn Playout.report_on_air(edit self, on_air: [ChannelId]) fails Refusal {
  // **On air.**
  claim succeeds == every id in on_air { 0 <= id < @channels.size }
  claim if succeeds {
    every id in 0..@channels.size { @channels[id].is_on_air == on_air.has(id) }
  }

  if on_air.any(id => not 0 <= id < @channels.size) { fail :unknown_channel }

  for id in 0..@channels.size { @channels[id].set_on_air(on_air.has(id)) }
}

// Returns the most urgent load or release, and counts it as sent. Send it before the next call.
export fn Playout.next_instruction(edit self) -> Instruction? {
  // **On air.** **Consecutive.** **Instructions.**
  claim if result is some(sent) {
    sent.action is not :play
      and 0 <= sent.channel < @channels.size
      and not rules.is_live((old @channels)[sent.channel])
      and (old @channels)[sent.channel].is_online
  }

  // **Ready.** Each copy starts as loading, with a ticket that has never been used.
  claim @last_ticket >= old @last_ticket
  claim if result is some(sent) and sent.action is :load {
    sent.ticket == old @last_ticket + 1
      and sent.ticket == @last_ticket
      and @channels[sent.channel].load == Load {
        clip: sent.clip,
        ticket: sent.ticket,
        stage: :loading(0),
        start_frame: sent.start_frame,
      }
  }

  // **Start frame.**
  claim if result is some(sent) and sent.action is :load {
    rules.starts_at(@order, sent.clip, sent.start_frame)
  }

  // **Recorded.** No server is asked for a frame that isn't there yet.
  claim if result is some(sent) and sent.action is :load {
    any clip in @order.clips {
      clip.id == sent.clip and rules.has_frame(clip, sent.start_frame)
    }
  }

  // **Crossed reports.** A new load doesn't inherit the last one's excuse.
  claim every id, was in old @channels {
    is_new_load = result is some(sent) and sent.action is :load and sent.channel == id
    @channels[id].is_load_early == (was.is_load_early and not is_new_load)
  }

  // **Instructions.**
  claim if result is some(sent) and sent.action is :load {
    not (old @channels)[sent.channel].failed_clips.has(sent.clip)
  }

  claim if result is some(sent) and sent.action is :release {
    (old @channels)[sent.channel].load == Load {
      clip: sent.clip,
      ticket: sent.ticket,
      stage: :spent,
      start_frame: sent.start_frame,
    } and @channels[sent.channel].load is none
  }

  claim if result is none {
    every channel in @channels { not rules.awaits_release(channel) }
  }

  claim every id in 0..@channels.size {
    result?.channel == id or @channels[id].load == (old @channels)[id].load
  }

  // **Jump.** The cued clip comes before everything else, and isn't pushed out again.
  claim identical(@order, old @order)
  claim not rules.starves_cued_clip(@order, @channels)
  claim if rules.starves_cued_clip(@order, old @channels)
      or rules.holds_cued_clip(@order, old @channels) {
    rules.holds_cued_clip(@order, @channels)
  }

  // **Jump.** If the director could play the cued clip, they still can.
  claim if rules.cued_clip(@order) is some(cued)
      and rules.can_play(cued.id, @order, old @channels, @margin) {
    rules.can_play(cued.id, @order, @channels, @margin)
  }

  // **Failing.** It holds for the cued clip's mirror too.
  claim if result is some(sent) and sent.action is :load {
    not rules.delays_cued_clip(sent.clip, (old @channels)[sent.channel], @order, old @channels)
  }

  // **Failing.** Nor is the director left waiting on one by the loss of a better copy.
  claim if rules.holds_good_cued_copy(@order, old @channels) {
    rules.holds_good_cued_copy(@order, @channels)
  }

  // **Turn.**
  claim if result is some(sent) and sent.action is :load {
    rules.is_in_turn(sent.clip, sent.channel, @order, old @channels)
  }

  // **Standby.**
  claim every clip in @order.clips {
    if rules.holds_standby(clip, old @channels) and not rules.holds_standby(clip, @channels) {
      result is some(sent)
        and sent.action is :load
        and rules.outranks_standby(sent.clip, clip.id, @order)
    }
  }

  if planner.next_assignment(@order, @channels) is some(planner.Assignment { clip, channel }) {
    @last_ticket += 1
    start_frame = @order.start_frame_for_load(clip)
    load = Load { clip, ticket: @last_ticket, stage: :loading(0), start_frame }
    @channels[channel].send_load(load)
    return instruction_for(:load, channel, load)
  }

  channel = try @channels.find_where(each => each.is_free() and each.load?.stage == :spent)
  load = try @channels[channel].send_release()
  instruction_for(:release, channel, load)
}

// Returns the running order, with what the director needs to know about each clip.
export fn Playout.clip_statuses(self) -> List<ClipStatus> {
  // **Ready.** **Recording.**
  claim result.size == @order.clips.size
  claim every position, clip in @order.clips {
    result[position].clip == clip.id
      and rules.is_truthful(result[position].readiness, clip, @channels, @margin)
  }

  // **Board.**
  claim every position, clip in @order.clips {
    result[position].is_cued == (rules.cued_clip(@order)?.id == clip.id)
      and result[position].is_next_up == (rules.next_up(@order)?.id == clip.id)
      and result[position].is_standby == clip.is_standby
      and result[position].start_frame == clip.start_frame
      and rules.shows_failure(result[position].readiness, clip.id, @channels)
      and rules.shows_playback(result[position], clip, @channels, @margin)
  }

  board.clip_statuses(@order, @channels, @margin)
}

// Returns what's known about each channel, in the order of their ids.
export fn Playout.channel_statuses(self) -> List<ChannelStatus> {
  // **Board.**
  claim result.size == @channels.size
  claim every id, channel in @channels {
    result[id].is_online == channel.is_online
      and result[id].is_on_air == channel.is_on_air
      and result[id].load == channel.load
      and result[id].is_failing == rules.is_failing(channel)
  }

  @channels.map(board.channel_status)
}
