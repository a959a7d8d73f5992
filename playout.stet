// Decides which video server channel preloads each clip of a live show.
//
// The control program reports what happens, and then calls `next_instruction` until there's none.
// Instructions aren't queued. Each is decided when it's asked for, from all that's been reported.
//
// This file has the state, and the claims that hold across all calls. The calls are in calls/, each
// with its own claims. A claim's label is its name under "What's proved" in README.md, and the
// claims on each declaration are in the order of that list.

// A panic would abort the control program in the middle of a show.
must only panic explicitly

import ./board { ChannelStatus, ClipStatus }
import ./channels { Channel, ChannelId, Load, ServerId, Ticket, with_ticket }
import ./media { Media }
import ./planner
import ./refusals { Refusal }
import ./rules
import ./running_order { Clip, ClipId, Entry, RunningOrder }

part calls/edits, calls/director, calls/reports, calls/recordings, calls/failures
part calls/instructions, calls/statuses, claim_helpers

const max_first_ticket = 1 << 53

pub type Action =
  // Replace whatever the channel holds or is loading with the clip, stopped at the start frame.
  | load
  // Start the clip that the channel holds.
  | play
  // Empty the channel.
  | release

// Something for the control program to tell a server. The ticket names the load that it's about,
// and the start frame is that load's.
pub data Instruction {
  action: Action,
  channel: ChannelId,
  clip: ClipId,
  ticket: Ticket,
  start_frame: Int,
}

// The play instructions for one clip. Put the main channel on air. Start the mirror with it, so
// that it's there to cut to if the main one fails.
pub data Roll { main: Instruction, mirror: Instruction? }

// One show's running order and channels.
pub type Playout {
  order: RunningOrder,
  channels: List<Channel>,
  margin: Int,
  // Any lower ticket is from before a restart.
  first_ticket: ProofOnly<Ticket>,
  last_ticket: Size,
}
  // **On air.** Only the control program says what's on air.
  claim every pub method except [report_on_air] {
    every id in 0..@channels.size { @channels[id].is_on_air == (old @channels)[id].is_on_air }
  }
  // **On air.** A channel counts as playing until the control program says otherwise.
  claim every pub method except [report_finished, report_failed] {
    every id in 0..@channels.size {
      if rules.is_playing((old @channels)[id]) { rules.is_playing(@channels[id]) }
    }
  }
  // **Ready.** A ticket names one load.
  claim rules.tickets_are_distinct(@channels, @last_ticket)
  // **Ready.** An id that comes back, or a channel that does, starts with nothing loaded.
  claim every channel in @channels {
    if channel.load is some(load) and rules.preloads(channel, load.clip) {
      channel.is_online and rules.lists(@order, load.clip)
    }
  }
  // **Ready.** A channel keeps the clip, ticket and start frame of its latest instruction.
  claim every pub method except [next_instruction] {
    @last_ticket == old @last_ticket and every id in 0..@channels.size {
      @channels[id].load?.clip == (old @channels)[id].load?.clip
        and @channels[id].load?.ticket == (old @channels)[id].load?.ticket
        and @channels[id].load?.start_frame == (old @channels)[id].load?.start_frame
    }
  }
  // **Ready.** Only the server's confirmation makes a copy loaded.
  claim every pub method except [report_loaded] {
    every id in 0..@channels.size {
      if rules.is_loaded(@channels[id]) { @channels[id].load == (old @channels)[id].load }
    }
  }
  // **Ready.** A load that's over can never be confirmed, whatever is reported later.
  claim every pub method {
    every ticket: Ticket {
      if rules.is_over(ticket, old @channels, old @last_ticket) {
        rules.is_over(ticket, @channels, @last_ticket)
      }
    }
  }
  // **Restart.** No load has a lower ticket than the first, and no later one will.
  claim @last_ticket + 1 >= @first_ticket
  claim every channel in @channels {
    if channel.load is some(load) { load.ticket >= @first_ticket }
  }
  // **Recording.**
  claim @margin >= 1
  // **Start frame.** No copy is left waiting at a frame that its clip no longer starts from.
  claim every channel in @channels {
    if channel.load is some(load) and rules.preloads(channel, load.clip) {
      rules.starts_at(@order, load.clip, load.start_frame)
    }
  }
  // **Mirror.**
  claim rules.copies_are_on_different_servers(@channels)
  claim rules.has_no_third_copy(@channels)
  // **Jump.** The clip that the director jumped to stays cued while it's in the running order.
  claim every pub method except [cue, play, take] {
    if rules.jump_target(old @order) is some(target) and rules.lists(@order, target) {
      rules.jump_target(@order) == target
    }
  }
  claim if rules.jump_target(@order) is some(target) { rules.cued_clip(@order)?.id == target }
  // **Jump.** A channel only counts as playing once it's told to play.
  claim every pub method except [play, take] {
    every id, was in old @channels {
      if rules.is_playing(@channels[id]) { rules.is_playing(was) }
    }
  }
  // **Failed.** Only a reported failure goes on a clip's record.
  claim every pub method except [report_failed] {
    every id, was in old @channels { rules.has_no_new_failures(was, @channels[id]) }
  }
  // **Failed.** Only these calls say that a load was early, and each one claims exactly how.
  claim every pub method except [report_media, next_instruction] {
    every id, was in old @channels { @channels[id].is_load_early == was.is_load_early }
  }
  // **Failing.** Only these calls change the count, and each one claims exactly how.
  claim every pub method except [report_loaded, report_failed, report_online] {
    every id, was in old @channels { @channels[id].failed_loads == was.failed_loads }
  }
  // **Failing.** Only these calls say whether a play has failed, and each one claims exactly how.
  claim every pub method except [report_finished, report_failed, report_online] {
    every id, was in old @channels { @channels[id].has_failed_play == was.has_failed_play }
  }
  // **Edits.** Only these calls change the clips or their settings, and each one claims exactly
  // how.
  claim every pub method except [
    insert_clip,
    move_clip,
    remove_clip,
    set_important,
    set_standby,
    set_start_frame,
    report_media,
  ] { @order.clips == (old @order).clips }
  // **Edits.** The rig, the margin and the first ticket can't be edited.
  claim every pub method {
    @margin == old @margin
      and @first_ticket == old @first_ticket
      and @channels.size == (old @channels).size
      and every id in 0..@channels.size { @channels[id].server == (old @channels)[id].server }
  }
  // **Reports.** Only these calls change a load, and each one claims exactly how.
  claim every pub method except [
    remove_clip,
    set_start_frame,
    play,
    take,
    report_progress,
    report_loaded,
    report_played,
    report_finished,
    report_failed,
    report_online,
    next_instruction,
  ] {
    every id, was in old @channels { @channels[id].load == was.load }
  }
  // **Reports.** A channel only counts as offline, or as online again, when that's reported.
  claim every pub method except [report_online] {
    every id, was in old @channels { @channels[id].is_online == was.is_online }
  }
  // **Board.** Only removing a clip hides its playback from the running order, and it stays hidden.
  claim every pub method except [remove_clip] {
    every id, was in old @channels {
      if rules.is_playing(was) { @channels[id].plays_removed_clip == was.plays_removed_clip }
    }
  }
  // **Refusals.**
  claim every pub method {
    if fails { identical(self, old self) }
  }

// Starts with an empty running order. `servers` says which server each channel is on, so two
// servers with two channels each are {1, 1, 2, 2}. `margin` is how many frames a recording has to
// be ahead of its playback. Nothing is loaded before the first `report_on_air`. Tickets count from
// 1, so a program that may be restarted should call `with_first_ticket` instead.
export fn Playout.new(servers: [ServerId], margin: Int) -> Playout fails Refusal {
  // **Restart.**
  claim if succeeds { is_fresh(result, servers, margin, 1) }

  // **Refusals.**
  claim succeeds == (servers.size >= 1 and margin >= 1)

  Playout.with_first_ticket(servers, margin, 1)
}

// Like `new`, but tickets count up from `first_ticket`, which is from 1 to 2^53. Choose one that's
// above every ticket from before a restart, such as the time in microseconds, and late answers to
// those are ignored.
export fn Playout.with_first_ticket(
  servers: [ServerId],
  margin: Int,
  first_ticket: Ticket,
) -> Playout fails Refusal {
  // **Restart.**
  claim if succeeds { is_fresh(result, servers, margin, first_ticket) }

  // **Refusals.**
  claim succeeds == (servers.size >= 1 and margin >= 1 and 1 <= first_ticket <= 1 << 53)

  if servers.is_empty() { fail :no_channels }
  if margin < 1 { fail :bad_margin }
  if not 1 <= first_ticket <= max_first_ticket { fail :bad_first_ticket }

  Playout {
    order: RunningOrder.new(),
    channels: servers.map(server => Channel(server)),
    margin,
    first_ticket: proof_only(first_ticket),
    last_ticket: first_ticket - 1,
  }
}
