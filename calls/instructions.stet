// The call that says what to send to the servers next.

part of playout

// Returns the most urgent load or release, and counts it as sent. Send it before the next call.
export fn Playout.next_instruction(edit self) -> Instruction? {
  // **On air.** Nor is anything sent to a channel that's offline.
  claim if result is some(sent) {
    sent.action is not :play
      and 0 <= sent.channel < @channels.size
      and not rules.is_live((old @channels)[sent.channel])
      and (old @channels)[sent.channel].is_online
  }

  // **Ready.** Each copy starts as loading, with a ticket that has never been used.
  claim @last_ticket >= old @last_ticket
  claim if result is some(sent) and sent.action is :load {
    sent.ticket == old @last_ticket + 1
      and sent.ticket == @last_ticket
      and @channels[sent.channel].load == Load {
        clip: sent.clip,
        ticket: sent.ticket,
        stage: :loading(0),
        start_frame: sent.start_frame,
      }
  }

  // **Recording.** No server is asked for a frame that isn't there yet.
  claim if result is some(sent) and sent.action is :load {
    any clip in @order.clips {
      clip.id == sent.clip and rules.has_frame(clip, sent.start_frame)
    }
  }

  // **Start frame.**
  claim if result is some(sent) and sent.action is :load {
    rules.starts_at(@order, sent.clip, sent.start_frame)
  }

  // **Jump.** The cued clip comes before everything else, and isn't pushed out again.
  claim identical(@order, old @order)
  claim not rules.starves_cued_clip(@order, @channels)
  claim if rules.starves_cued_clip(@order, old @channels)
      or rules.holds_cued_clip(@order, old @channels) {
    rules.holds_cued_clip(@order, @channels)
  }

  // **Jump.** If the director could play the cued clip, they still can.
  claim if rules.cued_clip(@order) is some(cued)
      and rules.can_play(cued.id, @order, old @channels, @margin) {
    rules.can_play(cued.id, @order, @channels, @margin)
  }

  // **Turn.**
  claim if result is some(sent) and sent.action is :load {
    rules.is_in_turn(sent.clip, sent.channel, @order, old @channels)
  }

  // **Turn.** The claim above is only about loads. This one also says that no release takes a
  // standby, and doesn't rely on how `rules.turn` numbers the clips.
  claim every clip in @order.clips {
    if rules.holds_standby(clip, old @channels) and not rules.holds_standby(clip, @channels) {
      result is some(sent)
        and sent.action is :load
        and rules.outranks_standby(sent.clip, clip.id, @order)
    }
  }

  // **Failed.** A new load doesn't inherit the last one's excuse.
  claim every id, was in old @channels {
    is_new_load = result is some(sent) and sent.action is :load and sent.channel == id
    @channels[id].is_load_early == (was.is_load_early and not is_new_load)
  }

  // **Failing.** It holds for the cued clip's mirror too.
  claim if result is some(sent) and sent.action is :load {
    not rules.delays_cued_clip(sent.clip, (old @channels)[sent.channel], @order, old @channels)
  }

  // **Failing.** Nor is the director left waiting on one by the loss of a better copy.
  claim if rules.holds_good_cued_copy(@order, old @channels) {
    rules.holds_good_cued_copy(@order, @channels)
  }

  // **Instructions.** A clip isn't sent back to where it has a failure on record.
  claim if result is some(sent) and sent.action is :load {
    not (old @channels)[sent.channel].failed_clips.has(sent.clip)
  }

  // **Instructions.** Each load that's over is released, and no other is.
  claim if result is some(sent) and sent.action is :release {
    (old @channels)[sent.channel].load == Load {
      clip: sent.clip,
      ticket: sent.ticket,
      stage: :spent,
      start_frame: sent.start_frame,
    } and @channels[sent.channel].load is none
  }

  claim if result is none {
    every channel in @channels { not rules.awaits_release(channel) }
  }

  // **Instructions.** No other channel's load changes.
  claim every id in 0..@channels.size {
    result?.channel == id or @channels[id].load == (old @channels)[id].load
  }

  if planner.next_assignment(@order, @channels) is some(planner.Assignment { clip, channel }) {
    @last_ticket += 1
    start_frame = @order.start_frame_for_load(clip)
    load = Load { clip, ticket: @last_ticket, stage: :loading(0), start_frame }
    @channels[channel].send_load(load)
    return instruction_for(:load, channel, load)
  }

  channel = try @channels.find_where(each => each.is_free() and each.load?.stage == :spent)
  load = try @channels[channel].send_release()
  instruction_for(:release, channel, load)
}

fn instruction_for(action: Action, channel: ChannelId, load: Load) -> Instruction {
  Instruction {
    action,
    channel,
    clip: load.clip,
    ticket: load.ticket,
    start_frame: load.start_frame,
  }
}
