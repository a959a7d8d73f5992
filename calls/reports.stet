// The calls that report news from the servers and the vision mixer.

part of playout

// Reports how much of a clip has been recorded, or that its recording is complete. The latest
// report counts, even if it has fewer frames than the one before.
export fn Playout.report_media(edit self, clip: ClipId, media: Media) fails Refusal {
  // **Failed.** Getting the margin, or being completed, forgets failures and excuses early loads.
  claim if succeeds {
    brings_frames = rules.brings_frames(clip, media, old @order, @margin)
    every id, before in old @channels {
      @channels[id].is_load_early
          == (before.is_load_early or (brings_frames and rules.preloads(before, clip)))
        and every other: ClipId {
          @channels[id].failed_clips.has(other)
            == (before.failed_clips.has(other) and not (brings_frames and other == clip))
        }
    }
  }

  // **Edits.**
  claim @order.clips.size == (old @order).clips.size
  claim if succeeds {
    every position, entry in (old @order).clips {
      @order.clips[position]
        == if entry.id == clip { rules.with_media(entry, media) } else { entry }
    }
  }

  // **Refusals.**
  claim succeeds == (rules.lists(old @order, clip) and rules.is_possible(media))

  (was, now) = @order.set_media(clip, media)
  is_newly_complete = now.is_complete and not was.is_complete
  is_newly_playable = now.can_start(@margin) and not was.can_start(@margin)
  if not (is_newly_complete or is_newly_playable) { return }

  for edit channel in @channels { channel.on_frames_arrived(clip) }
}

// Reports how far a load has got. Like the other reports about a load, it's ignored if the ticket
// is out of date.
export fn Playout.report_progress(edit self, ticket: Ticket, percent: Int) fails Refusal {
  // **Restart.**
  claim if ticket < @first_ticket { identical(self, old self) }

  // **Reports.**
  claim if succeeds {
    every id, was in old @channels {
      applies = was.load?.ticket == ticket and rules.is_loading(was)
      @channels[id].load == if applies { rules.load_at(was, :loading(percent)) } else { was.load }
    }
  }

  // **Refusals.**
  claim succeeds == (0 <= percent <= 100)

  if not 0 <= percent <= 100 { fail :bad_percentage }

  if edit with_ticket(edit @channels, ticket) is some(channel) { channel.on_progress(percent) }
}

// Reports that the server has confirmed a load.
export fn Playout.report_loaded(edit self, ticket: Ticket) {
  // **Ready.**
  claim every id, was in old @channels {
    applies = was.load?.ticket == ticket and rules.is_loading(was)
    @channels[id].load == if applies { rules.load_at(was, :loaded) } else { was.load }
  }

  // **Restart.**
  claim if ticket < @first_ticket { identical(self, old self) }

  // **Failing.**
  claim every id, was in old @channels {
    applies = was.load?.ticket == ticket and rules.is_loading(was)
    @channels[id].failed_loads == if applies { 0 } else { was.failed_loads }
  }

  if edit with_ticket(edit @channels, ticket) is some(channel) { channel.on_loaded() }
}

// Reports how many frames of its clip a channel has played, not counting those before its start
// frame. It's only needed while that clip is still recording.
export fn Playout.report_played(edit self, ticket: Ticket, frames: Int) fails Refusal {
  // **Restart.**
  claim if ticket < @first_ticket { identical(self, old self) }

  // **Reports.**
  claim if succeeds {
    every id, was in old @channels {
      applies = was.load?.ticket == ticket and rules.is_playing(was)
      @channels[id].load == if applies { rules.load_at(was, :playing(frames)) } else { was.load }
    }
  }

  // **Refusals.**
  claim succeeds == (frames >= 0)

  if frames < 0 { fail :bad_frame_count }

  if edit with_ticket(edit @channels, ticket) is some(channel) { channel.on_played(frames) }
}

// Reports that a channel has played its clip to the end, or that the director is done with it
// early. Until then, the channel is kept for that clip.
export fn Playout.report_finished(edit self, ticket: Ticket) {
  // **Restart.**
  claim if ticket < @first_ticket { identical(self, old self) }

  // **Failing.**
  claim every id, was in old @channels {
    applies = was.load?.ticket == ticket and rules.is_playing(was)
    @channels[id].has_failed_play == (was.has_failed_play and not applies)
  }

  // **Reports.**
  claim every id, was in old @channels {
    applies = was.load?.ticket == ticket and rules.is_playing(was)
    @channels[id].load == if applies { rules.load_at(was, :spent) } else { was.load }
  }

  if edit with_ticket(edit @channels, ticket) is some(channel) { channel.on_finished() }
}

// Reports that a load failed or took too long, that the channel has since lost its clip, or that a
// play failed.
export fn Playout.report_failed(edit self, ticket: Ticket) {
  // **Restart.**
  claim if ticket < @first_ticket { identical(self, old self) }

  // **Failed.** It bars just the clip that this load was of, and just from that channel. An early
  // load that's still loading bars nothing.
  claim every id, was in old @channels {
    is_excused = was.is_load_early and rules.is_loading(was)
    every clip: ClipId {
      has_just_failed = was.load?.ticket == ticket and rules.preloads(was, clip) and not is_excused
      @channels[id].failed_clips.has(clip) == (was.failed_clips.has(clip) or has_just_failed)
    }
  }

  // **Failing.** A channel that's online never loses a play and still looks healthy.
  claim every id, was in old @channels {
    if was.load?.ticket == ticket and rules.is_playing(was) and was.is_online {
      @channel_statuses()[id].is_failing
    }
  }

  // **Failing.** No other report counts as a failed play.
  claim every id, was in old @channels {
    counts = was.load?.ticket == ticket and rules.is_playing(was) and was.is_online
    @channels[id].has_failed_play == (was.has_failed_play or counts)
  }

  // **Failing.** A play isn't counted among the failed loads, and nor is a load that was already
  // over.
  claim every id, was in old @channels {
    counts = was.load?.ticket == ticket and (rules.is_loading(was) or rules.is_loaded(was))
    @channels[id].failed_loads == if counts { was.failed_loads + 1 } else { was.failed_loads }
  }

  // **Reports.**
  claim every id, was in old @channels {
    applies = was.load?.ticket == ticket
    @channels[id].load == if applies { rules.load_at(was, :spent) } else { was.load }
  }

  if edit with_ticket(edit @channels, ticket) is some(channel) { channel.on_failed() }
}

// Reports that contact with a channel was lost or regained. When a server goes down, report each of
// its channels. They all start online.
export fn Playout.report_online(edit self, channel: ChannelId, is_online: Bool) fails Refusal {
  // **Ready.** An outage ends a copy, whether it's loading or loaded.
  claim if succeeds and not is_online {
    was = (old @channels)[channel]
    @channels[channel].load
      == if rules.is_playing(was) { was.load } else { rules.load_at(was, :spent) }
  }

  // **Failing.** A channel comes back from an outage with no failures against it.
  claim if succeeds and not is_online {
    not @channels[channel].is_online
      and @channels[channel].failed_clips.is_empty()
      and @channels[channel].failed_loads == 0
      and not @channels[channel].has_failed_play
  }

  // **Reports.** Only the named channel changes.
  claim every id, was in old @channels { id == channel or @channels[id] == was }
  claim if succeeds and is_online { @channels[channel] == (old @channels)[channel].as_online() }

  // **Refusals.**
  claim succeeds == (0 <= channel < @channels.size)

  edit reported = @channels.get(channel) else fail :unknown_channel
  reported.set_online(is_online)
}

// Reports all of the channels that are on air now. There may be none, or several during a mix.
export fn Playout.report_on_air(edit self, on_air: [ChannelId]) fails Refusal {
  // **On air.**
  claim if succeeds {
    every id in 0..@channels.size { @channels[id].is_on_air == on_air.has(id) }
  }

  // **Refusals.**
  claim succeeds == every id in on_air { 0 <= id < @channels.size }

  if on_air.any(id => not 0 <= id < @channels.size) { fail :unknown_channel }

  for id in 0..@channels.size { @channels[id].set_on_air(on_air.has(id)) }
}
