// The calls that report failed loads, failed plays and outages.

part of playout

// Reports that a load failed or took too long, that the channel has since lost its clip, or that a
// play failed.
export fn Playout.report_failed(edit self, ticket: Ticket) {
  // **Restart.**
  claim if ticket < @first_ticket { identical(self, old self) }

  // **Failed.** It bars just the clip that this load was of, and just from that channel. An early
  // load that's still loading bars nothing.
  claim every id, was in old @channels {
    is_excused = was.is_load_early and rules.is_loading(was)
    every clip: ClipId {
      has_just_failed = was.load?.ticket == ticket and rules.preloads(was, clip) and not is_excused
      @channels[id].failed_clips.has(clip) == (was.failed_clips.has(clip) or has_just_failed)
    }
  }

  // **Failing.** A channel that's online never loses a play and still looks healthy.
  claim every id, was in old @channels {
    if was.load?.ticket == ticket and rules.is_playing(was) and was.is_online {
      @channel_statuses()[id].is_failing
    }
  }

  // **Failing.** No other report counts as a failed play.
  claim every id, was in old @channels {
    counts = was.load?.ticket == ticket and rules.is_playing(was) and was.is_online
    @channels[id].has_failed_play == (was.has_failed_play or counts)
  }

  // **Failing.** A play isn't counted among the failed loads, and nor is a load that was already
  // over.
  claim every id, was in old @channels {
    counts = was.load?.ticket == ticket and (rules.is_loading(was) or rules.is_loaded(was))
    @channels[id].failed_loads == if counts { was.failed_loads + 1 } else { was.failed_loads }
  }

  // **Reports.**
  claim every id, was in old @channels {
    applies = was.load?.ticket == ticket
    @channels[id].load == if applies { rules.load_at(was, :spent) } else { was.load }
  }

  if edit with_ticket(edit @channels, ticket) is some(channel) { channel.on_failed() }
}

// Reports that contact with a channel was lost or regained. When a server goes down, report each of
// its channels. They all start online.
export fn Playout.report_online(edit self, channel: ChannelId, is_online: Bool) fails Refusal {
  // **Ready.** An outage ends a copy, whether it's loading or loaded.
  claim if succeeds and not is_online {
    was = (old @channels)[channel]
    @channels[channel].load
      == if rules.is_playing(was) { was.load } else { rules.load_at(was, :spent) }
  }

  // **Failing.** A channel comes back from an outage with no failures against it.
  claim if succeeds and not is_online {
    not @channels[channel].is_online
      and @channels[channel].failed_clips.is_empty()
      and @channels[channel].failed_loads == 0
      and not @channels[channel].has_failed_play
  }

  // **Reports.** Only the named channel changes.
  claim every id, was in old @channels { id == channel or @channels[id] == was }
  claim if succeeds and is_online { @channels[channel] == (old @channels)[channel].as_online() }

  // **Refusals.**
  claim succeeds == (0 <= channel < @channels.size)

  edit reported = @channels.get(channel) else fail :unknown_channel
  reported.set_online(is_online)
}
