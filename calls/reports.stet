// The calls that report what's on air, and how a load or a play is going.

part of playout

// Reports how far a load has got. Like the other reports about a load, it's ignored if the ticket
// is out of date.
export fn Playout.report_progress(edit self, ticket: Ticket, percent: Int) fails Refusal {
  // **Restart.**
  claim if ticket < @first_ticket { identical(self, old self) }

  // **Reports.**
  claim if succeeds {
    every id, was in old @channels {
      applies = was.load?.ticket == ticket and rules.is_loading(was)
      @channels[id].load == if applies { rules.load_at(was, :loading(percent)) } else { was.load }
    }
  }

  // **Refusals.**
  claim succeeds == (0 <= percent <= 100)

  if not 0 <= percent <= 100 { fail :bad_percentage }

  if edit with_ticket(edit @channels, ticket) is some(channel) { channel.on_progress(percent) }
}

// Reports that the server has confirmed a load.
export fn Playout.report_loaded(edit self, ticket: Ticket) {
  // **Ready.**
  claim every id, was in old @channels {
    applies = was.load?.ticket == ticket and rules.is_loading(was)
    @channels[id].load == if applies { rules.load_at(was, :loaded) } else { was.load }
  }

  // **Restart.**
  claim if ticket < @first_ticket { identical(self, old self) }

  // **Failing.**
  claim every id, was in old @channels {
    applies = was.load?.ticket == ticket and rules.is_loading(was)
    @channels[id].failed_loads == if applies { 0 } else { was.failed_loads }
  }

  if edit with_ticket(edit @channels, ticket) is some(channel) { channel.on_loaded() }
}

// Reports that a channel has played its clip to the end, or that the director is done with it
// early. Until then, the channel is kept for that clip.
export fn Playout.report_finished(edit self, ticket: Ticket) {
  // **Restart.**
  claim if ticket < @first_ticket { identical(self, old self) }

  // **Failing.**
  claim every id, was in old @channels {
    applies = was.load?.ticket == ticket and rules.is_playing(was)
    @channels[id].has_failed_play == (was.has_failed_play and not applies)
  }

  // **Reports.**
  claim every id, was in old @channels {
    applies = was.load?.ticket == ticket and rules.is_playing(was)
    @channels[id].load == if applies { rules.load_at(was, :spent) } else { was.load }
  }

  if edit with_ticket(edit @channels, ticket) is some(channel) { channel.on_finished() }
}

// Reports all of the channels that are on air now. There may be none, or several during a mix.
export fn Playout.report_on_air(edit self, on_air: [ChannelId]) fails Refusal {
  // **On air.**
  claim if succeeds {
    every id in 0..@channels.size { @channels[id].is_on_air == on_air.has(id) }
  }

  // **Refusals.**
  claim succeeds == every id in on_air { 0 <= id < @channels.size }

  if on_air.any(id => not 0 <= id < @channels.size) { fail :unknown_channel }

  for id in 0..@channels.size { @channels[id].set_on_air(on_air.has(id)) }
}
