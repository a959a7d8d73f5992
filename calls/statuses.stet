// The calls that say what to show the director.

part of playout

// Returns the running order, with what the director needs to know about each clip.
export fn Playout.clip_statuses(self) -> List<ClipStatus> {
  // **Ready.** That takes in a recording's margin, and whether a mirror is shown.
  claim result.size == @order.clips.size
  claim every position, clip in @order.clips {
    result[position].clip == clip.id
      and rules.is_truthful(result[position].readiness, clip, @channels, @margin)
  }

  // **Board.** That takes in which clips are shown as failed.
  claim every position, clip in @order.clips {
    result[position].is_cued == (rules.cued_clip(@order)?.id == clip.id)
      and result[position].is_next_up == (rules.next_up(@order)?.id == clip.id)
      and result[position].is_standby == clip.is_standby
      and result[position].start_frame == clip.start_frame
      and rules.shows_failure(result[position].readiness, clip.id, @channels)
      and rules.shows_playback(result[position], clip, @channels, @margin)
  }

  board.clip_statuses(@order, @channels, @margin)
}

// Returns what's known about each channel, in the order of their ids.
export fn Playout.channel_statuses(self) -> List<ChannelStatus> {
  // **Board.** That takes in which channels are shown as failing.
  claim result.size == @channels.size
  claim every id, channel in @channels {
    result[id].is_online == channel.is_online
      and result[id].is_on_air == channel.is_on_air
      and result[id].load == channel.load
      and result[id].is_failing == rules.is_failing(channel)
  }

  @channels.map(board.channel_status)
}
