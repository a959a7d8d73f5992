// What only the claims on Playout's calls use. No call runs any of it. It isn't in rules.stet,
// because it needs this module's private fields or makes its calls.

part of playout

spec fn is_fresh(playout: Playout, servers: [ServerId], margin: Int, first_ticket: Int) -> Bool {
  playout.margin == margin
    and playout.first_ticket == first_ticket
    and playout.last_ticket == first_ticket - 1
    and playout.order.clips.is_empty()
    and playout.channels.size == servers.size
    and every id, channel in playout.channels {
      channel.server == servers[id]
        and channel.is_on_air
        and channel.is_online
        and channel.load is none
        and channel.failed_clips.is_empty()
        and channel.failed_loads == 0
        and not channel.has_failed_play
    }
}

// What `play` would leave and return, for `take`'s claim.
fn after_playing(take playout: Playout, clip: ClipId) -> (Playout, Roll) fails Refusal {
  roll = playout.play(clip)
  (playout, roll)
}

spec fn starts_loaded_copy(
  sent: Instruction,
  clip: Int,
  before: [Channel],
  after: [Channel],
) -> Bool {
  sent.action is :play
    and sent.clip == clip
    and rules.has_loaded(before, sent.channel, clip)
    and before[sent.channel].is_online
    and before[sent.channel].load?.ticket == sent.ticket
    and before[sent.channel].load?.start_frame == sent.start_frame
    and after.size == before.size
    and after[sent.channel].load == rules.load_at(before[sent.channel], :playing(0))
    and rules.plays(after[sent.channel], clip)
}

// **Failed.** The failure of a copy that's still loading leaves the same record, and
// counts the same against its channel, whether it's reported just before news of a recording or
// just after.
pub fn failure_may_cross_news(
  playout: Playout,
  ticket: Ticket,
  clip: ClipId,
  media: Media,
) -> ProofOnly<Bool> fails Refusal {
  spec is_loading = every channel in playout.channels {
    if channel.load?.ticket == ticket { rules.is_loading(channel) }
  }

  claim if succeeds and is_loading { result }

  var before = copy playout, after = copy playout
  before.report_failed(ticket)
  before.report_media(clip, media)
  after.report_media(clip, media)
  after.report_failed(ticket)
  proof_only(rules.have_same_failures(before.channels, after.channels))
}
