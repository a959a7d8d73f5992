// Chooses which clip to load next, and where.
//
// The show's needs are ranked, starting at the cue. A need may only take a channel from one that's
// less urgent, so the loads always come to an end, and a clip that's in place is never moved for
// the sake of it.

import ./channels { Channel, ChannelId, channel_ids }
import ./running_order { ClipId, RunningOrder }

pub data Assignment { clip: ClipId, channel: ChannelId }

// Returns the most urgent load that some channel can take.
pub fn next_assignment(order: RunningOrder, channels: [Channel]) -> Assignment? {
  needs = order.clips[order.cue..].filter(clip => clip.media.can_load()).map(clip => clip.id)
  for rank, clip in needs {
    if channels.any(channel => channel.preloaded_clip() == clip) { continue }

    candidates = channel_ids(channels)
      .filter(id => channels[id].is_free() and rank_held(needs, channels[id]) > rank)

    // The cued clip stays off the channel of the one before it, even after that has finished.
    is_cued = order.cued() == clip
    best = candidates.min_by(
      id => (is_cued and channels[id].played_last, -rank_held(needs, channels[id]))
    )
    if best is some(channel) { return Assignment { clip, channel } }
  }

  none
}

// The rank of the need that a channel meets. A clip that the director skipped comes after every
// need, but before an empty channel, since they may jump back to it.
fn rank_held(needs: [ClipId], channel: Channel) -> Int {
  clip = channel.preloaded_clip() else return needs.size + 1
  needs.find(clip) else needs.size
}
