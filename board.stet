// What the director is shown.

import ./channels { Channel, ChannelId, copies_of }
import ./running_order { Clip, ClipId, RunningOrder }

// Whether a clip can be played from its start right now.
pub type Readiness =
  // No channel has been given to it.
  | waiting
  // Its load is this percentage done. Even at 100, it still has to be confirmed.
  | loading(Int)
  // It would play on this channel.
  | ready(ChannelId)

// A clip that's playing can be ready too, if it has been cued again and loaded on another channel.
pub data ClipStatus { clip: ClipId, readiness: Readiness, is_cued: Bool, is_playing: Bool }

pub fn readiness(clip: Clip, channels: [Channel]) -> Readiness {
  best = copies_of(clip.id, channels).first() else return :waiting
  if channels[best].load?.stage is some(:loading(percent)) {
    :loading(percent)
  } else {
    :ready(best)
  }
}

pub fn clip_status(clip: Clip, order: RunningOrder, channels: [Channel]) -> ClipStatus {
  ClipStatus {
    clip: clip.id,
    readiness: readiness(clip, channels),
    is_cued: order.cued() == clip.id,
    is_playing: channels.any(channel => channel.is_playing() and channel.load?.clip == clip.id),
  }
}
