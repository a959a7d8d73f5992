// What the director is shown.

import ./channels { Channel, ChannelId, Load, copies_of, standing }
import ./rules
import ./running_order { ClipId, Entry, RunningOrder }

// Where a clip would play. A mirror is only shown once it's loaded too.
pub data Route { main: ChannelId, mirror: ChannelId? }

// Whether a clip can be played from its start frame right now.
pub type Readiness =
  // No channel has been given to it.
  | waiting
  // It's given up, having failed on two servers or on every online channel, and is on no channel.
  // Cue it to try every clip on every channel again.
  | failed
  // Its load is this percentage done. Even at 100, it still has to be confirmed.
  | loading(Int)
  // It's loaded, but too little has been recorded past its start frame.
  | needs_frames
  | ready(Route)
  // It has failed and is on no channel, but isn't given up. It's tried on another in its turn.
  | retrying

pub data ClipStatus {
  clip: ClipId,
  readiness: Readiness,
  is_cued: Bool,
  // It can be ready too, if it has been cued again and loaded on another channel.
  is_playing: Bool,
  // It's playing, and its recording is no longer the safety margin ahead. Cut away soon.
  is_running_short: Bool,
  is_standby: Bool,
  // It's the first clip from the show's place on that isn't a standby. It's the cued clip too,
  // unless the director has cued a standby.
  is_next_up: Bool,
  // Where it starts when it's next played. A copy that's playing may have started elsewhere.
  start_frame: Int,
}

pub data ChannelStatus {
  is_online: Bool,
  is_on_air: Bool,
  load: Load?,
  // Three of its loads have failed since it last had one confirmed, or a play has failed since one
  // last finished. Going offline clears both.
  is_failing: Bool,
}

pub fn readiness(clip: Entry, channels: [Channel], margin: Int) -> Readiness {
  claim rules.is_truthful(result, clip, channels, margin)
  claim rules.shows_failure(result, clip.id, channels)

  copies = copies_of(clip.id, channels)
  main = copies.first() else return match standing(clip.id, channels) {
    :no_failures => :waiting
    :retrying => :retrying
    :given_up => :failed
  }

  if channels[main].load?.stage is some(:loading(percent)) { return :loading(percent) }
  if not clip.can_start(margin) { return :needs_frames }

  mirror = copies.first_where(id => id != main and channels[id].is_loaded())
  :ready(Route { main, mirror })
}

// The cued clip if it's ready, and otherwise the first standby that is.
pub fn clip_to_take(order: RunningOrder, channels: [Channel], margin: Int) -> ClipId? {
  claim result == rules.clip_to_take(order, channels, margin)

  cued = order.cued()
  if order.clips.any(clip => cued == clip.id and is_ready(clip, channels, margin)) { return cued }

  order.clips.first_where(clip => clip.is_standby and is_ready(clip, channels, margin))?.id
}

fn is_ready(clip: Entry, channels: [Channel], margin: Int) -> Bool {
  claim result
    == (rules.is_long_enough(clip, margin)
      and any id in 0..channels.size { rules.has_loaded(channels, id, clip.id) })

  readiness(clip, channels, margin) is :ready(_)
}

pub fn clip_statuses(order: RunningOrder, channels: [Channel], margin: Int) -> List<ClipStatus> {
  cued = order.cued()
  next_up = order.next_up()
  order.clips.map(clip => {
    playheads = channels.filter_map(channel => playhead(clip.id, channel))
    ClipStatus {
      clip: clip.id,
      readiness: readiness(clip, channels, margin),
      is_cued: cued == clip.id,
      is_playing: not playheads.is_empty(),
      is_running_short: playheads.any(frame => not clip.can_play_from(frame, margin)),
      is_standby: clip.is_standby,
      is_next_up: next_up == clip.id,
      start_frame: clip.start_frame,
    }
  })
}

pub fn channel_status(channel: Channel) -> ChannelStatus {
  ChannelStatus {
    is_online: channel.is_online,
    is_on_air: channel.is_on_air,
    load: channel.load,
    is_failing: channel.is_failing(),
  }
}

// The frame that the channel has got to, if it's playing the clip.
fn playhead(clip: ClipId, channel: Channel) -> i128? {
  if channel.plays_removed_clip { return none }

  load = try channel.load
  if load.clip == clip and load.stage is :playing(played) {
    i128(load.start_frame) + played
  } else {
    none
  }
}
