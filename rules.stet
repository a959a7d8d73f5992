// The words that the claims are written in. These only read fields, and call none of the code that
// they judge, so that a slip in that code can't change what's claimed too.

import ./board { ClipStatus, Readiness, Route }
import ./channels { Channel, Load, Stage }
import ./media { Media }
import ./running_order { Entry, RunningOrder }

// Viewers can see the channel, or the director may cut to it at any moment.
pub spec fn is_live(channel: Channel) -> Bool { channel.is_on_air or is_playing(channel) }

pub spec fn is_playing(channel: Channel) -> Bool {
  channel.load is some(load) and load.stage is :playing(_)
}

pub spec fn preloads(channel: Channel, clip: Int) -> Bool {
  channel.load is some(load) and load.clip == clip and load.stage is :loading(_) | :loaded
}

pub spec fn is_loading(channel: Channel) -> Bool {
  channel.load is some(load) and load.stage is :loading(_)
}

pub spec fn is_loaded(channel: Channel) -> Bool {
  channel.load is some(load) and load.stage is :loaded
}

pub spec fn has_loaded(channels: [Channel], id: Int, clip: Int) -> Bool {
  0 <= id < channels.size and preloads(channels[id], clip) and is_loaded(channels[id])
}

pub spec fn is_failing(channel: Channel) -> Bool {
  channel.failed_loads >= 3 or channel.has_failed_play
}

pub spec fn awaits_release(channel: Channel) -> Bool {
  channel.is_online and not channel.is_on_air and channel.load?.stage is some(:spent)
}

pub spec fn lists(order: RunningOrder, clip: Int) -> Bool {
  any entry in order.clips { entry.id == clip }
}

// The clip is put at `position`, and the others are as they were, in the same order.
pub spec fn inserts(clip: Entry, position: Int, before: [Entry], after: [Entry]) -> Bool {
  0 <= position <= before.size and after == before[..position] + [clip] + before[position..]
}

pub spec fn removes(clip: Int, before: [Entry], after: [Entry]) -> Bool {
  every from, entry in before {
    if entry.id == clip { after == before[..from] + before[from + 1..] }
  }
}

pub spec fn moves(clip: Int, position: Int, before: [Entry], after: [Entry]) -> Bool {
  every from, entry in before {
    if entry.id == clip {
      inserts(entry, position, before[..from] + before[from + 1..], after)
    }
  }
}

pub spec fn is_possible(media: Media) -> Bool {
  if media is :recording(frames) { frames >= 0 } else { true }
}

// The entry as it is once the library has been told this of its media.
pub spec fn with_media(entry: Entry, media: Media) -> Entry {
  recorded_frames = if media is :recording(frames) { frames } else { 0 }
  Entry { ..entry, recorded_frames, is_complete: media is :complete }
}

pub spec fn is_standby(order: RunningOrder, clip: Int) -> Bool {
  any entry in order.clips { entry.id == clip and entry.is_standby }
}

pub spec fn starts_at(order: RunningOrder, clip: Int, frame: Int) -> Bool {
  any entry in order.clips { entry.id == clip and entry.start_frame == frame }
}

// The clip is complete, or this frame of it has been recorded. Frames count from 0.
pub spec fn has_frame(clip: Entry, frame: Int) -> Bool {
  clip.is_complete or clip.recorded_frames >= frame + 1
}

pub spec fn has_start_frame(order: RunningOrder, clip: Int) -> Bool {
  any entry in order.clips { entry.id == clip and has_frame(entry, entry.start_frame) }
}

pub spec fn is_long_enough(clip: Entry, margin: Int) -> Bool {
  clip.is_complete or clip.recorded_frames >= clip.start_frame + margin
}

// The report completes the clip, or gives it the margin past its start frame, which it lacked.
pub spec fn brings_frames(clip: Int, media: Media, order: RunningOrder, margin: Int) -> Bool {
  any entry in order.clips {
    entry.id == clip and not entry.is_complete and match media {
      :recording(frames) => entry.recorded_frames < entry.start_frame + margin <= frames
      :complete => true
    }
  }
}

pub spec fn can_play(clip: Int, order: RunningOrder, channels: [Channel], margin: Int) -> Bool {
  is_recorded = any entry in order.clips { entry.id == clip and is_long_enough(entry, margin) }

  is_recorded and any id in 0..channels.size { has_loaded(channels, id, clip) }
}

// The route is safe to play, and only lacks a mirror if no second copy is loaded.
pub spec fn is_right_route(clip: Entry, route: Route, channels: [Channel], margin: Int) -> Bool {
  is_long_enough(clip, margin)
    and has_loaded(channels, route.main, clip.id)
    and if route.mirror is some(id) {
      id != route.main and has_loaded(channels, id, clip.id)
    } else {
      every id in 0..channels.size { id == route.main or not has_loaded(channels, id, clip.id) }
    }
}

// The clip is shown as ready exactly when it's safe to play.
pub spec fn is_truthful(shown: Readiness, clip: Entry, channels: [Channel], margin: Int) -> Bool {
  if shown is :ready(route) { return is_right_route(clip, route, channels, margin) }
  not is_long_enough(clip, margin)
    or every id in 0..channels.size { not has_loaded(channels, id, clip.id) }
}

// The clip has failures on record on two servers, or has some and they cover every online channel.
pub spec fn is_given_up(clip: Int, channels: [Channel]) -> Bool {
  is_on_two_servers = any a in channels {
    any b in channels {
      a.server != b.server and a.failed_clips.has(clip) and b.failed_clips.has(clip)
    }
  }

  is_everywhere = every channel in channels {
    if channel.is_online { channel.failed_clips.has(clip) }
  }

  is_on_two_servers or (has_failure(clip, channels) and is_everywhere)
}

pub spec fn has_failure(clip: Int, channels: [Channel]) -> Bool {
  any channel in channels { channel.failed_clips.has(clip) }
}

// The clip is given up, and is on no channel.
pub spec fn is_failed(clip: Int, channels: [Channel]) -> Bool {
  is_given_up(clip, channels) and every channel in channels { not preloads(channel, clip) }
}

// A clip that has a failure on record and no copy is shown as failed if it's given up, and as
// retrying if it isn't. No other clip is shown as either.
pub spec fn shows_failure(shown: Readiness, clip: Int, channels: [Channel]) -> Bool {
  has_no_copy = every channel in channels { not preloads(channel, clip) }
  (shown is :failed) == is_failed(clip, channels)
    and (shown is :retrying)
      == (has_no_copy and has_failure(clip, channels) and not is_given_up(clip, channels))
}

pub spec fn plays(channel: Channel, clip: Int) -> Bool {
  is_playing(channel) and channel.load?.clip == clip and not channel.plays_removed_clip
}

pub spec fn runs_short(channel: Channel, clip: Entry, margin: Int) -> Bool {
  plays(channel, clip.id)
    and channel.load is some(load)
    and load.stage is :playing(played)
    and not clip.is_complete
    and clip.recorded_frames < load.start_frame + played + margin
}

pub spec fn shows_playback(
  shown: ClipStatus,
  clip: Entry,
  channels: [Channel],
  margin: Int,
) -> Bool {
  shown.is_playing == (any channel in channels { plays(channel, clip.id) })
    and shown.is_running_short == any channel in channels { runs_short(channel, clip, margin) }
}

pub spec fn copies_are_on_different_servers(channels: [Channel]) -> Bool {
  every a in 0..channels.size {
    every b in 0..channels.size {
      if a != b
          and channels[a].load is some(load)
          and preloads(channels[a], load.clip)
          and preloads(channels[b], load.clip) {
        channels[a].server != channels[b].server
      }
    }
  }
}

pub spec fn preloads_are_online(channels: [Channel]) -> Bool {
  every channel in channels {
    if channel.load is some(load) and preloads(channel, load.clip) { channel.is_online }
  }
}

pub spec fn has_one_copy_at_most(clip: Int, channels: [Channel]) -> Bool {
  every a in 0..channels.size {
    every b in 0..a {
      not (preloads(channels[a], clip) and preloads(channels[b], clip))
    }
  }
}

pub spec fn has_no_third_copy(channels: [Channel]) -> Bool {
  every a, channel in channels {
    if channel.load is some(load) and preloads(channel, load.clip) {
      every b in 0..a {
        every c in 0..b {
          not (preloads(channels[b], load.clip) and preloads(channels[c], load.clip))
        }
      }
    }
  }
}

// The channel's load, with the same clip, ticket and start frame, at another stage.
pub spec fn load_at(channel: Channel, stage: Stage) -> Load? {
  load = try channel.load
  Load { ..load, stage }
}

// The ticket has been issued, and no channel is loading or loaded under it.
pub spec fn is_over(ticket: Int, channels: [Channel], last_ticket: Int) -> Bool {
  ticket <= last_ticket and every channel in channels {
    if channel.load is some(load) and load.ticket == ticket { not preloads(channel, load.clip) }
  }
}

pub spec fn has_no_new_failures(before: Channel, after: Channel) -> Bool {
  every clip in after.failed_clips { before.failed_clips.has(clip) }
}

pub spec fn have_same_failures(a: [Channel], b: [Channel]) -> Bool {
  a.size == b.size and every id in 0..a.size {
    a[id].failed_loads == b[id].failed_loads
      and every clip: Int { a[id].failed_clips.has(clip) == b[id].failed_clips.has(clip) }
  }
}

// The first clip from the show's place on that isn't a standby.
pub spec fn next_up(order: RunningOrder) -> Entry? {
  order.clips[order.place..].first_where(clip => not clip.is_standby)
}

pub spec fn cued_clip(order: RunningOrder) -> Entry? {
  standby = order.cued_standby else return next_up(order)
  order.clips.first_where(clip => clip.id == standby)
}

// The cued clip, if the director jumped to it.
pub spec fn jump_target(order: RunningOrder) -> Int? {
  if order.cued_standby is not none { return order.cued_standby }
  if order.is_at_jump_target { order.clips.get(order.place)?.id } else { none }
}

pub spec fn keeps_place(before: RunningOrder, after: RunningOrder) -> Bool {
  after.place == before.place and after.is_at_jump_target == before.is_at_jump_target
}

// A clip's turn for a channel, which is lower the more urgent it is. Its frames play no part.
pub spec fn turn(clip: Int, order: RunningOrder) -> Int {
  position = order.clips.find_where(entry => entry.id == clip) else return last_turn(order)
  if cued_clip(order)?.id == clip { return 0 }
  if next_up(order)?.id == clip { return 1 }
  if order.clips[position].is_standby { return standby_turn(position) }
  if position >= order.place { later_turn(position, order) } else { last_turn(order) }
}

// Turns 0 and 1 are for the cued clip and the one next up. The standbys follow, by position.
pub spec fn standby_turn(position: Int) -> Int { 2 + position }

// The other clips from the place on come after every standby, and also go by position.
pub spec fn later_turn(position: Int, order: RunningOrder) -> Int {
  standby_turn(order.clips.size) + position
}

// The turn that's shared by the clips that the show has passed.
pub spec fn last_turn(order: RunningOrder) -> Int { later_turn(order.clips.size, order) }

pub spec fn has_room_for_mirrors(channels: [Channel]) -> Bool {
  channels.count(channel => channel.is_online) >= 3
}

// A load of the clip on channel `target` replaces no copy but a less urgent clip's, or a spare. A
// second copy is spare if its clip isn't important, or there's no room for mirrors.
pub spec fn is_in_turn(clip: Int, target: Int, order: RunningOrder, channels: [Channel]) -> Bool {
  0 <= target < channels.size and every held in order.clips {
    if preloads(channels[target], held.id) {
      is_second = any id in 0..channels.size { id != target and preloads(channels[id], held.id) }
      turn(clip, order) < turn(held.id, order)
        or (is_second and not (held.is_important and has_room_for_mirrors(channels)))
    }
  }
}

// The clip is cued, or next up, or a standby that's before this one in the running order.
pub spec fn outranks_standby(clip: Int, standby: Int, order: RunningOrder) -> Bool {
  is_earlier = any b in 0..order.clips.size {
    order.clips[b].id == standby and any a in 0..b { order.clips[a].id == clip }
  }

  cued_clip(order)?.id == clip
    or next_up(order)?.id == clip
    or (is_standby(order, clip) and is_earlier)
}

// The clip is a standby that's loading or loaded.
pub spec fn holds_standby(clip: Entry, channels: [Channel]) -> Bool {
  clip.is_standby and any channel in channels { preloads(channel, clip.id) }
}

// The cued clip if it can be played, and otherwise the first standby that can.
pub spec fn clip_to_take(order: RunningOrder, channels: [Channel], margin: Int) -> Int? {
  if cued_clip(order) is some(cued) and can_play(cued.id, order, channels, margin) {
    return cued.id
  }

  order.clips.first_where(
    clip => clip.is_standby and can_play(clip.id, order, channels, margin)
  )?.id
}

// The cued clip is loading or loaded.
pub spec fn holds_cued_clip(order: RunningOrder, channels: [Channel]) -> Bool {
  clip = cued_clip(order) else return false
  any channel in channels { preloads(channel, clip.id) }
}

// The clip is loaded here, or is loading on a channel that isn't failing.
pub spec fn has_good_copy(channel: Channel, clip: Int) -> Bool {
  preloads(channel, clip) and (is_loaded(channel) or not is_failing(channel))
}

pub spec fn holds_good_cued_copy(order: RunningOrder, channels: [Channel]) -> Bool {
  clip = cued_clip(order) else return false
  any channel in channels { has_good_copy(channel, clip.id) }
}

// The cued clip has its start frame, and is on no channel, though one could take it.
pub spec fn starves_cued_clip(order: RunningOrder, channels: [Channel]) -> Bool {
  clip = cued_clip(order) else return false
  has_frame(clip, clip.start_frame)
    and (every channel in channels { not preloads(channel, clip.id) })
    and any channel in channels {
      channel.is_online and not is_live(channel) and not channel.failed_clips.has(clip.id)
    }
}

// The channel is free, the clip has no failure on record there, and its server has no copy.
pub spec fn could_take(channel: Channel, clip: Int, channels: [Channel]) -> Bool {
  channel.is_online
    and not is_live(channel)
    and not channel.failed_clips.has(clip)
    and every other in channels { other.server != channel.server or not preloads(other, clip) }
}

// A load of the clip on `target` would leave the director waiting on a failing channel for no
// reason: it's the cued clip, and a channel that isn't failing could take it.
pub spec fn delays_cued_clip(
  clip: Int,
  target: Channel,
  order: RunningOrder,
  channels: [Channel],
) -> Bool {
  cued_clip(order)?.id == clip and is_failing(target) and any channel in channels {
    could_take(channel, clip, channels) and not is_failing(channel)
  }
}

pub spec fn tickets_are_distinct(channels: [Channel], last_ticket: Int) -> Bool {
  every a in 0..channels.size {
    if channels[a].load is some(load) {
      load.ticket <= last_ticket and every b in 0..a { channels[b].load?.ticket != load.ticket }
    }
  }
}
