// Chooses which clip to load next, and where.
//
// The show's needs are ranked, starting with the cued clip. A need may only take a channel from one
// that's less urgent, so the loads always come to an end, and a clip that's in place is never moved
// for the sake of it.

import ./channels { Channel, ChannelId, ServerId, channel_ids, copies_of, standing }
import ./needs { Need, puts_mirrors_last, ranked_needs }
import ./rules
import ./running_order { ClipId, RunningOrder }

pub data Assignment { clip: ClipId, channel: ChannelId }

// Returns the most urgent load that some channel can take.
pub fn next_assignment(order: RunningOrder, channels: [Channel]) -> Assignment? {
  claim if result is some(load) {
    0 <= load.channel < channels.size
      and rules.has_start_frame(order, load.clip)
      and rules.has_one_copy_at_most(load.clip, channels)
      and can_take(channels[load.channel], load.clip, channels)
  }

  claim if rules.starves_cued_clip(order, channels) {
    result is some(load) and load.clip == rules.cued_clip(order)?.id
  }

  claim if result is some(load)
      and rules.cued_clip(order) is some(cued)
      and rules.holds_cued_clip(order, channels) {
    any id in 0..channels.size { id != load.channel and rules.preloads(channels[id], cued.id) }
  }

  claim if result is some(load)
      and rules.cued_clip(order) is some(cued)
      and rules.holds_cued_clip(order, channels)
      and rules.has_loaded(channels, load.channel, cued.id) {
    any id in 0..channels.size {
      id != load.channel and rules.has_loaded(channels, id, cued.id)
    }
  }

  claim if result is some(load) and rules.preloads_are_online(channels) {
    not rules.delays_cued_clip(load.clip, channels[load.channel], order, channels)
  }

  claim if result is some(load)
      and rules.cued_clip(order) is some(cued)
      and rules.holds_good_cued_copy(order, channels) {
    any id in 0..channels.size {
      id != load.channel and rules.has_good_copy(channels[id], cued.id)
    }
  }

  claim if result is some(load) {
    every clip in order.clips {
      if rules.holds_standby(clip, channels) {
        rules.outranks_standby(load.clip, clip.id, order) or any id in 0..channels.size {
          id != load.channel and rules.preloads(channels[id], clip.id)
        }
      }
    }
  }

  claim if result is some(load) { rules.is_in_turn(load.clip, load.channel, order, channels) }

  needs = ranked_needs(order, channels)
  cued_id = order.cued()
  held = List.filled_by(channels.size, id => rank_held(needs, cued_id, channels, id))

  // The cued clip's main copy meets the first need, so nothing can take its channel.
  prove if rules.cued_clip(order) is some(cued) and rules.holds_cued_clip(order, channels) {
    main_copy(cued.id, true, channels) is some(main)
      and 0 <= main < channels.size
      and rules.preloads(channels[main], cued.id)
      and held[main] == 0
  }

  spec is_starved = rules.starves_cued_clip(order, channels)
  for rank, need in needs {
    // A cued clip that's starved is the first need, and no channel holds anything as urgent.
    invariant if is_starved { rank == 0 }

    if not need.is_due(channels) { continue }

    // A clip that's given up may be bad everywhere, and would push out each later clip in turn. So
    // until it's cued, it only gets channels that hold nothing needed.
    is_cued = cued_id == need.clip
    is_given_up = standing(need.clip, channels) is :given_up
    last_kept = if is_given_up and not is_cued { needs.size - 1 } else { rank }
    candidates = channel_ids(channels)
      .filter(id => held[id] > last_kept and can_take(channels[id], need.clip, channels))

    // No channel that could take the cued clip is kept from it. If two could take its mirror, then
    // three are online, so the mirror comes straight after it.
    prove if is_cued and rules.preloads_are_online(channels) and not candidates.is_empty() {
      every id in 0..channels.size {
        if rules.could_take(channels[id], need.clip, channels) { candidates.has(id) }
      }
    } by {
      if need.is_mirror { mirror_has_choice(need.clip, channels) } else { prove rank == 0 }
    }

    // The cued clip stays off a failing channel above all, and then off the channel of the one
    // before it, even after that has finished. Apart from that, waste no load, drop what's needed
    // least, and then spread the clips over the servers.
    doomed = doomed_channel(need.clip, candidates, needs, channels)
    best = candidates.min_by(id => {
      risks_timeout = is_cued and channels[id].is_failing()
      is_consecutive = is_cued and channels[id].played_last
      preloads = preloads_on(channels[id].server, channels)
      (risks_timeout, is_consecutive, doomed == id, -held[id], preloads)
    })

    prove if best is some(id) { 0 <= id < channels.size and held[id] > 0 }
    if best is some(channel) { return Assignment { clip: need.clip, channel } }
  }

  none
}

// The candidate where a clip's load would be replaced with no news in between. That takes two
// channels, where mirrors come last: if no other clip can use one of them, this clip's mirror goes
// there, and if that's then the better copy, another clip takes the channel of the first.
fn doomed_channel(
  clip: ClipId,
  candidates: [ChannelId],
  needs: [Need],
  channels: [Channel],
) -> ChannelId? {
  require every id in candidates { 0 <= id < channels.size }

  [low, high] = candidates else return none
  if not puts_mirrors_last(channels) or channels[low].server == channels[high].server {
    return none
  }

  // This is how `copies_of` would rank two copies that are loading.
  is_high_better = channels[low].played_last and not channels[high].played_last
  (kept, spare) = if is_high_better { (high, low) } else { (low, high) }
  is_doomed = needs.has(Need { clip, is_mirror: true })
    and not suits_another_clip(channels[kept], clip, needs)
    and suits_another_clip(channels[spare], clip, needs)

  if is_doomed { spare } else { none }
}

fn suits_another_clip(channel: Channel, clip: ClipId, needs: [Need]) -> Bool {
  needs.any(need => need.clip != clip and not channel.failed_clips.has(need.clip))
}

// The rank of the need that a channel meets. A clip that the director skipped comes after every
// need, but before an empty channel, since they may jump back to it.
fn rank_held(needs: [Need], cued: ClipId?, channels: [Channel], id: ChannelId) -> Int {
  require 0 <= id < channels.size
  claim result >= 0
  claim if result < needs.size { rules.preloads(channels[id], needs[result].clip) }

  clip = channels[id].preloaded_clip() else return needs.size + 1
  needs.find(Need { clip, is_mirror: main_copy(clip, cued == clip, channels) != id })
    else needs.size
}

// The copy that a clip keeps longest. The cued clip won't drop a good one to wait on a failing
// channel.
fn main_copy(clip: ClipId, is_cued: Bool, channels: [Channel]) -> ChannelId? {
  claim (result is none) == every channel in channels { not rules.preloads(channel, clip) }
  claim if result is some(main) {
    0 <= main < channels.size
      and rules.preloads(channels[main], clip)
      and every id, channel in channels {
        (rules.has_loaded(channels, main, clip) or not rules.has_loaded(channels, id, clip))
          and if is_cued and rules.has_good_copy(channel, clip) {
            rules.has_good_copy(channels[main], clip)
          }
      }
  }

  copies = copies_of(clip, channels)
  if not is_cued { return copies.first() }
  copies.first_where(id => channels[id].is_loaded() or not channels[id].is_failing())
    else copies.first()
}

fn can_take(channel: Channel, clip: ClipId, channels: [Channel]) -> Bool {
  channel.is_free()
    and not channel.failed_clips.has(clip)
    and not channels.any(other => other.server == channel.server and other.preloaded_clip() == clip)
}

fn preloads_on(server: ServerId, channels: [Channel]) -> Int {
  channels.count(channel => channel.server == server and channel.preloaded_clip() is not none)
}

// The channel that has the clip is online, and so are any two that could take its mirror.
proof fn mirror_has_choice(clip: ClipId, channels: [Channel]) {
  claim if rules.preloads_are_online(channels)
      and any channel in channels { rules.preloads(channel, clip) } {
    every a in 0..channels.size {
      every b in 0..a {
        if rules.could_take(channels[a], clip, channels)
            and rules.could_take(channels[b], clip, channels) {
          channels.count(channel => channel.is_online) >= 3
        }
      }
    }
  }
}
