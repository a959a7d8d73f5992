// Chooses which clip to load next, and where.
//
// The show's needs are ranked, starting with the cued clip. A need may only take a channel from one
// that's less urgent, so the loads always come to an end, and a clip that's in place is never moved
// for the sake of it.

import ./channels { Channel, ChannelId, ServerId, channel_ids, copies_of, copy_rank, standing }
import ./needs { Need, puts_mirrors_last, ranked_needs }
import ./rules
import ./running_order { ClipId, RunningOrder }

pub data Assignment { clip: ClipId, channel: ChannelId }

// Returns the most urgent load that some channel can take.
pub fn next_assignment(order: RunningOrder, channels: [Channel]) -> Assignment? {
  // **On air.** The load also keeps the rules for recordings, mirrors and failures on record.
  claim if result is some(load) { is_allowed(load, order, channels) }

  // **Jump.** The cued clip comes first, and isn't pushed out again.
  claim if rules.starves_cued_clip(order, channels) {
    result is some(load) and load.clip == rules.cued_clip(order)?.id
  }

  claim if result is some(load) { spares_cued_clip(load.channel, order, channels) }

  // **Turn.**
  claim if result is some(load) { rules.is_in_turn(load.clip, load.channel, order, channels) }

  // **Failing.**
  claim if result is some(load) and rules.preloads_are_online(channels) {
    not rules.delays_cued_clip(load.clip, channels[load.channel], order, channels)
  }

  plan = Plan(order, channels)
  for rank, need in plan.needs {
    // A cued clip that's starved is the first need, and no channel holds anything as urgent.
    invariant if rules.starves_cued_clip(order, channels) { rank == 0 }

    if not need.is_due(channels) { continue }

    candidates = plan.candidates(rank, channels)
    if plan.best_channel(need.clip, candidates, channels) is some(channel) {
      return Assignment { clip: need.clip, channel }
    }
  }

  none
}

// What the show needs, and which of those needs the channels already meet.
type Plan {
  cued: ClipId?,
  // The most urgent is first, and a need's position is its rank.
  needs: List<Need>,
  // For each channel, the rank of what it holds.
  held: List<Int>,
}

fn Plan.new(order: RunningOrder, channels: [Channel]) -> Plan {
  // **Jump.** The cued clip's main copy meets the first need, so nothing can take its channel.
  claim every id, rank in result.held { rank == 0 or spares_cued_clip(id, order, channels) }

  // **Turn.**
  claim every rank, need in result.needs {
    every id, channel in channels {
      if result.held[id] > rank and not rules.preloads(channel, need.clip) {
        rules.is_in_turn(need.clip, id, order, channels)
      }
    }
  }

  // **Failing.**
  claim if rules.preloads_are_online(channels) { keeps_nothing_from_cued_clip(result, channels) }

  needs = ranked_needs(order, channels)
  cued = order.cued()
  held = List.filled_by(channels.size, id => rank_held(needs, cued, channels, id))

  prove if rules.holds_cued_clip(order, channels) {
    cued is some(clip)
      and main_copy(clip, is_cued: true, channels) is some(main)
      and 0 <= main < channels.size
      and rules.preloads(channels[main], clip)
      and held[main] == 0
  }

  if cued is some(clip) {
    proof mirror_has_choice(clip, channels)
  }

  Plan { cued, needs, held }
}

// The channels that the need at this rank may take.
fn Plan.candidates(self, rank: Size, channels: [Channel]) -> List<ChannelId> {
  proved require rank < @needs.size and @held.size == channels.size
  claim every id in result {
    0 <= id < channels.size
      and @held[id] > rank
      and can_take(channels[id], @needs[rank].clip, channels)
  }

  claim if @cued == @needs[rank].clip {
    every id in 0..channels.size {
      if @held[id] > rank and can_take(channels[id], @needs[rank].clip, channels) { result.has(id) }
    }
  }

  // A clip that's given up may be bad everywhere, and would push out each later clip in turn. So
  // until it's cued, it only gets channels that hold nothing needed.
  clip = @needs[rank].clip
  is_held_back = @cued != clip and standing(clip, channels) is :given_up
  last_kept = if is_held_back { @needs.size - 1 } else { rank }
  channel_ids(channels)
    .filter(id => @held[id] > last_kept and can_take(channels[id], clip, channels))
}

// What there is against loading a clip on a channel. Each field outweighs all of those below it.
data Cost {
  // The cued clip stays off a failing channel above all.
  risks_timeout: Bool,
  // It also stays off the channel of the clip before it, even after that has finished.
  is_consecutive: Bool,
  // The load would be replaced straight away.
  is_wasted: Bool,
  // The copy that's dropped should be the one that's needed least.
  urgency_dropped: Int,
  // The clips are spread over the servers.
  preloads_on_server: Int,
}

Cost is Ordered

fn Plan.best_channel(
  self,
  clip: ClipId,
  candidates: [ChannelId],
  channels: [Channel],
) -> ChannelId? {
  proved require @held.size == channels.size
  proved require every id in candidates { 0 <= id < channels.size and @held[id] >= 0 }
  claim if result is some(best) { candidates.has(best) } else { candidates.is_empty() }
  claim if result is some(best) and @cued == clip and rules.is_failing(channels[best]) {
    every id in candidates { rules.is_failing(channels[id]) }
  }

  is_cued = @cued == clip
  doomed = doomed_channel(clip, candidates, @needs, channels)
  candidates.min_by(id => Cost {
    risks_timeout: is_cued and channels[id].is_failing(),
    is_consecutive: is_cued and channels[id].played_last,
    is_wasted: doomed == id,
    urgency_dropped: -@held[id],
    preloads_on_server: preloads_on(channels[id].server, channels),
  })
}

// The candidate where a clip's load would be replaced with no news in between. That takes two
// channels, where mirrors come last: if no other clip can use one of them, this clip's mirror goes
// there, and if that's then the better copy, another clip takes the channel of the first.
fn doomed_channel(
  clip: ClipId,
  candidates: [ChannelId],
  needs: [Need],
  channels: [Channel],
) -> ChannelId? {
  require every id in candidates { 0 <= id < channels.size }

  [one, other] = candidates else return none
  if not puts_mirrors_last(channels) or channels[one].server == channels[other].server {
    return none
  }

  // Both copies would still be loading.
  is_one_better = copy_rank(one, channels[one], is_loaded: false)
    < copy_rank(other, channels[other], is_loaded: false)
  (kept, spare) = if is_one_better { (one, other) } else { (other, one) }
  is_doomed = needs.has(Need { clip, is_mirror: true })
    and not suits_another_clip(channels[kept], clip, needs)
    and suits_another_clip(channels[spare], clip, needs)

  if is_doomed { spare } else { none }
}

fn suits_another_clip(channel: Channel, clip: ClipId, needs: [Need]) -> Bool {
  needs.any(need => need.clip != clip and not channel.failed_clips.has(need.clip))
}

// The rank of the need that a channel meets. A clip that the director skipped comes after every
// need, but before an empty channel, since they may jump back to it.
fn rank_held(needs: [Need], cued: ClipId?, channels: [Channel], id: ChannelId) -> Int {
  require 0 <= id < channels.size
  claim result >= 0
  claim if result < needs.size { rules.preloads(channels[id], needs[result].clip) }

  clip = channels[id].preloaded_clip() else return needs.size + 1
  needs.find(Need { clip, is_mirror: main_copy(clip, cued == clip, channels) != id })
    else needs.size
}

// The copy that a clip keeps longest. The cued clip won't drop a good one to wait on a failing
// channel.
fn main_copy(clip: ClipId, is_cued: Bool, channels: [Channel]) -> ChannelId? {
  claim (result is none) == every channel in channels { not rules.preloads(channel, clip) }
  claim if result is some(main) {
    0 <= main < channels.size
      and rules.preloads(channels[main], clip)
      and every id, channel in channels {
        (rules.has_loaded(channels, main, clip) or not rules.has_loaded(channels, id, clip))
          and if is_cued and rules.has_good_copy(channel, clip) {
            rules.has_good_copy(channels[main], clip)
          }
      }
  }

  copies = copies_of(clip, channels)
  if not is_cued { return copies.first() }
  copies.first_where(id => channels[id].is_loaded() or not channels[id].is_failing())
    else copies.first()
}

fn can_take(channel: Channel, clip: ClipId, channels: [Channel]) -> Bool {
  channel.is_free()
    and not channel.failed_clips.has(clip)
    and not channels.any(other => other.server == channel.server and other.preloaded_clip() == clip)
}

fn preloads_on(server: ServerId, channels: [Channel]) -> Int {
  channels.count(channel => channel.server == server and channel.preloaded_clip() is not none)
}

// The rest is only for claims and their proofs.

// The clip can be loaded and has room for another copy, and the channel can take it.
spec fn is_allowed(load: Assignment, order: RunningOrder, channels: [Channel]) -> Bool {
  0 <= load.channel < channels.size
    and rules.has_start_frame(order, load.clip)
    and rules.has_one_copy_at_most(load.clip, channels)
    and can_take(channels[load.channel], load.clip, channels)
}

// A load on `target` takes neither the cued clip's last copy, nor its last loaded one, nor its last
// good one.
spec fn spares_cued_clip(target: Int, order: RunningOrder, channels: [Channel]) -> Bool {
  cued = rules.cued_clip(order) else return true
  (if rules.holds_cued_clip(order, channels) {
    any id in 0..channels.size { id != target and rules.preloads(channels[id], cued.id) }
  })
    and (if rules.has_loaded(channels, target, cued.id) {
      any id in 0..channels.size { id != target and rules.has_loaded(channels, id, cued.id) }
    })
    and if rules.holds_good_cued_copy(order, channels) {
      any id in 0..channels.size { id != target and rules.has_good_copy(channels[id], cued.id) }
    }
}

// If a copy of the cued clip is due and may have some channel, it may have any that could take it.
spec fn keeps_nothing_from_cued_clip(plan: Plan, channels: [Channel]) -> Bool {
  plan.held.size == channels.size and every rank, need in plan.needs {
    if plan.cued == need.clip and need.is_due(channels) {
      every a in 0..channels.size {
        every b in 0..channels.size {
          if rules.could_take(channels[a], need.clip, channels)
              and rules.could_take(channels[b], need.clip, channels) {
            (plan.held[a] > rank) == (plan.held[b] > rank)
          }
        }
      }
    }
  }
}

// The channel that has the clip is online, and so are any two that could take its mirror.
proof fn mirror_has_choice(clip: ClipId, channels: [Channel]) {
  claim if rules.preloads_are_online(channels)
      and any channel in channels { rules.preloads(channel, clip) } {
    every a in 0..channels.size {
      every b in 0..a {
        if rules.could_take(channels[a], clip, channels)
            and rules.could_take(channels[b], clip, channels) {
          channels.count(channel => channel.is_online) >= 3
        }
      }
    }
  }
}
