// Which copies the show would like to have loaded, and in what order.

import ./channels { Channel }
import ./rules
import ./running_order { ClipId, Entry, RunningOrder }

// A copy of a clip that the show would like to have loaded.
pub data Need { clip: ClipId, is_mirror: Bool }

// A mirrored clip plays on two channels, and the clip after it needs a third.
const channels_for_mirroring = 3

pub fn puts_mirrors_last(channels: [Channel]) -> Bool {
  channels.count(channel => channel.is_online) < channels_for_mirroring
}

// Returns the show's needs, with the most urgent first.
pub fn ranked_needs(order: RunningOrder, channels: [Channel]) -> List<Need> {
  claim every need in result { is_met_or_loadable(need, order, channels) }
  claim if rules.cued_clip(order) is some(cued) and needs_copy(cued, channels) {
    result.first() == Need { clip: cued.id, is_mirror: false }
  }

  claim if rules.cued_clip(order) is some(cued) {
    every rank, need in result {
      if need.clip == cued.id {
        needs_copy(cued, channels) and (rank <= 1 or not rules.has_room_for_mirrors(channels))
      }
    }
  }

  claim covers_turns(result, rules.last_turn(order), order, channels)
  claim are_in_turn(result, order, includes_mirrors: rules.has_room_for_mirrors(channels))

  var needs = needs_by_clip(order, channels)
  if puts_mirrors_last(channels) { needs.sort_by(need => need.is_mirror) }
  needs
}

// Returns the needs of the cued clip, the one next up, the standbys, and then the rest from the
// place on. Each mirror comes straight after its own clip, so the mirrors are in turn too.
fn needs_by_clip(order: RunningOrder, channels: [Channel]) -> List<Need> {
  claim every need in result { is_met_or_loadable(need, order, channels) }
  claim puts_cued_clip_first(result, order, channels)
  claim covers_turns(result, rules.last_turn(order), order, channels)
  claim are_in_turn(result, order, includes_mirrors: true)

  var needs = List<Need>()
  if order.cued_standby is some(id)
      and order.clips.first_where(each => each.id == id) is some(clip) {
    add_needs(edit needs, clip, channels)
  }

  upcoming = order.upcoming()
  if upcoming.first() is some(next_up) { add_needs(edit needs, next_up, channels) }

  if order.standby_count > 0 {
    for at, clip in order.clips {
      invariant every need in needs { is_met_or_loadable(need, order, channels) }
      invariant puts_cued_clip_first(needs, order, channels)
      invariant covers_turns(needs, rules.standby_turn(at), order, channels)
      invariant are_in_turn(needs, order, includes_mirrors: true)

      if clip.is_standby and order.cued_standby != clip.id { add_needs(edit needs, clip, channels) }
    }
  }

  for at, clip in upcoming {
    invariant every need in needs { is_met_or_loadable(need, order, channels) }
    invariant puts_cued_clip_first(needs, order, channels)
    invariant covers_turns(
      needs,
      rules.later_turn(order.clips.size - upcoming.size + at, order),
      order,
      channels,
    )
    invariant are_in_turn(needs, order, includes_mirrors: true)

    if at > 0 and not clip.is_standby { add_needs(edit needs, clip, channels) }
  }

  needs
}

// A clip that can't be loaded needs just the copies that it has, so they keep their turn and no
// other is due.
fn add_needs(edit needs: List<Need>, clip: Entry, channels: [Channel]) {
  claim covers_copies(needs, clip, channels)
  claim (needs.size > (old needs).size) == needs_copy(clip, channels)

  can_load = clip.can_load()
  if not can_load and not channels.any(channel => channel.preloaded_clip() == clip.id) { return }

  needs.push(Need { clip: clip.id, is_mirror: false })
  if clip.is_important and (can_load or count_copies(clip.id, channels) >= 2) {
    needs.push(Need { clip: clip.id, is_mirror: true })
  }
}

// Whether this is the next copy that its clip lacks.
pub fn Need.is_due(self, channels: [Channel]) -> Bool {
  count_copies(@clip, channels) == if @is_mirror { 1 } else { 0 }
}

fn count_copies(clip: ClipId, channels: [Channel]) -> Int {
  channels.count(channel => channel.preloaded_clip() == clip)
}

// The rest is only for claims.

spec fn is_met_or_loadable(need: Need, order: RunningOrder, channels: [Channel]) -> Bool {
  copies = channels.count(channel => channel.preloaded_clip() == need.clip)
  copies >= (if need.is_mirror { 2 } else { 1 }) or rules.has_start_frame(order, need.clip)
}

spec fn needs_copy(clip: Entry, channels: [Channel]) -> Bool {
  clip.can_load() or any channel in channels { rules.preloads(channel, clip.id) }
}

spec fn puts_cued_clip_first(needs: [Need], order: RunningOrder, channels: [Channel]) -> Bool {
  cued = rules.cued_clip(order) else return true
  (if needs_copy(cued, channels) { needs.first() == Need { clip: cued.id, is_mirror: false } })
    and every rank, need in needs {
      if need.clip == cued.id { needs_copy(cued, channels) and rank <= 1 }
    }
}

// The needs are those of the clips whose turns are before `end`, and take in all of their copies.
spec fn covers_turns(needs: [Need], end: Int, order: RunningOrder, channels: [Channel]) -> Bool {
  (every need in needs { rules.turn(need.clip, order) < end }) and every clip in order.clips {
    if rules.turn(clip.id, order) < end { covers_copies(needs, clip, channels) }
  }
}

spec fn covers_copies(needs: [Need], clip: Entry, channels: [Channel]) -> Bool {
  has_copy = any channel in channels { rules.preloads(channel, clip.id) }
  has_mirror = clip.is_important and not rules.has_one_copy_at_most(clip.id, channels)
  (if has_copy { needs.has(Need { clip: clip.id, is_mirror: false }) })
    and if has_mirror { needs.has(Need { clip: clip.id, is_mirror: true }) }
}

// No need comes after one whose turn is later. That leaves out the mirrors when they're put last.
spec fn are_in_turn(needs: [Need], order: RunningOrder, includes_mirrors: Bool) -> Bool {
  every rank, need in needs {
    if includes_mirrors or not need.is_mirror {
      every earlier in 0..rank {
        rules.turn(needs[earlier].clip, order) <= rules.turn(need.clip, order)
      }
    }
  }
}
