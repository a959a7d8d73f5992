// The calls that edit the running order.

part of playout

// Adds a clip to the running order. Positions count from 0.
export fn Playout.insert_clip(edit self, position: Int, clip: Clip) fails Refusal {
  // **Ready.** Even if its id has been used before, it needs a load of its own.
  claim if succeeds {
    every channel in @channels { not rules.preloads(channel, clip.id) }
  }

  // **Edits.**
  claim if succeeds {
    entry = Entry {
      id: clip.id,
      start_frame: 0,
      is_important: clip.is_important,
      is_standby: false,
    }

    rules.inserts(rules.with_media(entry, clip.media), position, (old @order).clips, @order.clips)
  }

  // **Refusals.**
  claim succeeds
    == (0 <= position <= (old @order).clips.size
      and not rules.lists(old @order, clip.id)
      and rules.is_possible(clip.media))

  @order.insert(position, clip)
}

// Moves a clip so that it ends up at `position`.
export fn Playout.move_clip(edit self, clip: ClipId, position: Int) fails Refusal {
  // **Edits.**
  claim if succeeds {
    rules.moves(clip, position, (old @order).clips, @order.clips)
  }

  // **Refusals.**
  claim succeeds == (rules.lists(old @order, clip) and 0 <= position < (old @order).clips.size)

  @order.move(clip, position)
}

// Takes a clip out of the running order. If it's playing, it plays on.
export fn Playout.remove_clip(edit self, clip: ClipId) fails Refusal {
  // **Ready.** It ends this clip's loads, and no others.
  claim if succeeds {
    every id, was in old @channels {
      @channels[id].load
        == if rules.preloads(was, clip) { rules.load_at(was, :spent) } else { was.load }
    }
  }

  // **Failed.**
  claim if succeeds {
    every channel in @channels { not channel.failed_clips.has(clip) }
  }

  // **Edits.**
  claim if succeeds { rules.removes(clip, (old @order).clips, @order.clips) }

  // **Board.**
  claim if succeeds {
    every id, was in old @channels {
      @channels[id].plays_removed_clip == (was.plays_removed_clip or rules.plays(was, clip))
    }
  }

  // **Refusals.**
  claim succeeds == rules.lists(old @order, clip)

  @order.remove(clip)
  for edit channel in @channels { channel.on_clip_removed(clip) }
}

// Says whether a clip is to be mirrored on a second server.
export fn Playout.set_important(edit self, clip: ClipId, is_important: Bool) fails Refusal {
  // **Edits.**
  claim @order.clips.size == (old @order).clips.size
  claim every position, was in (old @order).clips {
    @order.clips[position] == if was.id == clip { Entry { ..was, is_important } } else { was }
  }

  // **Refusals.**
  claim succeeds == rules.lists(old @order, clip)

  @order.set_important(clip, is_important)
}

// Marks a clip as a standby, which is kept loaded wherever it is, or unmarks it. A clip that the
// director cued stays cued either way, and unmarking it moves the show's place to it.
export fn Playout.set_standby(edit self, clip: ClipId, is_standby: Bool) fails Refusal {
  // **Place.**
  claim if succeeds and not is_standby and (old @order).cued_standby == clip {
    @order.clips.get(@order.place)?.id == clip
  } else {
    @order.place == (old @order).place
  }

  // **Edits.**
  claim @order.clips.size == (old @order).clips.size
  claim if succeeds {
    every position, was in (old @order).clips {
      @order.clips[position] == if was.id == clip { Entry { ..was, is_standby } } else { was }
    }
  }

  claim if rules.is_standby(old @order, clip) == is_standby { identical(self, old self) }

  // **Refusals.**
  claim succeeds == rules.lists(old @order, clip)

  @order.set_standby(clip, is_standby)
}

// Sets the frame that a clip starts from, counting from 0. A change ends the clip's copies that are
// loading or loaded, and it's loaded again in its turn, even if it has failed. If it's playing, it
// plays on.
export fn Playout.set_start_frame(edit self, clip: ClipId, frame: Int) fails Refusal {
  // **Start frame.** A change ends this clip's loads and forgets its failures, and no others.
  claim if succeeds and not rules.starts_at(old @order, clip, frame) {
    every id, was in old @channels {
      @channels[id].load
          == (if rules.preloads(was, clip) { rules.load_at(was, :spent) } else { was.load })
        and every other: ClipId {
          @channels[id].failed_clips.has(other) == (other != clip and was.failed_clips.has(other))
        }
    }
  }

  // **Place.**
  claim rules.keeps_place(old @order, @order) and @order.cued_standby == (old @order).cued_standby

  // **Edits.**
  claim @order.clips.size == (old @order).clips.size
  claim if succeeds {
    every position, was in (old @order).clips {
      @order.clips[position]
        == if was.id == clip { Entry { ..was, start_frame: frame } } else { was }
    }
  }

  claim if rules.starts_at(old @order, clip, frame) { identical(self, old self) }

  // **Refusals.**
  claim succeeds == (rules.lists(old @order, clip) and frame >= 0)

  is_change = @order.set_start_frame(clip, frame)
  if not is_change { return }

  // The old frame may have caused its failures.
  for edit channel in @channels { channel.reset_clip(clip) }
}
