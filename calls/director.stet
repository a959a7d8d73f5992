// The director's controls.

part of playout

// Jumps to a clip, so that it and the ones after it are loaded first. A standby is just cued, and
// the show keeps its place. The clip's failures are forgotten, and if it's shown as failed, so are
// every other clip's. That's the way to try again after an outage.
export fn Playout.cue(edit self, clip: ClipId) fails Refusal {
  // **Jump.**
  claim if succeeds { rules.jump_target(@order) == clip }

  // **Place.**
  claim if rules.is_standby(old @order, clip) {
    rules.keeps_place(old @order, @order) and rules.next_up(@order) == rules.next_up(old @order)
  }

  // **Failed.** It forgets this clip's failures, and the others' only if this one has failed.
  claim if succeeds {
    every id, was in old @channels {
      every other: ClipId {
        is_forgotten = other == clip or rules.is_failed(clip, old @channels)
        @channels[id].failed_clips.has(other) == (was.failed_clips.has(other) and not is_forgotten)
      }
    }
  }

  // **Failed.** One cue is all that the director needs to clear the board.
  claim if (old self).clip_statuses()
      .any(shown => shown.clip == clip and shown.readiness is :failed) {
    @clip_statuses().all(shown => shown.readiness is not :failed | :retrying)
  }

  // **Refusals.**
  claim succeeds == rules.lists(old @order, clip)

  position = @order.position_of(clip)
  shown = board.readiness(@order.clips[position], @channels, @margin)
  @order.jump_to(position)
  for edit channel in @channels { channel.on_clip_cued(clip, is_failed: shown is :failed) }
}

// Plays any clip that's ready, and moves the show's place past it unless it's a standby. A clip
// that isn't ready is refused, and never starts later by itself. A mirror that's still loading is
// dropped.
export fn Playout.play(edit self, clip: ClipId) -> Roll fails Refusal {
  // **Ready.**
  claim if succeeds {
    starts_loaded_copy(result.main, clip, old @channels, @channels)
  }

  // **Ready.** No earlier load is left to start the clip a second time, or to fail in its name.
  claim if succeeds {
    every channel in @channels { not rules.preloads(channel, clip) }
  }

  // **Ready.** It changes this clip's loads, and no others.
  claim if succeeds {
    every id, was in old @channels {
      if not rules.has_loaded(old @channels, id, clip) {
        @channels[id].load
          == if rules.preloads(was, clip) { rules.load_at(was, :spent) } else { was.load }
      }
    }
  }

  // **Recording.** Whichever frame the server starts from, the margin has been recorded past it.
  claim if succeeds {
    every entry in (old @order).clips {
      if entry.id == clip and not entry.is_complete {
        0 <= result.main.start_frame <= entry.recorded_frames - @margin
      }
    }
  }

  // **Start frame.**
  claim if succeeds {
    rules.starts_at(old @order, clip, result.main.start_frame)
      and if result.mirror is some(mirror) { mirror.start_frame == result.main.start_frame }
  }

  // **Mirror.**
  claim if succeeds and result.mirror is some(mirror) {
    starts_loaded_copy(mirror, clip, old @channels, @channels)
      and @channels[mirror.channel].server != @channels[result.main.channel].server
  }

  // **Mirror.** No loaded copy is left standing.
  claim if succeeds {
    every id in 0..@channels.size {
      if rules.has_loaded(old @channels, id, clip) {
        id == result.main.channel or result.mirror?.channel == id
      }
    }
  }

  // **Jump.** A standby that covers for the jump target leaves it cued.
  claim if rules.is_standby(old @order, clip) and rules.jump_target(old @order) is some(target) {
    target == clip or rules.jump_target(@order) == target
  }

  // **Place.**
  claim if rules.is_standby(old @order, clip) {
    rules.keeps_place(old @order, @order) and rules.next_up(@order) == rules.next_up(old @order)
  }

  // **Failed.** A clip that plays is good, whatever became of its earlier loads.
  claim if succeeds {
    every channel in @channels { not channel.failed_clips.has(clip) }
  }

  // **Refusals.**
  claim succeeds == rules.can_play(clip, old @order, old @channels, @margin)
  claim never panics

  position = @order.position_of(clip)
  :ready(route) = board.readiness(@order.clips[position], @channels, @margin) else fail :not_ready

  @order.advance_past(position)
  for edit channel in @channels { channel.on_clip_played(clip) }

  Roll {
    main: play_instruction(route.main, @channels),
    mirror: if route.mirror is some(channel) { play_instruction(channel, @channels) } else { none },
  }
}

// The director's one button. Plays the cued clip if that's ready, and otherwise the first standby
// in the running order that is, just as `play` would. It's refused if there's no such clip.
export fn Playout.take(edit self) -> Roll fails Refusal {
  // **Take.**
  claim succeeds == any clip in (old @order).clips {
    (rules.cued_clip(old @order)?.id == clip.id or clip.is_standby)
      and rules.can_play(clip.id, old @order, old @channels, @margin)
  }

  claim if succeeds {
    rules.clip_to_take(old @order, old @channels, @margin) is some(clip)
      and identical(after_playing(old self, clip), (self, result))
  }

  // **Refusals.**
  claim never panics

  clip = board.clip_to_take(@order, @channels, @margin) else fail :nothing_ready
  @play(clip)
}

fn play_instruction(channel: ChannelId, channels: [Channel]) -> Instruction {
  require 0 <= channel < channels.size

  load = channels[channel].load else panic("a ready channel holds a clip")
  instruction_for(:play, channel, load)
}
