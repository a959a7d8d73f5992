// The calls that report how far a recording and its playback have got.

part of playout

// Reports how much of a clip has been recorded, or that its recording is complete. The latest
// report counts, even if it has fewer frames than the one before.
export fn Playout.report_media(edit self, clip: ClipId, media: Media) fails Refusal {
  // **Failed.** Getting the margin, or being completed, forgets failures and excuses early loads.
  claim if succeeds {
    brings_frames = rules.brings_frames(clip, media, old @order, @margin)
    every id, before in old @channels {
      @channels[id].is_load_early
          == (before.is_load_early or (brings_frames and rules.preloads(before, clip)))
        and every other: ClipId {
          @channels[id].failed_clips.has(other)
            == (before.failed_clips.has(other) and not (brings_frames and other == clip))
        }
    }
  }

  // **Edits.**
  claim @order.clips.size == (old @order).clips.size
  claim if succeeds {
    every position, entry in (old @order).clips {
      @order.clips[position]
        == if entry.id == clip { rules.with_media(entry, media) } else { entry }
    }
  }

  // **Refusals.**
  claim succeeds == (rules.lists(old @order, clip) and rules.is_possible(media))

  (was, now) = @order.set_media(clip, media)
  is_newly_complete = now.is_complete and not was.is_complete
  is_newly_playable = now.can_start(@margin) and not was.can_start(@margin)
  if not (is_newly_complete or is_newly_playable) { return }

  for edit channel in @channels { channel.on_frames_arrived(clip) }
}

// Reports how many frames of its clip a channel has played, not counting those before its start
// frame. It's only needed while that clip is still recording. The latest report counts, so send
// them in order.
export fn Playout.report_played(edit self, ticket: Ticket, frames: Int) fails Refusal {
  // **Restart.**
  claim if ticket < @first_ticket { identical(self, old self) }

  // **Reports.**
  claim if succeeds {
    every id, was in old @channels {
      applies = was.load?.ticket == ticket and rules.is_playing(was)
      @channels[id].load == if applies { rules.load_at(was, :playing(frames)) } else { was.load }
    }
  }

  // **Refusals.**
  claim succeeds == (frames >= 0)

  if frames < 0 { fail :bad_frame_count }

  if edit with_ticket(edit @channels, ticket) is some(channel) { channel.on_played(frames) }
}
