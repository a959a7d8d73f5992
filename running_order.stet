// The clips of a show in order, and the director's place among them.

import ./media { Media }
import ./refusals { Refusal }
import ./rules

// The control program's own number for one entry of the running order. Material that's in the show
// twice needs two ids.
pub type ClipId = Int

pub data Clip {
  id: ClipId,
  media: Media,
  // An important clip is mirrored on a second server.
  is_important: Bool,
}

pub type RunningOrder {
  pub readonly clips: List<Clip> = [],
  // The position of the cued clip, which is the one to play next. After the last clip has been
  // played, it's `clips.size`.
  pub readonly cue: Size = 0,
  // Whether the director chose the cued clip. If so, the cue stays on that clip through edits.
  // Otherwise it stays at its place, so a clip that's put straight after the last one played is
  // next.
  pub readonly is_pinned: Bool = false,
} where cue <= clips.size
  claim every a in 0..@clips.size {
    every b in 0..a { @clips[a].id != @clips[b].id }
  }
  // Otherwise `move` could take a clip out, and then be refused when it puts it back.
  claim every clip in @clips { rules.is_possible(clip.media) }

pub fn RunningOrder.new() -> RunningOrder { RunningOrder {} }

pub fn RunningOrder.cued(self) -> ClipId? { @clips.get(@cue)?.id }

pub fn RunningOrder.position_of(self, id: ClipId) -> Size fails Refusal {
  claim if succeeds { result < @clips.size and @clips[result].id == id }

  @clips.find_where(clip => clip.id == id) else fail :unknown_clip
}

pub fn RunningOrder.get(self, id: ClipId) -> Clip fails Refusal { @clips[@position_of(id)] }

pub fn RunningOrder.insert(edit self, position: Int, clip: Clip) fails Refusal {
  if not 0 <= position <= @clips.size { fail :bad_position }
  if @clips.any(other => other.id == clip.id) { fail :duplicate_clip }
  if not clip.media.is_valid() { fail :bad_frame_count }

  @clips.insert(position, clip)
  if position < @cue or (position == @cue and @is_pinned) { @cue += 1 }
}

pub fn RunningOrder.remove(edit self, id: ClipId) fails Refusal {
  position = @position_of(id)
  if position == @cue { @is_pinned = false }
  if position < @cue { @cue -= 1 }
  _ = @clips.remove(position)
}

// Moves a clip so that it ends up at `position`.
pub fn RunningOrder.move(edit self, id: ClipId, position: Int) fails Refusal {
  from = @position_of(id)
  if not 0 <= position < @clips.size { fail :bad_position }
  if position == from { return }

  clip = @clips[from]
  carries_cue = @is_pinned and from == @cue
  @remove(id)
  @insert(position, clip)
  if carries_cue { @jump_to(id) }
}

pub fn RunningOrder.set_media(edit self, id: ClipId, media: Media) fails Refusal {
  if not media.is_valid() { fail :bad_frame_count }

  position = @position_of(id)
  @clips[position].media = media
}

pub fn RunningOrder.set_important(edit self, id: ClipId, is_important: Bool) fails Refusal {
  position = @position_of(id)
  @clips[position].is_important = is_important
}

pub fn RunningOrder.jump_to(edit self, id: ClipId) fails Refusal {
  @cue = @position_of(id)
  @is_pinned = true
}

pub fn RunningOrder.advance_past(edit self, id: ClipId) fails Refusal {
  @cue = @position_of(id) + 1
  @is_pinned = false
}
