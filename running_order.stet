// The clips of a show in order, and the director's place among them.

import ./media { Media }
import ./refusals { Refusal }
import ./rules

// The control program's own number for one entry of the running order. Material that's in the show
// twice needs two ids.
pub type ClipId = Int

pub data Clip {
  id: ClipId,
  media: Media,
  // An important clip is mirrored on a second server.
  is_important: Bool,
}

pub type RunningOrder {
  pub readonly clips: List<Clip> = [],
  // The position that the show has got to. After the last clip has been played, it's `clips.size`.
  pub readonly place: Size = 0,
  // Whether the director jumped to the clip that's there, which is never a standby. If so, the
  // place follows that clip through edits. Otherwise it stays where it is, so a clip that's put
  // straight after the last one played is next up.
  pub readonly is_at_jump_target: Bool = false,
  // The clips that are kept loaded, to cut to when something goes wrong.
  pub readonly standbys: Set<ClipId> = Set(),
  // The standby that the director has cued, ahead of the clip that's next up.
  pub readonly cued_standby: ClipId? = none,
  // The start frames that have been set. Any other clip starts at 0.
  pub readonly start_frames: Map<ClipId, Int> = Map(),
} where place <= clips.size
  claim every a in 0..@clips.size {
    every b in 0..a { @clips[a].id != @clips[b].id }
  }
  // Otherwise `move` could take a clip out, and then be refused when it puts it back.
  claim every clip in @clips { rules.is_possible(clip.media) }
  claim if @is_at_jump_target {
    @place < @clips.size and not @standbys.has(@clips[@place].id)
  }
  claim if @cued_standby is some(id) { @standbys.has(id) }

pub fn RunningOrder.new() -> RunningOrder { RunningOrder {} }

// The first test spares a show with no standbys a lookup for each clip.
pub fn RunningOrder.is_standby(self, id: ClipId) -> Bool {
  not @standbys.is_empty() and @standbys.has(id)
}

pub fn RunningOrder.start_frame(self, id: ClipId) -> Int { @start_frames.get(id) else 0 }

// A server has nothing to load until the clip's start frame has been recorded.
pub fn RunningOrder.can_load(self, clip: Clip) -> Bool {
  if clip.media is :recording(frames) { frames > @start_frame(clip.id) } else { true }
}

// The clips from the one that's next up to the end, including any standbys among them.
pub fn RunningOrder.upcoming(self) -> [Clip] {
  claim result.first() == rules.next_up(self)

  ahead = @clips[@place..]
  ahead[(ahead.find_where(clip => not @is_standby(clip.id)) else ahead.size)..]
}

pub fn RunningOrder.next_up(self) -> ClipId? { @upcoming().first()?.id }

pub fn RunningOrder.cued(self) -> ClipId? { @cued_standby else @next_up() }

pub fn RunningOrder.position_of(self, id: ClipId) -> Size fails Refusal {
  claim if succeeds { result < @clips.size and @clips[result].id == id }

  @clips.find_where(clip => clip.id == id) else fail :unknown_clip
}

pub fn RunningOrder.get(self, id: ClipId) -> Clip fails Refusal { @clips[@position_of(id)] }

pub fn RunningOrder.insert(edit self, position: Int, clip: Clip) fails Refusal {
  if not 0 <= position <= @clips.size { fail :bad_position }
  if @clips.any(other => other.id == clip.id) { fail :duplicate_clip }
  if not clip.media.is_valid() { fail :bad_frame_count }

  @clips.insert(position, clip)
  if position < @place or (position == @place and @is_at_jump_target) { @place += 1 }
}

pub fn RunningOrder.remove(edit self, id: ClipId) fails Refusal {
  @take_out(id)
  _ = @standbys.swap_remove(id)
  _ = @start_frames.swap_remove(id)
  if @cued_standby == id { @cued_standby = none }
}

// The clip keeps its start frame, and a standby its mark and any cue, so that a move can put it
// back.
fn RunningOrder.take_out(edit self, id: ClipId) fails Refusal {
  position = @position_of(id)
  if position == @place { @is_at_jump_target = false }
  if position < @place { @place -= 1 }
  _ = @clips.remove(position)
}

// Moves a clip so that it ends up at `position`.
pub fn RunningOrder.move(edit self, id: ClipId, position: Int) fails Refusal {
  from = @position_of(id)
  if not 0 <= position < @clips.size { fail :bad_position }
  if position == from { return }

  clip = @clips[from]
  carries_place = @is_at_jump_target and from == @place
  @take_out(id)
  @insert(position, clip)
  if carries_place { @jump_to_position(position) }
}

pub fn RunningOrder.set_media(edit self, id: ClipId, media: Media) fails Refusal {
  if not media.is_valid() { fail :bad_frame_count }

  position = @position_of(id)
  @clips[position].media = media
}

pub fn RunningOrder.set_important(edit self, id: ClipId, is_important: Bool) fails Refusal {
  position = @position_of(id)
  @clips[position].is_important = is_important
}

pub fn RunningOrder.set_start_frame(edit self, id: ClipId, frame: Int) fails Refusal {
  _ = @position_of(id)
  if frame < 0 { fail :bad_frame_count }

  if frame != @start_frame(id) { @start_frames[id] = frame }
}

pub fn RunningOrder.set_standby(edit self, id: ClipId, is_standby: Bool) fails Refusal {
  position = @position_of(id)

  // The clip that the director jumped to stays cued either way.
  if is_standby {
    @standbys.add(id)
    if @is_at_jump_target and position == @place {
      @is_at_jump_target = false
      if @cued_standby is none { @cued_standby = id }
    }
  } else {
    _ = @standbys.swap_remove(id)
    if @cued_standby == id {
      @cued_standby = none
      @jump_to_position(position)
    }
  }
}

pub fn RunningOrder.jump_to(edit self, id: ClipId) fails Refusal {
  position = @position_of(id)
  if @is_standby(id) {
    @cued_standby = id
  } else {
    @cued_standby = none
    @jump_to_position(position)
  }
}

fn RunningOrder.jump_to_position(edit self, position: Size) {
  require position < @clips.size and not @is_standby(@clips[position].id)

  @place = position
  @is_at_jump_target = true
}

// Moves on from a clip that has been played.
pub fn RunningOrder.advance_past(edit self, id: ClipId) fails Refusal {
  position = @position_of(id)
  if @is_standby(id) {
    if @cued_standby == id { @cued_standby = none }
  } else {
    @cued_standby = none
    @place = position + 1
    @is_at_jump_target = false
  }
}
