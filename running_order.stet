// The clips of a show in order, and the director's place among them.

import ./media { Media }
import ./refusals { Refusal }
import ./rules

// The control program's own number for one entry of the running order. Material that's in the show
// twice needs two ids.
pub type ClipId = Int

// A clip to insert. C callers fill in this struct, so it can't gain fields, and the running order
// keeps an Entry instead.
pub data Clip {
  id: ClipId,
  media: Media,
  // An important clip is mirrored on a second server.
  is_important: Bool,
}

// A clip in the running order, with all of its settings.
pub data Entry {
  id: ClipId,
  start_frame: Int = 0,
  // Its Media is kept as two fields for speed. Whole, it would make an Entry a quarter larger, and
  // each search or edit of a long show that much slower. A complete clip's frames aren't counted.
  recorded_frames: Int = 0,
  is_complete: Bool = false,
  is_important: Bool,
  // A standby is kept loaded, to cut to when something goes wrong.
  is_standby: Bool = false,
}

fn Entry.with_media(self, media: Media) -> Entry {
  match media {
    :recording(frames) => Entry { ..self, recorded_frames: frames, is_complete: false }
    :complete => Entry { ..self, recorded_frames: 0, is_complete: true }
  }
}

// A server has nothing to load until the start frame has been recorded.
pub fn Entry.can_load(self) -> Bool { @is_complete or @recorded_frames > @start_frame }

pub fn Entry.can_start(self, margin: Int) -> Bool { @can_play_from(@start_frame, margin) }

// Whether it's safe to play on from this frame. A start frame plus the frames played since may not
// fit in an Int.
pub fn Entry.can_play_from(self, playhead: i128, margin: Int) -> Bool {
  @is_complete or playhead <= i128(@recorded_frames) - margin
}

pub type RunningOrder {
  pub readonly clips: List<Entry> = [],
  // The position that the show has got to. After the last clip has been played, it's `clips.size`.
  pub readonly place: Size = 0,
  // Whether the director jumped to the clip that's there, which is never a standby. If so, the
  // place follows that clip through edits. Otherwise it stays where it is, so a clip that's put
  // straight after the last one played is next up.
  pub readonly is_at_jump_target: Bool = false,
  // The standby that the director has cued, ahead of the clip that's next up.
  pub readonly cued_standby: ClipId? = none,
  // This is kept for speed. It spares a show with no standbys a search of all its clips for each
  // instruction.
  pub readonly standby_count: Int = 0,
} where place <= clips.size
  claim every a in 0..@clips.size {
    every b in 0..a { @clips[a].id != @clips[b].id }
  }
  claim every clip in @clips { clip.recorded_frames >= 0 and clip.start_frame >= 0 }
  claim if @is_at_jump_target { @place < @clips.size and not @clips[@place].is_standby }
  claim if @cued_standby is some(id) { @clips.any(clip => clip.id == id and clip.is_standby) }
  claim @standby_count == @clips.count(clip => clip.is_standby)

pub fn RunningOrder.new() -> RunningOrder { RunningOrder {} }

// The clips from the one that's next up to the end, including any standbys among them.
pub fn RunningOrder.upcoming(self) -> [Entry] {
  claim result.first() == rules.next_up(self)

  ahead = @clips[@place..]
  ahead[(ahead.find_where(clip => not clip.is_standby) else ahead.size)..]
}

pub fn RunningOrder.next_up(self) -> ClipId? { @upcoming().first()?.id }

pub fn RunningOrder.cued(self) -> ClipId? { @cued_standby else @next_up() }

pub fn RunningOrder.position_of(self, id: ClipId) -> Size fails Refusal {
  claim if succeeds { result < @clips.size and @clips[result].id == id }

  @clips.find_where(clip => clip.id == id) else fail :unknown_clip
}

// Nearly every load is of a clip just after the place, so for speed the search starts there.
pub fn RunningOrder.start_frame_for_load(self, id: ClipId) -> Int {
  proved require rules.lists(self, id)
  claim never panics
  claim rules.starts_at(self, id, result)

  if @clips[@place..].first_where(clip => clip.id == id) is some(clip) { return clip.start_frame }
  @clips.first_where(clip => clip.id == id)?.start_frame else panic("the clip is listed")
}

pub fn RunningOrder.insert(edit self, position: Int, clip: Clip) fails Refusal {
  if not 0 <= position <= @clips.size { fail :bad_position }
  if @clips.any(other => other.id == clip.id) { fail :duplicate_clip }
  if not clip.media.is_valid() { fail :bad_frame_count }

  @put_in(position, Entry { id: clip.id, is_important: clip.is_important }.with_media(clip.media))
}

pub fn RunningOrder.remove(edit self, id: ClipId) fails Refusal { _ = @take_out(@position_of(id)) }

// Moves a clip so that it ends up at `position`.
pub fn RunningOrder.move(edit self, id: ClipId, position: Int) fails Refusal {
  from = @position_of(id)
  if not 0 <= position < @clips.size { fail :bad_position }
  if position == from { return }

  carries_place = @is_at_jump_target and from == @place
  cued_standby = @cued_standby
  @put_in(position, @take_out(from))
  @cued_standby = cued_standby
  if carries_place { @set_jump_target(position) }
}

fn RunningOrder.put_in(edit self, position: Size, clip: Entry) {
  proved require position <= @clips.size and not rules.lists(self, clip.id)
  proved require clip.recorded_frames >= 0 and clip.start_frame >= 0
  claim never panics

  @clips.insert(position, clip)
  if clip.is_standby { @standby_count += 1 }
  if position < @place or (position == @place and @is_at_jump_target) { @place += 1 }
}

fn RunningOrder.take_out(edit self, position: Size) -> Entry {
  require position < @clips.size
  claim never panics

  if position == @place { @is_at_jump_target = false }
  if position < @place { @place -= 1 }
  clip = @clips.remove(position)
  if clip.is_standby { @standby_count -= 1 }
  if @cued_standby == clip.id { @cued_standby = none }
  clip
}

// Returns the clip as it was, and as it is now.
pub fn RunningOrder.set_media(edit self, id: ClipId, media: Media) -> (Entry, Entry) fails Refusal {
  position = @position_of(id)
  if not media.is_valid() { fail :bad_frame_count }

  was = @clips[position]
  @clips[position] = was.with_media(media)
  (was, @clips[position])
}

pub fn RunningOrder.set_important(edit self, id: ClipId, is_important: Bool) fails Refusal {
  position = @position_of(id)
  @clips[position].is_important = is_important
}

// Returns whether that's a change.
pub fn RunningOrder.set_start_frame(edit self, id: ClipId, frame: Int) -> Bool fails Refusal {
  position = @position_of(id)
  if frame < 0 { fail :bad_frame_count }

  replace(edit @clips[position].start_frame, frame) != frame
}

pub fn RunningOrder.set_standby(edit self, id: ClipId, is_standby: Bool) fails Refusal {
  position = @position_of(id)
  if @clips[position].is_standby == is_standby { return }

  @clips[position].is_standby = is_standby
  @standby_count += if is_standby { 1 } else { -1 }

  // The clip that the director jumped to stays cued either way.
  if is_standby and @is_at_jump_target and position == @place {
    @is_at_jump_target = false
    if @cued_standby is none { @cued_standby = id }
  } else if not is_standby and @cued_standby == id {
    @cued_standby = none
    @set_jump_target(position)
  }
}

pub fn RunningOrder.jump_to(edit self, position: Size) {
  require position < @clips.size

  if @clips[position].is_standby {
    @cued_standby = @clips[position].id
  } else {
    @cued_standby = none
    @set_jump_target(position)
  }
}

fn RunningOrder.set_jump_target(edit self, position: Size) {
  require position < @clips.size and not @clips[position].is_standby

  @place = position
  @is_at_jump_target = true
}

// Moves on from a clip that has been played.
pub fn RunningOrder.advance_past(edit self, position: Size) {
  require position < @clips.size

  if @clips[position].is_standby {
    if @cued_standby == @clips[position].id { @cued_standby = none }
  } else {
    @cued_standby = none
    @place = position + 1
    @is_at_jump_target = false
  }
}
