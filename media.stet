// How much of a clip there is to play.

pub type Media =
  // The clip is still being recorded, and every working server can read this many of its frames.
  // This case is first so that a C struct that's left as zeros can't be played.
  | recording(Int)
  // All of the clip is on the servers.
  | complete

pub fn Media.is_valid(self) -> Bool { not (self is :recording(frames) and frames < 0) }

// Whether it's safe to play on from this frame. A start frame plus the frames played since may not
// fit in an Int.
pub fn Media.has_enough_ahead(self, playhead: i128, margin: Int) -> Bool {
  match self {
    :recording(frames) => playhead <= i128(frames) - margin
    :complete => true
  }
}
