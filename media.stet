// How much of a clip there is to play.

pub type Media =
  // The clip is still being recorded, and every working server can read this many of its frames.
  // This case is first so that a C struct that's left as zeros can't be played.
  | recording(Int)
  // All of the clip is on the servers.
  | complete

pub fn Media.is_valid(self) -> Bool { not (self is :recording(frames) and frames < 0) }

// A server has nothing to load until there's a first frame.
pub fn Media.can_load(self) -> Bool { self != :recording(0) }

// Whether it's safe to play on after the first `played` frames.
pub fn Media.has_enough_ahead(self, played: Int, margin: Int) -> Bool {
  match self {
    :recording(frames) => i128(frames) - played >= margin
    :complete => true
  }
}
