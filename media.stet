// How much of a clip there is to play.

pub type Media =
  // The clip is still being recorded, and every working server can read this many of its frames.
  // This case is first so that a C struct that's left as zeros can't be played.
  | recording(Int)
  // All of the clip is on the servers.
  | complete

pub fn Media.is_valid(self) -> Bool { not (self is :recording(frames) and frames < 0) }
