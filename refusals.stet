// Why a call was refused. A refused call changes nothing.
//
// Numbers from the control program are refused this way, and not by ranged types, because an
// argument that's outside its type would abort a C++ program in the middle of a show.
pub table Refusal  | message: Str {
  no_channels      | "there has to be at least one channel"
  unknown_channel  | "there's no such channel"
  unknown_clip     | "that clip isn't in the running order"
  duplicate_clip   | "that clip is already in the running order"
  bad_position     | "that position is outside the running order"
  bad_percentage   | "a percentage has to be from 0 to 100"
  bad_frame_count  | "a number of frames can't be negative"
  bad_margin       | "the safety margin has to be at least one frame"
  not_ready        | "that clip isn't ready to play"
  bad_first_ticket | "the first ticket has to be from 1 to 2^53"
  nothing_ready    | "neither the cued clip nor any standby is ready to play"
}

// Says what went wrong, for a log or a person. The text is a constant, and needn't be freed.
export fn Refusal.describe(self) -> Str { @message }
