import /helpers { plain_clip }

// Clip 1 has 20 frames, and ticket 1 is loading it on channel 3, which is the only one that's free.
fn show_loading_a_recording() -> Playout {
  var playout = show_of(1)
  playout.report_media(1, :recording(20))
  playout.report_on_air([0, 1, 2])
  expect playout.drain().map(load => (load.ticket, load.channel)) == [(1, 3)]
  playout
}

// When a recording is loaded, and when it's ready.

test "a recording is loaded from its first frame, and plays from the margin on" {
  var playout = show_of(1)
  playout.report_media(1, :recording(0))
  expect playout.drain().is_empty()

  playout.report_media(1, :recording(each(1, 49)))
  expect playout.confirm_once().size == 1
  expect playout.status(1).readiness == :needs_frames
  expect playout.play(1) fails :not_ready

  playout.report_media(1, each(Media.recording(50), :recording(Int.max_value()), :complete))
  expect playout.play(1) succeeds
}

test "a recording needs the margin ahead of its start frame" {
  var playout = show_of(1)
  playout.set_start_frame(1, 100)
  playout.report_media(1, :recording(101))
  expect describe_frames(playout.confirm_once()) == "load 1 on 0 at 100"
  playout.report_media(1, :recording(each(1, 50, 100, 101, 149)))
  expect playout.status(1).readiness == :needs_frames
  expect playout.play(1) fails :not_ready
  expect playout.take() fails :nothing_ready

  playout.report_media(1, each(Media.recording(150), :complete))
  expect playout.take().main.start_frame == 100
  expect not playout.status(1).is_running_short
}

test "a replay isn't loaded until its start frame is recorded, and leaves the standby alone" {
  var playout = show_of(6)
  playout.set_standby(6, true)
  _ = playout.confirm_once()
  _ = playout.put_on_air(1)
  playout.insert_clip(1, Clip { ..plain_clip(7), media: :recording(10) })
  playout.set_start_frame(7, 125)
  playout.cue(7)
  for frames in [10, 125] {
    playout.report_media(7, :recording(frames))
    expect playout.drain().is_empty() and playout.status(7).readiness == :waiting
    expect playout.describe_ready() == "2 on 1, 3 on 3, 6 on 2"
  }

  playout.report_media(7, :recording(126))
  expect describe(playout.confirm_once()) == "load 7 on 3"
  expect playout.status(7).readiness == :needs_frames
  expect describe([playout.take().main]) == "play 6 on 2"
}

test "a standby waits for its start frame too, unless it's completed without it" {
  var playout = show_of(1)
  playout.set_standby(1, true)
  playout.set_start_frame(1, 125)
  playout.report_media(1, :recording(125))
  expect playout.drain().is_empty()
  playout.report_media(1, each(Media.recording(126), :complete))
  expect describe_frames(playout.drain()) == "load 1 on 0 at 125"
}

test "impossible numbers of frames are refused" {
  expect Playout.new(two_by_two, 0) fails :bad_margin
  var playout = show_of(1)
  expect playout.report_media(1, :recording(-1)) fails :bad_frame_count
  expect playout.report_played(1, -1) fails :bad_frame_count
  expect playout.insert_clip(0, Clip {
    ..plain_clip(2),
    media: :recording(-1),
  }) fails :bad_frame_count
}

// Frames that fall.

test "a clip stops being ready if frames are lost" {
  var playout = show_of(1)
  playout.report_media(1, :recording(90))
  _ = playout.confirm_once()
  playout.report_media(1, :recording(10))
  expect playout.status(1).readiness == :needs_frames
}

test "a cued recording keeps its load however far its frames fall" {
  (start_frame, at_first, fallen, at_last) = each((0, 100, 0, 100), (125, 200, 100, 175))
  var playout = show_of(5)
  playout.report_media(1, :recording(at_first))
  playout.set_start_frame(1, start_frame)
  playout.cue(1)
  _ = playout.confirm_once()
  playout.report_media(1, :recording(fallen))
  expect playout.drain().is_empty() and playout.status(1).readiness == :needs_frames
  playout.report_media(1, :recording(at_last))
  expect describe([playout.take().main]) == "play 1 on 0"
}

test "a recording's mirror keeps its turn through a fall, and so does a standby or a later clip" {
  var playout = show_of(9)
  clip = each(1, 2)
  playout.set_important(clip, true)
  playout.set_standby(clip, each(false, true))
  _ = if each(false, true) { playout.confirm_once() } else { playout.drain() }
  playout.report_media(clip, :recording(0))
  expect playout.drain().is_empty()
}

test "a recording whose frames have fallen still gives way in its turn, and gets no new load" {
  var playout = show_of(3)
  playout.set_important(3, true)
  expect describe(playout.confirm_once()) == "load 1 on 0, load 2 on 2, load 3 on 1, load 3 on 3"
  playout.report_media(3, :recording(0))
  playout.insert_clip(1, plain_clip(9))
  expect describe(playout.confirm_once()) == "load 9 on 3"
  playout.remove_clip(9)
  expect describe(playout.confirm_once()) == "release 9 on 3"
  playout.report_media(3, :recording(1))
  expect describe(playout.confirm_once()) == "load 3 on 3"
}

// Running short.

test "the director is warned when playback catches up with a recording" {
  var playout = show_of(1)
  playout.report_media(1, :recording(60))
  ticket = playout.confirm_once()[0].ticket
  _ = playout.play(1)
  playout.report_played(ticket, 10)
  expect not playout.status(1).is_running_short
  playout.report_played(ticket, each(11, Int.max_value()))
  expect playout.status(1).is_running_short and playout.drain().is_empty()
  playout.report_media(1, :complete)
  expect not playout.status(1).is_running_short
}

test "the warning about a recording counts from the frame that its playing copy started at" {
  var playout = show_of(1)
  playout.report_media(1, :recording(160))
  playout.set_start_frame(1, 100)
  ticket = playout.confirm_once()[0].ticket
  _ = playout.play(1)
  playout.set_start_frame(1, each(0, 100, 9000))
  playout.report_played(ticket, 10)
  expect not playout.status(1).is_running_short
  playout.report_played(ticket, 11)
  expect playout.status(1).is_running_short
}

test "a late report of frames played clears the warning" {
  var playout = show_of(1)
  playout.report_media(1, :recording(100))
  playout.confirm_until_idle()
  ticket = playout.take().main.ticket
  playout.report_played(ticket, 80)
  expect playout.status(1).is_running_short
  playout.report_played(ticket, 10)
  expect not playout.status(1).is_running_short
}

// Trying a recording again as it grows.

test "a recording that failed is tried again at the margin, and when it's complete" {
  var playout = show_of(1, [1]), loaded_at = List<Media>()
  for media in [Media.recording(1), :recording(49), :recording(50), :recording(51), :complete] {
    playout.report_media(1, media)
    for instruction in playout.drain() {
      if instruction.action == :load { loaded_at.push(media) }
      playout.report_failed(instruction.ticket)
    }
  }

  expect loaded_at == [:recording(1), :recording(50), :complete]
}

test "a recording that failed is tried again once it's the margin past its start frame" {
  var playout = show_of(1, [1]), loaded_at = List<Int>()
  playout.set_start_frame(1, 100)
  for frames in [1, 50, 100, 101, 149, 150, 151] {
    playout.report_media(1, :recording(frames))
    if not playout.answer_until_idle(_ => true).is_empty() { loaded_at.push(frames) }
  }

  expect loaded_at == [101, 150]
}

test "a recording is tried again if its loads fail just after it gets the margin" {
  var playout = show_of(1)
  playout.set_important(1, true)
  _ = playout.confirm_once()
  _ = playout.put_on_air(1)
  playout.insert_clip(1, Clip { id: 2, media: :recording(130), is_important: true })
  playout.set_start_frame(2, 125)
  expect playout.drain().map(load => (load.ticket, load.channel)) == [(3, 1), (4, 3)]
  playout.report_media(2, :recording(175))
  for ticket in [3, 4] { playout.report_failed(ticket) }
  expect playout.status(2).readiness == :waiting

  _ = playout.confirm_once()
  roll = playout.take()
  expect roll.mirror is some(mirror) and describe([roll.main, mirror]) == "play 2 on 1, play 2 on 3"
}

test "a recording is tried once more if its load fails just after it's completed" {
  var playout = show_loading_a_recording()
  playout.report_media(1, :complete)
  playout.report_failed(1)
  expect playout.drain().map(load => (load.ticket, load.channel)) == [(2, 3)]
  playout.report_failed(2)
  expect playout.status(1).readiness == :retrying
  expect describe(playout.drain()) == "release 1 on 3"
}

test "a failure that's kept off a recording's record still counts against the channel" {
  var playout = show_loading_a_recording()
  playout.report_media(1, :recording(50))
  playout.report_failed(1)
  expect describe(playout.drain()) == "load 1 on 3"
  playout.report_media(1, :complete)
  playout.report_failed(2)
  expect describe(playout.drain()) == "load 1 on 3" and playout.failing_channels() == []
  playout.report_failed(3)
  expect playout.failing_channels() == [3]
}

test "a load's failure goes on record if the clip was loaded, or the recording only grew" {
  var playout = show_loading_a_recording()
  match each(0..3) {
    0 => playout.report_media(1, :recording(49))
    1 => {
      playout.report_loaded(1)
      playout.report_media(1, :complete)
    }
    else => {
      playout.report_media(1, :complete)
      playout.report_loaded(1)
    }
  }

  playout.report_failed(1)
  expect playout.status(1).readiness == :retrying
}

test "an early load's failure stays off the record even if the frames fall again" {
  var playout = show_loading_a_recording()
  for frames in [50, 10] { playout.report_media(1, :recording(frames)) }
  playout.report_failed(1)
  expect playout.status(1).readiness == :waiting
  expect playout.drain()
    == [Instruction { action: :load, channel: 3, clip: 1, ticket: 2, start_frame: 0 }]
}
