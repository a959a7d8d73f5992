import /helpers { plain_clip }

// Removing and moving a clip.

test "a removed clip is released, but not while it's on air" {
  var playout = show_of(1)
  _ = playout.drain()
  playout.report_on_air([0])
  playout.remove_clip(1)
  expect playout.drain().is_empty()
  playout.report_on_air([])
  expect describe(playout.drain()) == "release 1 on 0"
}

test "an id that's removed and used again has to be loaded again" {
  var playout = show_of(1)
  ticket = playout.confirm_once()[0].ticket
  playout.remove_clip(1)
  playout.insert_clip(0, plain_clip(1))
  playout.report_loaded(ticket)
  expect playout.status(1).readiness == :waiting
}

test "an id that's used again doesn't inherit the removed clip's playback" {
  var playout = show_of(1, [1])
  ticket = playout.confirm_once()[0].ticket
  _ = playout.play(1)
  playout.report_played(ticket, 500)
  playout.remove_clip(1)
  playout.insert_clip(0, Clip { ..plain_clip(1), media: :recording(60) })
  expect not playout.status(1).is_running_short
  expect not playout.status(1).is_playing
  expect playout.channel_statuses()[0].load == Load { clip: 1, ticket, stage: :playing(500) }

  playout.report_finished(ticket)
  _ = playout.confirm_once()
  _ = playout.play(1)
  expect playout.status(1).is_playing
}

test "a clip that's playing is cued again if it's moved away and put back" {
  var playout = show_of(3)
  playout.confirm_until_idle()
  expect playout.put_on_air(1).main.channel == 0
  playout.move_clip(1, 2)
  expect playout.status(2).is_cued
  playout.move_clip(1, 0)
  expect playout.status(1).is_cued and playout.status(1).is_playing
  playout.confirm_until_idle()
  expect describe([playout.take().main]) == "play 1 on 3"
}

// Marking standbys.

test "any clips can be marked as standbys, and an unknown one is refused" {
  var playout = show_of(3)
  for clip in [3, 1, 3] { playout.set_standby(clip, true) }
  expect playout.standbys() == [1, 3]
  for clip in [3, 2, 3] { playout.set_standby(clip, false) }
  expect playout.set_standby(99, each(true, false)) fails :unknown_clip
  expect playout.standbys() == [1]
}

test "a standby's mark stays through moves and plays, and goes when it's removed" {
  var playout = show_of(3)
  playout.set_standby(2, true)
  playout.move_clip(2, each(0..3))
  _ = playout.confirm_once()
  _ = playout.play(2)
  expect playout.standbys() == [2]
  playout.remove_clip(2)
  playout.insert_clip(0, plain_clip(2))
  expect playout.standbys() == []
}

test "marking and unmarking leave the director's clip cued" {
  var playout = show_with_standbys([12])
  _ = playout.confirm_once()
  playout.set_standby(1, true)
  expect playout.describe_cue() == "cued [2], next up [2]"
  playout.cue(3)
  playout.set_standby(3, true)
  expect playout.describe_cue() == "cued [3], next up [4]"
  playout.cue(12)
  expect playout.describe_cue() == "cued [12], next up [4]"
  playout.set_standby(12, false)
  expect playout.describe_cue() == "cued [12], next up [12]"
}

// Start frames.

test "a clip is loaded, played and released at its start frame, and keeps it" {
  var playout = show_of(6)
  playout.set_start_frame(2, 120)
  expect describe_frames(playout.confirm_once())
    == "load 1 on 0 at 0, load 2 on 2 at 120, load 3 on 1 at 0, load 4 on 3 at 0"
  roll = playout.play(2)
  expect describe_frames([roll.main]) == "play 2 on 2 at 120"
  expect playout.clip_statuses().map(status => status.start_frame) == [0, 120, 0, 0, 0, 0]

  for clip in [5, 6] { playout.remove_clip(clip) }
  playout.report_finished(roll.main.ticket)
  expect describe_frames(playout.confirm_once()) == "release 2 on 2 at 120"
}

test "a new start frame needs a new load, and the same one changes nothing" {
  var playout = show_of(6)
  _ = playout.confirm_once()
  playout.set_start_frame(2, 120)
  expect playout.status(2).readiness == :waiting
  expect playout.play(2) fails :not_ready
  expect describe_frames(playout.confirm_once()) == "load 2 on 2 at 120"

  before = playout
  for (clip, frame) in [(2, 120), (1, 0)] { playout.set_start_frame(clip, frame) }
  expect playout.is_same_as(before)
  expect playout.status(2).readiness is :ready(_) and playout.drain().is_empty()
}

test "answers to a clip's earlier loads are ignored, even once its start frame is put back" {
  var playout = show_of(6)
  _ = playout.drain()
  for (start_frame, ticket) in [(30, 5), (0, 6)] {
    playout.set_start_frame(1, start_frame)
    expect playout.drain()
      == [Instruction { action: :load, channel: 0, clip: 1, ticket, start_frame }]
  }

  for ticket in [1, 5] { playout.report_loaded(ticket) }
  expect playout.status(1).readiness == :loading(0)
  playout.report_loaded(6)
  expect playout.status(1).readiness is :ready(_)
}

test "a late answer about the old start frame neither readies a clip nor counts against it" {
  var playout = show_of(1)
  ticket = playout.drain()[0].ticket
  playout.set_start_frame(1, 30)
  if each(true, false) { playout.report_loaded(ticket) } else { playout.report_failed(ticket) }
  expect playout.status(1).readiness == :waiting
}

test "a mirror is loaded again at the new start frame too" {
  var playout = show_of(6)
  playout.set_important(1, true)
  _ = playout.confirm_once()
  playout.set_start_frame(1, 40)
  expect describe_frames(playout.confirm_once()) == "load 1 on 0 at 40, load 1 on 2 at 40"
  expect playout.play(1).mirror?.start_frame == 40
}

test "a clip that's playing plays on, and its new start frame is for its next load" {
  var playout = show_of(6)
  _ = playout.confirm_once()
  _ = playout.put_on_air(1)
  playout.set_start_frame(1, 75)
  expect playout.status(1).is_playing and playout.drain().is_empty()
  playout.cue(1)
  expect describe_frames(playout.confirm_once()) == "load 1 on 3 at 75"
  expect playout.status(4).readiness == :waiting
}

test "a copy at the old start frame is kept while it's on air, and is released at that frame" {
  var playout = show_of(1)
  playout.set_start_frame(1, 10)
  _ = playout.confirm_once()
  playout.report_on_air([0])
  playout.set_start_frame(1, 20)
  expect playout.play(1) fails :not_ready
  expect describe_frames(playout.confirm_once()) == "load 1 on 1 at 20"
  playout.report_on_air([])
  expect describe_frames(playout.confirm_once()) == "release 1 on 0 at 10"
}

test "a start frame stays through refusals and moves, and goes when its clip is removed" {
  var playout = show_of(6)
  playout.set_start_frame(6, 10)
  expect playout.set_start_frame(6, -1) fails :bad_frame_count
  expect playout.set_start_frame(99, 0) fails :unknown_clip
  playout.move_clip(6, 0)
  expect describe_frames(playout.confirm_once().first_items(1)) == "load 6 on 0 at 10"
  playout.remove_clip(6)
  playout.insert_clip(0, plain_clip(6))
  expect describe_frames(playout.confirm_once()) == "load 6 on 0 at 0"
}

test "the largest start frame is accepted, and overflows nothing" {
  var playout = show_of(1)
  playout.set_start_frame(1, Int.max_value())
  ticket = playout.confirm_once()[0].ticket
  playout.report_media(1, :recording(Int.max_value()))
  expect playout.status(1).readiness == :needs_frames

  playout.report_media(1, :complete)
  expect playout.play(1).main.start_frame == Int.max_value()
  playout.report_played(ticket, Int.max_value())
  playout.report_media(1, :recording(0))
  expect playout.status(1).is_running_short
}
