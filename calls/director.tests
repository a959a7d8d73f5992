import /helpers { plain_clip }

// Playing and jumping.

test "playing a clip out of turn cues the one after it" {
  var playout = show_of(9)
  _ = playout.confirm_once()
  _ = playout.play(3)
  expect playout.status(3).is_playing and playout.status(4).is_cued
  expect playout.play(3) fails :not_ready
  expect playout.play(50) fails :unknown_clip
}

test "a clip that's playing can be cued again on another channel" {
  var playout = show_of(1, [1, 1])
  _ = playout.confirm_once()
  _ = playout.play(1)
  playout.cue(1)
  expect describe(playout.confirm_once()) == "load 1 on 1"
  expect playout.status(1).is_playing and playout.status(1).readiness is :ready(_)
}

test "a short jump keeps the clips that are still coming" {
  var playout = show_of(9)
  _ = playout.drain()
  playout.cue(3)
  expect describe(playout.drain()) == "load 5 on 0, load 6 on 2"
}

test "a skipped clip stays loaded while there are channels to spare" {
  var playout = show_of(2)
  _ = playout.drain()
  playout.cue(2)
  playout.insert_clip(2, plain_clip(3))
  expect playout.drain().size == 1
  playout.cue(1)
  expect playout.drain().is_empty()
}

// Standbys.

test "a cued standby is loaded first, and playing it keeps the show's place" {
  var playout = show_with_standbys([12])
  playout.cue(12)
  expect describe(playout.confirm_once()) == "load 12 on 0, load 1 on 2, load 2 on 1, load 3 on 3"
  _ = playout.play(12)
  expect playout.describe_cue() == "cued [1], next up [1]"
}

test "a standby is loaded straight after the cued clip, and stays ready through a jump" {
  var playout = show_with_standbys([12])
  expect playout.take() fails :nothing_ready
  expect describe(playout.confirm_once()) == "load 1 on 0, load 12 on 2, load 2 on 1, load 3 on 3"
  playout.cue(6)
  expect describe(playout.confirm_once()) == "load 6 on 0, load 7 on 1, load 8 on 3"
  expect playout.describe_ready() == "6 on 0, 7 on 1, 8 on 3, 12 on 2"
  expect playout.set_standby(99, true) fails :unknown_clip
}

test "a standby is passed over, and is loaded again while it's playing" {
  var playout = show_with_standbys([2])
  _ = playout.confirm_once()
  first = playout.put_on_air(1)
  expect playout.describe_cue() == "cued [3], next up [3]"
  expect playout.put_on_air(2).main.channel == 2
  playout.report_finished(first.main.ticket)
  expect describe(playout.confirm_once()) == "load 2 on 0"
  expect playout.status(2).is_playing and playout.status(2).readiness is :ready(_)
  expect playout.describe_cue() == "cued [3], next up [3]"
}

test "the cued standby and the clip that's next up come before the other standbys" {
  var playout = show_with_standbys([9, 10, 11, 12])
  expect describe(playout.confirm_once()) == "load 1 on 0, load 9 on 2, load 10 on 1, load 11 on 3"
  playout.cue(12)
  expect describe(playout.confirm_once()) == "load 12 on 3"
  expect playout.describe_cue() == "cued [12], next up [1]"
  playout.move_clip(5, 0)
  expect describe(playout.confirm_once()) == "load 5 on 0"
  expect playout.describe_cue() == "cued [12], next up [5]"
  _ = playout.put_on_air(12)
  expect playout.describe_cue() == "cued [5], next up [5]"
  expect playout.drain().is_empty()
}

test "the cued clip's mirror comes before a standby" {
  var playout = show_with_standbys([12])
  for clip in [1, 2] { playout.set_important(clip, true) }
  expect describe(playout.confirm_once()) == "load 1 on 0, load 1 on 2, load 12 on 1, load 2 on 3"
  roll = playout.put_on_air(1)
  expect describe(playout.confirm_once()) == "load 2 on 1"
  playout.report_on_air([])
  for sent in [roll.main, roll.mirror else panic("1 is mirrored")] {
    playout.report_finished(sent.ticket)
  }

  expect describe(playout.confirm_once()) == "load 12 on 0, load 3 on 2"
}

test "with two channels, a standby comes before the cued clip's mirror" {
  var playout = show_of(3, [1, 2])
  playout.set_important(1, true)
  playout.set_standby(3, true)
  expect describe(playout.drain()) == "load 1 on 0, load 3 on 1"
}

// Take.

test "take covers a late recording with a standby, and then plays the recording" {
  var playout = show_with_standbys([12])
  for clip in 1..=4 { playout.report_media(clip, :recording(20)) }
  expect describe(playout.confirm_once()) == "load 1 on 0, load 12 on 2, load 2 on 1, load 3 on 3"
  expect describe([playout.take().main]) == "play 12 on 2"
  playout.report_on_air([2])
  expect playout.describe_cue() == "cued [1], next up [1]"
  expect describe(playout.confirm_once()) == "load 12 on 3"

  playout.report_media(1, :recording(50))
  expect describe([playout.take().main]) == "play 1 on 0"
  expect playout.describe_cue() == "cued [2], next up [2]"
}

test "take plays no clip but the cued one or a standby, and otherwise changes nothing" {
  var playout = show_with_standbys([11, 12])
  playout.cue(12)
  loads = playout.drain()
  for load in loads.filter(load => load.clip <= 2) { playout.report_loaded(load.ticket) }
  expect playout.describe_ready() == "1 on 2, 2 on 3"
  before = playout
  expect playout.take() fails :nothing_ready
  expect playout.is_same_as(before)

  var empty = show_of(0)
  expect empty.take() fails :nothing_ready
}

test "take plays the first standby that's ready, and leaves one that isn't cued" {
  var playout = show_with_standbys([12, 11, 10])
  playout.report_media(10, :recording(20))
  playout.cue(10)
  _ = playout.confirm_once()
  expect playout.take().main.clip == 11
  expect playout.take().main.clip == 12
  expect playout.describe_cue() == "cued [10], next up [1]"
}

test "take starts a standby's mirror too, even when the show has run out" {
  var playout = show_of(1)
  playout.set_important(1, true)
  playout.set_standby(1, true)
  _ = playout.confirm_once()
  expect playout.describe_cue() == "cued [], next up []"
  var played = copy playout
  roll = playout.take()
  expect roll.mirror is not none and roll == played.play(1) and playout.is_same_as(played)
}

test "take plays a standby from its start frame while the cued clip is loaded again" {
  var playout = show_of(6)
  playout.set_standby(6, true)
  playout.set_start_frame(6, 25)
  _ = playout.confirm_once()
  playout.set_start_frame(1, 10)
  expect describe_frames(playout.drain()) == "load 1 on 0 at 10"
  expect describe_frames([playout.take().main]) == "play 6 on 2 at 25"
  expect playout.status(1).is_cued
}

test "take passes over a cued clip and a standby that are too short for their start frames" {
  var playout = show_with_standbys([11, 12])
  for clip in [1, 11, 12] { playout.report_media(clip, :recording(60)) }
  for (clip, frame) in [(1, 11), (11, 11), (12, 10)] { playout.set_start_frame(clip, frame) }
  _ = playout.confirm_once()
  expect describe_frames([playout.take().main]) == "play 12 on 1 at 10"
}
