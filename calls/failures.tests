import /helpers { plain_clip }

// Clips 1 to 3 are ready on the other channels.
fn show_with_channel_3_dead() -> Playout {
  var playout = show_of(12)
  _ = playout.answer_until_idle(load => load.channel == 3)
  playout
}

// Retrying a clip.

test "a failed load is tried on another channel" {
  var playout = show_of(1)
  ticket = playout.drain()[0].ticket
  playout.report_failed(ticket)
  playout.report_loaded(ticket)
  expect playout.status(1).readiness == :retrying
  expect describe(playout.confirm_once()) == "load 1 on 1, release 1 on 0"
  expect playout.status(1).readiness is :ready(_)
}

test "a clip that plays after a failed load isn't shown as failed" {
  var playout = show_of(1)
  playout.set_important(1, each(false, true))
  playout.report_failed(playout.confirm_once()[0].ticket)
  _ = playout.confirm_once()
  roll = playout.play(1)
  expect playout.status(1).is_playing and playout.status(1).readiness == :waiting
  playout.report_finished(roll.main.ticket)
  expect playout.status(1).readiness == :waiting
}

test "a clip that fails once keeps its turn" {
  var playout = show_of(12)
  loads = playout.answer_until_idle(load => load.clip == 2 and load.channel == 2)
  expect describe(loads[4..]) == "load 2 on 3, load 4 on 2"
  expect playout.describe_ready() == "1 on 0, 2 on 3, 3 on 1, 4 on 2"
  expect playout.shown_as(:waiting) == [5, 6, 7, 8, 9, 10, 11, 12]
}

test "a mirror that fails once keeps its turn" {
  var playout = show_of(12)
  playout.set_important(2, true)
  loads = playout.answer_until_idle(load => load.clip == 2 and load.channel == 2)
  expect describe(loads[4..]) == "load 2 on 3, load 3 on 2"
  expect playout.status(2).readiness == :ready(board.Route { main: 1, mirror: 3 })
}

test "a mirror that times out after its clip has started doesn't show that clip as failed" {
  var playout = show_of(1)
  playout.set_important(1, true)
  loads = playout.drain()
  playout.report_loaded(loads[0].ticket)
  _ = playout.play(1)
  playout.report_failed(loads[1].ticket)
  expect playout.status(1).is_playing and playout.status(1).readiness == :waiting
}

test "a dead channel gets no clip shown as failed" {
  var playout = show_of(12)
  _ = playout.answer_until_idle(load => load.channel == 3)
  expect playout.describe_ready() == "1 on 0, 2 on 2, 3 on 1"
  expect playout.shown_as(:retrying) == [4, 5, 6, 7, 8, 9, 10, 11, 12]
}

test "a dead server gets no clip shown as failed" {
  var playout = show_of(12)
  _ = playout.answer_until_idle(load => load.channel >= 2)
  expect playout.describe_ready() == "1 on 0, 2 on 1"
  expect playout.shown_as(:retrying) == [3, 4, 5, 6, 7, 8, 9, 10, 11, 12]
  expect playout.failing_channels() == [2, 3]
}

// Giving a clip up.

test "a bad clip is tried once on each channel, and again when it's cued" {
  var playout = show_of(1), tried = List<ChannelId>()
  while playout.next_instruction() is some(instruction) {
    if instruction.action == :load { tried.push(instruction.channel) }
    playout.report_failed(instruction.ticket)
  }

  expect tried == [0, 1, 2, 3] and playout.status(1).readiness == :failed
  playout.cue(1)
  expect describe(playout.drain()) == "load 1 on 0"
}

test "a bad clip is given up once it has failed on two servers" {
  var playout = show_of(12)
  loads = playout.answer_until_idle(load => load.clip == 2)
  expect loads.filter(load => load.clip == 2).map(load => load.channel) == [2, 3, 1]
  expect playout.shown_as(:failed) == [2]
  expect playout.describe_ready() == "1 on 0, 3 on 3, 4 on 2, 5 on 1"
  expect playout.failing_channels() == []
}

test "on one server, a bad clip is given up once it has failed on every channel" {
  var playout = show_of(3, [1, 1])
  loads = playout.answer_until_idle(load => load.clip == 1)
  expect loads.filter(load => load.clip == 1).map(load => load.channel) == [0, 1]
  expect playout.shown_as(:failed) == [1]
  expect playout.describe_ready() == "2 on 0, 3 on 1"
}

test "a clip is only given up for as long as the channels that it hasn't tried are offline" {
  var playout = show_of(1, [1, 1])
  playout.report_on_air([1])
  _ = playout.answer_until_idle(_ => true)
  expect playout.status(1).readiness == :retrying
  playout.report_online(1, false)
  expect playout.status(1).readiness == :failed
  playout.report_online(1, true)
  expect playout.status(1).readiness == :retrying
  for channel in [0, 1] { playout.report_online(channel, false) }
  expect playout.status(1).readiness == :waiting
}

test "a clip that's given up doesn't push others out until it's next" {
  var playout = show_of(9, [1, 2, 3, 4])
  loads = playout.answer_until_idle(load => load.clip == 2)
  expect describe(loads[4..]) == "load 2 on 3, load 4 on 1, load 5 on 3"
  _ = playout.play(1)
  expect describe(playout.drain()) == "load 2 on 2, load 3 on 3"
}

test "a standby that's given up pushes out nothing until it's cued" {
  var playout = show_with_standbys([12])
  loads = playout.answer_until_idle(load => load.clip == 12)
  expect loads.filter(load => load.clip == 12).map(load => load.channel) == [2, 3, 1]
  expect playout.shown_as(:failed) == [12]
  expect playout.describe_ready() == "1 on 0, 2 on 3, 3 on 2, 4 on 1"

  playout.cue(12)
  expect describe(playout.confirm_once()) == "load 12 on 1"
  playout.remove_clip(12)
  expect playout.describe_cue() == "cued [1], next up [1]"
  playout.insert_clip(11, plain_clip(12))
  expect not playout.status(12).is_standby
}

// Forgetting failures.

test "after a storage outage, cueing one failed clip brings the whole show back" {
  var playout = show_with_standbys([12])
  expect playout.answer_until_idle(_ => true).size == 48
  playout.cue(1)
  expect playout.shown_as(:waiting).size == 12
  expect playout.failing_channels() == [0, 1, 2, 3]

  _ = playout.confirm_once()
  expect playout.describe_ready() == "1 on 0, 2 on 1, 3 on 3, 12 on 2"
  expect playout.failing_channels() == []
  for clip in [1, 2] { expect playout.take().main.clip == clip }
}

test "cueing a ready clip leaves the failed ones, and cueing one of those forgets them all" {
  var playout = show_of(6)
  _ = playout.answer_until_idle(load => load.clip is 2 | 3)
  expect playout.shown_as(:failed) == [2, 3]
  playout.cue(4)
  expect playout.shown_as(:failed) == [2, 3] and playout.drain().is_empty()

  playout.cue(2)
  expect playout.shown_as(:waiting) == [2, 3]
  for clip in [1, 4, 5, 6] { expect playout.status(clip).readiness is :ready(_) }
}

test "cueing a clip that's retrying forgets only its own failures" {
  var playout = show_with_channel_3_dead()
  playout.cue(8)
  expect playout.shown_as(:retrying) == [4, 5, 6, 7, 9, 10, 11, 12]
}

test "cueing a clip that's given up but is loading again forgets only its own failures" {
  var playout = show_of(2, [1, 2, 3])
  playout.report_on_air([2])
  _ = playout.answer_until_idle(_ => true)
  playout.report_on_air([])
  expect describe(playout.drain()) == "load 1 on 2"
  playout.cue(1)
  expect playout.shown_as(:failed) == [2]
}

test "a load that's still out when a failed clip is cued goes on record if it fails" {
  var playout = show_of(2)
  playout.report_on_air([1, 3])
  expect playout.drain().map(load => (load.ticket, load.clip, load.channel))
    == [(1, 1, 0), (2, 2, 2)]
  playout.report_failed(1)
  expect playout.drain().map(load => (load.ticket, load.clip, load.channel))
    == [(3, 1, 2), (4, 2, 0)]
  playout.report_failed(3)
  expect playout.status(1).readiness == :failed

  playout.cue(1)
  playout.report_failed(4)
  expect playout.status(1).readiness == :waiting and playout.status(2).readiness == :retrying
}

test "a clip that failed at one start frame is tried again at another" {
  var playout = show_of(6)
  playout.set_start_frame(2, 9000)
  loads = playout.answer_until_idle(load => load.start_frame == 9000)
  expect loads.filter(load => load.clip == 2).map(load => load.channel) == [2, 3, 1]
  expect playout.shown_as(:failed) == [2]
  playout.set_start_frame(2, 9000)
  expect playout.shown_as(:failed) == [2] and playout.drain().is_empty()

  expect playout.status(5).readiness == :ready(board.Route { main: 1, mirror: none })
  playout.set_start_frame(2, 90)
  expect describe_frames(playout.confirm_once()) == "load 2 on 1 at 90"
  expect playout.status(2).readiness == :ready(board.Route { main: 1, mirror: none })
}

// When a channel is failing.

test "a channel is failing from its third failed load" {
  var playout = show_of(12)
  for load in playout.drain()[..3] { playout.report_loaded(load.ticket) }
  for failures in 1..=4 {
    load = playout.channel_statuses()[3].load else panic("channel 3 is loading")
    playout.report_failed(load.ticket)
    expect playout.failing_channels() == if failures < 3 { [] } else { [3] }
    _ = playout.drain()
  }
}

test "a finished play, a repeated report and a replaced load don't count against a channel" {
  var playout = show_of(9, [1])
  played = playout.confirm_once()[0].ticket
  _ = playout.play(1)
  playout.report_finished(played)
  playout.report_failed(played)
  replaced = playout.drain()[0].ticket
  playout.cue(3)
  for _ in 0..2 {
    ticket = playout.drain()[0].ticket
    for reported in [ticket, ticket, replaced] { playout.report_failed(reported) }
  }

  expect playout.failing_channels() == []
  playout.report_failed(playout.drain()[0].ticket)
  expect playout.failing_channels() == [0]
}

test "a channel stays failing through a cue, a late confirmation and news that it's online" {
  var playout = show_of(3, [1])
  loads = playout.answer_until_idle(_ => true)
  for load in loads {
    playout.cue(load.clip)
    playout.report_loaded(load.ticket)
  }

  playout.report_online(0, true)
  expect playout.failing_channels() == [0]
}

test "a channel that failed at bad start frames is still failing once they're mended" {
  var playout = show_of(3)
  for clip in 1..=3 { playout.set_start_frame(clip, 9000) }
  playout.report_on_air([0, 1, 2])
  _ = playout.answer_until_idle(_ => true)
  expect playout.shown_as(:retrying) == [1, 2, 3] and playout.failing_channels() == [3]

  for clip in 1..=3 { playout.set_start_frame(clip, 0) }
  expect playout.shown_as(:waiting) == [1, 2, 3] and playout.failing_channels() == [3]
  playout.confirm_until_idle()
  expect playout.describe_ready() == "1 on 3" and playout.failing_channels() == []
}

test "a channel is failing from a failed play until a later one finishes" {
  var playout = show_of(6)
  _ = playout.confirm_once()
  failed = playout.take().main
  expect describe([failed]) == "play 1 on 0"
  playout.report_failed(failed.ticket)
  playout.report_finished(failed.ticket)
  expect playout.failing_channels() == [0]
  expect playout.status(1).readiness == :waiting and playout.status(2).is_cued

  expect describe(playout.confirm_once()) == "load 5 on 0"
  expect playout.status(5).readiness is :ready(_) and playout.failing_channels() == [0]
  later = playout.play(5).main
  expect playout.failing_channels() == [0]
  playout.report_finished(later.ticket)
  expect playout.failing_channels() == []
}

test "a failed play doesn't count while its channel is offline, or once it has finished" {
  var playout = show_of(6)
  _ = playout.confirm_once()
  ticket = playout.take().main.ticket
  if each(true, false) { playout.report_online(0, false) } else { playout.report_finished(ticket) }
  playout.report_failed(ticket)
  expect playout.failing_channels() == []
  playout.report_online(0, true)
  expect playout.failing_channels() == []
}

test "a mirror's failed play counts too, until its channel is reported offline" {
  var playout = show_of(1)
  playout.set_important(1, true)
  _ = playout.confirm_once()
  roll = playout.take()
  playout.report_failed(roll.mirror?.ticket else panic("1 is mirrored"))
  playout.report_finished(roll.main.ticket)
  playout.report_online(2, true)
  expect playout.failing_channels() == [2]
  playout.report_online(2, false)
  expect playout.failing_channels() == []
}

// Keeping the cued clip off a failing channel.

test "a jump avoids a failing channel, which is used again after an outage" {
  var playout = show_with_channel_3_dead()
  playout.cue(8)
  expect describe(playout.confirm_once()) == "load 8 on 2, load 9 on 0, load 10 on 1"

  for is_online in [false, true] { playout.report_online(3, is_online) }
  expect playout.failing_channels() == []
  expect describe(playout.drain()) == "load 11 on 3"
}

test "a jump uses a failing channel if there's no other, and a confirmation clears it" {
  var playout = show_with_channel_3_dead()
  playout.report_on_air([0, 1, 2])
  playout.cue(8)
  expect describe(playout.confirm_once()) == "load 8 on 3"
  expect playout.status(8).readiness is :ready(_) and playout.failing_channels() == []
}

test "the cued clip takes the channel that has just played before a failing one" {
  var playout = show_with_channel_3_dead()
  playout.report_finished(playout.play(1).main.ticket)
  playout.report_on_air([1, 2])
  playout.cue(8)
  expect describe(playout.drain()) == "load 8 on 0"
}

test "the cued clip's mirror avoids a failing channel too" {
  var playout = show_of(12, [1, 2, 3, 3])
  _ = playout.answer_until_idle(load => load.channel == 3)
  playout.set_important(8, true)
  playout.report_on_air([1])
  playout.cue(8)
  expect describe(playout.drain()) == "load 8 on 0, load 8 on 2"
}

test "the cued clip doesn't lose a good channel for having its mirror on a failing one" {
  var playout = show_of(4, [1, 2])
  _ = playout.answer_until_idle(load => load.channel == 0)
  playout.set_important(3, true)
  playout.cue(3)
  expect describe(playout.drain()) == "load 3 on 1, load 3 on 0"
  playout.insert_clip(3, plain_clip(50))
  expect describe(playout.drain()) == "load 50 on 0"
}

test "other clips are still tried on a failing channel, and stay there when they're cued" {
  var playout = show_with_channel_3_dead()
  playout.insert_clip(3, plain_clip(50))
  loads = playout.drain()
  expect describe(loads) == "load 50 on 3"
  playout.cue(50)
  expect playout.drain().all(sent => sent.clip != 50)
  playout.report_loaded(loads[0].ticket)
  expect playout.failing_channels() == []
}

test "a jump avoids a channel whose play has failed" {
  var playout = show_of(12)
  _ = playout.confirm_once()
  playout.report_failed(playout.take().main.ticket)
  _ = playout.put_on_air(2)
  playout.cue(8)
  expect describe(playout.drain()) == "load 8 on 1, load 9 on 0, load 10 on 3"
}

// Channels that go offline.

test "when a server goes down, its mirrors take over and the rest are loaded elsewhere" {
  var playout = show_of(3)
  playout.set_important(1, true)
  _ = playout.confirm_once()
  for channel in [0, 1] { playout.report_online(channel, false) }
  expect playout.status(1).readiness == :ready(board.Route { main: 2, mirror: none })
  expect playout.status(2).readiness == :waiting
  expect playout.channel_statuses().map(status => status.is_online) == [false, false, true, true]
  expect describe(playout.confirm_once()) == "load 2 on 3"

  for channel in [0, 1] { playout.report_online(channel, true) }
  expect describe(playout.drain()) == "load 1 on 0, load 3 on 1"
}

test "a load from before an outage can't be confirmed after it" {
  var playout = show_of(1)
  ticket = playout.drain()[0].ticket
  playout.report_online(0, false)
  playout.report_online(0, true)
  playout.report_loaded(ticket)
  expect playout.status(1).readiness == :waiting
}

test "a clip that's playing keeps its channel through an outage, unless it has failed" {
  var playout = show_of(2, [1])
  _ = playout.confirm_once()
  roll = playout.play(1)
  playout.report_online(0, false)
  playout.report_online(0, true)
  expect playout.drain().is_empty()
  playout.report_failed(roll.main.ticket)
  expect describe(playout.drain()) == "load 2 on 0"
}
