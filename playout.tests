import ./helpers { plain_clip }

const safety_margin = 50
const two_by_two: [ServerId; 4] = [1, 1, 2, 2]

// A show of the clips 1 to `count`, with nothing on air and nothing loaded.
fn show_of(count: Int, servers: [ServerId] = two_by_two) -> Playout {
  var playout = Playout.new(servers, safety_margin)
  for position in 0..count { playout.insert_clip(position, plain_clip(position + 1)) }
  playout.report_on_air([])
  playout
}

// Takes all the instructions, and answers none.
fn Playout.drain(edit self) -> List<Instruction> {
  var sent = List<Instruction>()
  while @next_instruction() is some(instruction) { sent.push(instruction) }
  sent
}

// Takes the instructions and confirms each load, just once. Any that this makes due are left.
fn Playout.confirm_once(edit self) -> List<Instruction> {
  sent = @drain()
  for instruction in sent { @report_loaded(instruction.ticket) }
  sent
}

// Takes all the instructions and answers each load in order, until there are none. Returns the
// loads.
fn Playout.answer_until_idle(edit self, is_bad: fn(Instruction) -> Bool) -> List<Instruction> {
  var loads = List<Instruction>()
  loop {
    sent = @drain()
    if sent.is_empty() { return loads }
    for load in sent.filter(each => each.action == :load) {
      if is_bad(load) { @report_failed(load.ticket) } else { @report_loaded(load.ticket) }
      loads.push(load)
    }
  }
}

fn Playout.shown_as(self, readiness: board.Readiness) -> List<ClipId> {
  @clip_statuses().filter(status => status.readiness == readiness).map(status => status.clip)
}

fn Playout.failing_channels(self) -> List<ChannelId> {
  statuses = @channel_statuses()
  List.filled_by(statuses.size, id => id).filter(id => statuses[id].is_failing)
}

fn Playout.describe_ready(self) -> Text {
  @clip_statuses()
    .filter_map(status => {
      :ready(route) = status.readiness else return none
      "{status.clip} on {route.main}"
    })
    .join(", ")
}

fn Playout.status(self, clip: ClipId) -> ClipStatus {
  @clip_statuses().first_where(status => status.clip == clip) else panic("no such clip")
}

fn describe(sent: [Instruction]) -> Text {
  sent.map(each => "{each.action.name} {each.clip} on {each.channel}").join(", ")
}

test "the first clips are loaded in order, on alternate servers" {
  var playout = show_of(9)
  expect describe(playout.drain()) == "load 1 on 0, load 2 on 2, load 3 on 1, load 4 on 3"
}

test "nothing is loaded until it's known what's on air" {
  var playout = Playout.new(two_by_two, safety_margin)
  playout.insert_clip(0, plain_clip(1))
  expect playout.drain().is_empty()
  playout.report_on_air([0, 1, 2])
  expect describe(playout.drain()) == "load 1 on 3"
}

test "a short jump keeps the clips that are still coming" {
  var playout = show_of(9)
  _ = playout.drain()
  playout.cue(3)
  expect describe(playout.drain()) == "load 5 on 0, load 6 on 2"
}

test "a new clip takes the channel of the one that's needed last" {
  var playout = show_of(9)
  _ = playout.drain()
  playout.insert_clip(1, plain_clip(50))
  expect describe(playout.drain()) == "load 50 on 3"
}

test "a skipped clip stays loaded while there are channels to spare" {
  var playout = show_of(2)
  _ = playout.drain()
  playout.cue(2)
  playout.insert_clip(2, plain_clip(3))
  expect playout.drain().size == 1
  playout.cue(1)
  expect playout.drain().is_empty()
}

test "a removed clip is released, but not while it's on air" {
  var playout = show_of(1)
  _ = playout.drain()
  playout.report_on_air([0])
  playout.remove_clip(1)
  expect playout.drain().is_empty()
  playout.report_on_air([])
  expect describe(playout.drain()) == "release 1 on 0"
}

test "channels that don't exist are refused" {
  expect Playout.new([], safety_margin) fails :no_channels
  var playout = show_of(1)
  expect playout.report_on_air([0, each(-1, 4)]) fails :unknown_channel
  expect playout.report_online(each(-1, 4), false) fails :unknown_channel
}

test "a clip is ready once its load is confirmed, and not at 100%" {
  var playout = show_of(1)
  expect playout.status(1).readiness == :waiting
  ticket = playout.drain()[0].ticket
  playout.report_progress(ticket, 100)
  expect playout.report_progress(ticket, each(-1, 101)) fails :bad_percentage
  expect playout.status(1).readiness == :loading(100)
  expect playout.play(1) fails :not_ready

  playout.report_loaded(ticket)
  playout.report_progress(ticket, 50)
  playout.report_finished(ticket)
  expect playout.status(1).readiness is :ready(_)
}

test "a late answer to an earlier load of the same clip on the same channel is ignored" {
  var playout = show_of(2, [1])
  first = playout.drain()[0]
  playout.cue(2)
  _ = playout.drain()
  playout.cue(1)
  latest = playout.drain()[0]

  playout.report_loaded(first.ticket)
  expect playout.status(1).readiness == :loading(0)
  playout.report_loaded(latest.ticket)
  expect playout.status(1).readiness is :ready(_)
}

test "a late answer from before a restart doesn't make another clip ready" {
  var earlier = show_of(1)
  late = earlier.drain()[0].ticket

  var playout = Playout.with_first_ticket(two_by_two, safety_margin, 5000)
  playout.insert_clip(0, plain_clip(7))
  playout.report_on_air([])
  _ = playout.drain()
  playout.report_loaded(late)
  expect playout.status(7).readiness == :loading(0)
}

test "tickets count up from the first, and reports about lower ones are ignored" {
  var playout = Playout.with_first_ticket(two_by_two, safety_margin, 5000)
  playout.insert_clip(0, plain_clip(7))
  playout.report_on_air([])
  expect playout.drain().map(load => load.ticket) == [5000]

  lower = each(1, 4999)
  if each(true, false) { playout.report_loaded(lower) } else { playout.report_failed(lower) }
  expect playout.status(7).readiness == :loading(0)
  playout.report_loaded(5000)
  expect playout.status(7).readiness is :ready(_)

  playout.insert_clip(1, plain_clip(8))
  expect playout.drain().map(load => load.ticket) == [5001]
}

test "the first ticket is from 1 to 2^53, and is 1 if it isn't given" {
  bad = each(0, -1, (1 << 53) + 1, Int.min_value(), Int.max_value())
  expect Playout.with_first_ticket(two_by_two, safety_margin, bad) fails :bad_first_ticket
  expect Playout.with_first_ticket(two_by_two, safety_margin, each(1, 1 << 53)) succeeds

  var playout = show_of(2)
  expect playout.drain().map(load => load.ticket) == [1, 2]
}

test "an id that's removed and used again has to be loaded again" {
  var playout = show_of(1)
  ticket = playout.confirm_once()[0].ticket
  playout.remove_clip(1)
  playout.insert_clip(0, plain_clip(1))
  playout.report_loaded(ticket)
  expect playout.status(1).readiness == :waiting
}

test "an id that's used again doesn't inherit the removed clip's playback" {
  var playout = show_of(1, [1])
  ticket = playout.confirm_once()[0].ticket
  _ = playout.play(1)
  playout.report_played(ticket, 500)
  playout.remove_clip(1)
  playout.insert_clip(0, Clip { ..plain_clip(1), media: :recording(60) })
  expect not playout.status(1).is_running_short
  expect not playout.status(1).is_playing
  expect playout.channel_statuses()[0].load == Load { clip: 1, ticket, stage: :playing(500) }

  playout.report_finished(ticket)
  _ = playout.confirm_once()
  _ = playout.play(1)
  expect playout.status(1).is_playing
}

test "playing a clip out of turn cues the one after it" {
  var playout = show_of(9)
  _ = playout.confirm_once()
  _ = playout.play(3)
  expect playout.status(3).is_playing and playout.status(4).is_cued
  expect playout.play(3) fails :not_ready
  expect playout.play(50) fails :unknown_clip
}

test "a clip keeps its channel until it's both finished and off air" {
  var playout = show_of(2, [1])
  ticket = playout.confirm_once()[0].ticket
  _ = playout.play(1)
  expect playout.drain().is_empty()

  // The director cuts to it, away and back.
  playout.report_on_air([0])
  playout.report_on_air([])
  expect playout.drain().is_empty()
  playout.report_on_air([0])
  playout.report_finished(ticket)
  expect playout.drain().is_empty()
  playout.report_on_air([])
  expect describe(playout.drain()) == "load 2 on 0"
}

test "the next clip avoids the channel that has just played" {
  var playout = show_of(1, [1, 1])
  ticket = playout.confirm_once()[0].ticket
  _ = playout.play(1)
  playout.report_finished(ticket)
  expect describe(playout.drain()) == "release 1 on 0"
  playout.insert_clip(1, plain_clip(2))
  expect describe(playout.drain()) == "load 2 on 1"
}

test "clips that arrive one at a time alternate between two channels" {
  var playout = show_of(0, [1, 1]), played_on = List<ChannelId>()
  for id in 0..4 {
    playout.insert_clip(id, plain_clip(id))
    _ = playout.confirm_once()
    roll = playout.play(id)
    playout.report_finished(roll.main.ticket)
    played_on.push(roll.main.channel)
  }

  expect played_on == [0, 1, 0, 1]
}

test "only the cued clip pushes out a later one to avoid the channel that has just played" {
  var playout = show_of(3, [1, 1, 1])
  _ = playout.confirm_once()
  roll = playout.play(1)
  playout.report_finished(roll.main.ticket)
  (position, expected) = each((1, "load 9 on 2, load 3 on 0"), (2, "load 9 on 0"))
  playout.insert_clip(position, plain_clip(9))
  expect describe(playout.drain()) == expected
}

test "a clip that's playing can be cued again on another channel" {
  var playout = show_of(1, [1, 1])
  _ = playout.confirm_once()
  _ = playout.play(1)
  playout.cue(1)
  expect describe(playout.confirm_once()) == "load 1 on 1"
  expect playout.status(1).is_playing and playout.status(1).readiness is :ready(_)
}

test "a recording is loaded from its first frame, and plays from the margin on" {
  var playout = show_of(1)
  playout.report_media(1, :recording(0))
  expect playout.drain().is_empty()

  playout.report_media(1, :recording(each(1, 49)))
  expect playout.confirm_once().size == 1
  expect playout.status(1).readiness == :needs_frames
  expect playout.play(1) fails :not_ready

  playout.report_media(1, each(Media.recording(50), :recording(Int.max_value()), :complete))
  expect playout.play(1) succeeds
}

test "a clip stops being ready if frames are lost" {
  var playout = show_of(1)
  playout.report_media(1, :recording(90))
  _ = playout.confirm_once()
  playout.report_media(1, :recording(10))
  expect playout.status(1).readiness == :needs_frames
}

test "the director is warned when playback catches up with a recording" {
  var playout = show_of(1)
  playout.report_media(1, :recording(60))
  ticket = playout.confirm_once()[0].ticket
  _ = playout.play(1)
  playout.report_played(ticket, 10)
  expect not playout.status(1).is_running_short
  playout.report_played(ticket, each(11, Int.max_value()))
  expect playout.status(1).is_running_short and playout.drain().is_empty()
  playout.report_media(1, :complete)
  expect not playout.status(1).is_running_short
}

test "impossible numbers of frames are refused" {
  expect Playout.new(two_by_two, 0) fails :bad_margin
  var playout = show_of(1)
  expect playout.report_media(1, :recording(-1)) fails :bad_frame_count
  expect playout.report_played(1, -1) fails :bad_frame_count
  expect playout.insert_clip(0, Clip {
    ..plain_clip(2),
    media: :recording(-1),
  }) fails :bad_frame_count
}

test "an important clip is loaded and played on two servers" {
  var playout = show_of(9)
  playout.set_important(1, true)
  expect describe(playout.confirm_once()) == "load 1 on 0, load 1 on 2, load 2 on 1, load 3 on 3"
  roll = playout.play(1)
  expect roll.mirror is some(mirror) and describe([roll.main, mirror]) == "play 1 on 0, play 1 on 2"

  // The mirror is kept while it plays, though it's off air.
  playout.report_on_air([0])
  expect playout.drain().is_empty()
}

test "whichever copy is loaded first can play without the other" {
  var playout = show_of(1)
  playout.set_important(1, true)
  loaded = playout.drain()[each(0, 1)]
  playout.report_loaded(loaded.ticket)
  expect playout.status(1).readiness == :ready(board.Route { main: loaded.channel, mirror: none })
  expect playout.play(1) == Roll { main: Instruction { ..loaded, action: :play }, mirror: none }
}

test "the copy whose first frame is on air is the main one" {
  var playout = show_of(1)
  playout.set_important(1, true)
  _ = playout.confirm_once()
  playout.report_on_air([2])
  expect playout.play(1).main.channel == 2
}

test "the copy on the channel that has just played is the mirror" {
  var playout = show_of(1, [1, 2, 2])
  _ = playout.confirm_once()
  first = playout.play(1)
  playout.report_finished(first.main.ticket)
  playout.insert_clip(1, Clip { ..plain_clip(2), is_important: true })
  _ = playout.confirm_once()
  expect playout.play(2).mirror?.channel == first.main.channel
}

test "a mirror that's late doesn't let its clip be started a second time" {
  var playout = show_of(1)
  playout.set_important(1, true)
  loads = playout.drain()
  playout.report_loaded(loads[0].ticket)
  _ = playout.play(1)
  playout.report_loaded(loads[1].ticket)
  expect playout.play(1) fails :not_ready
  expect describe(playout.drain()) == "release 1 on 2"
}

test "a mirror that times out after its clip has started doesn't show that clip as failed" {
  var playout = show_of(1)
  playout.set_important(1, true)
  loads = playout.drain()
  playout.report_loaded(loads[0].ticket)
  _ = playout.play(1)
  playout.report_failed(loads[1].ticket)
  expect playout.status(1).is_playing and playout.status(1).readiness == :waiting
}

test "a clip that's no longer important keeps its mirror until that channel is needed" {
  var playout = show_of(3)
  playout.set_important(1, true)
  _ = playout.confirm_once()
  playout.set_important(1, false)
  expect playout.drain().is_empty()
  expect playout.status(1).readiness == :ready(board.Route { main: 0, mirror: 2 })
  playout.insert_clip(3, plain_clip(4))
  expect describe(playout.drain()) == "load 4 on 2"
}

test "a mirror takes a channel from a later clip on the other server" {
  var playout = show_of(9)
  _ = playout.confirm_once()
  playout.set_important(2, true)
  expect describe(playout.drain()) == "load 2 on 1, load 3 on 3"
}

test "one server has no mirrors" {
  var playout = show_of(1, [1, 1, 1, 1])
  playout.set_important(1, true)
  expect describe(playout.drain()) == "load 1 on 0"
}

test "with two channels, the next clip comes before a mirror" {
  var playout = show_of(2, [1, 2])
  playout.set_important(1, true)
  expect describe(playout.drain()) == "load 1 on 0, load 2 on 1"
}

test "the cued clip gives up the copy that's still loading, and stays ready" {
  var playout = show_of(1, [1, 2])
  playout.set_important(1, true)
  loaded = each(0, 1)
  playout.report_loaded(playout.drain()[loaded].ticket)
  playout.insert_clip(1, plain_clip(2))
  expect describe(playout.drain()) == "load 2 on {1 - loaded}"
  expect playout.play(1).main.channel == loaded
}

test "with two of four channels online, the next clip comes before a mirror" {
  var playout = show_of(2)
  playout.set_important(1, true)
  for channel in [1, 3] { playout.report_online(channel, false) }
  expect describe(playout.drain()) == "load 1 on 0, load 2 on 2"
}

test "a failed load is tried on another channel" {
  var playout = show_of(1)
  ticket = playout.drain()[0].ticket
  playout.report_failed(ticket)
  playout.report_loaded(ticket)
  expect playout.status(1).readiness == :retrying
  expect describe(playout.confirm_once()) == "load 1 on 1, release 1 on 0"
  expect playout.status(1).readiness is :ready(_)
}

test "a clip that plays after a failed load isn't shown as failed" {
  var playout = show_of(1)
  playout.set_important(1, each(false, true))
  playout.report_failed(playout.confirm_once()[0].ticket)
  _ = playout.confirm_once()
  roll = playout.play(1)
  expect playout.status(1).is_playing and playout.status(1).readiness == :waiting
  playout.report_finished(roll.main.ticket)
  expect playout.status(1).readiness == :waiting
}

test "a bad clip is tried once on each channel, and again when it's cued" {
  var playout = show_of(1), tried = List<ChannelId>()
  while playout.next_instruction() is some(instruction) {
    if instruction.action == :load { tried.push(instruction.channel) }
    playout.report_failed(instruction.ticket)
  }

  expect tried == [0, 1, 2, 3] and playout.status(1).readiness == :failed
  playout.cue(1)
  expect describe(playout.drain()) == "load 1 on 0"
}

test "a clip that's given up doesn't push others out until it's next" {
  var playout = show_of(9, [1, 2, 3, 4])
  loads = playout.answer_until_idle(load => load.clip == 2)
  expect describe(loads[4..]) == "load 2 on 3, load 4 on 1, load 5 on 3"
  _ = playout.play(1)
  expect describe(playout.drain()) == "load 2 on 2, load 3 on 3"
}

test "a clip that fails once keeps its turn" {
  var playout = show_of(12)
  loads = playout.answer_until_idle(load => load.clip == 2 and load.channel == 2)
  expect describe(loads[4..]) == "load 2 on 3, load 4 on 2"
  expect playout.describe_ready() == "1 on 0, 2 on 3, 3 on 1, 4 on 2"
  expect playout.shown_as(:waiting) == [5, 6, 7, 8, 9, 10, 11, 12]
}

test "a dead channel gets no clip shown as failed" {
  var playout = show_of(12)
  _ = playout.answer_until_idle(load => load.channel == 3)
  expect playout.describe_ready() == "1 on 0, 2 on 2, 3 on 1"
  expect playout.shown_as(:retrying) == [4, 5, 6, 7, 8, 9, 10, 11, 12]
}

test "a dead server gets no clip shown as failed" {
  var playout = show_of(12)
  _ = playout.answer_until_idle(load => load.channel >= 2)
  expect playout.describe_ready() == "1 on 0, 2 on 1"
  expect playout.shown_as(:retrying) == [3, 4, 5, 6, 7, 8, 9, 10, 11, 12]
  expect playout.failing_channels() == [2, 3]
}

test "a mirror that fails once keeps its turn" {
  var playout = show_of(12)
  playout.set_important(2, true)
  loads = playout.answer_until_idle(load => load.clip == 2 and load.channel == 2)
  expect describe(loads[4..]) == "load 2 on 3, load 3 on 2"
  expect playout.status(2).readiness == :ready(board.Route { main: 1, mirror: 3 })
}

test "with two channels, a clip isn't sent to the one that a retrying clip would then take" {
  var playout = show_of(1, [1, 2])
  playout.report_on_air([1])
  _ = playout.answer_until_idle(_ => true)
  playout.insert_clip(0, plain_clip(2))
  _ = playout.confirm_once()

  // Clip 1 has failed on channel 0, which now holds a skipped clip.
  playout.insert_clip(1, Clip { ..plain_clip(3), is_important: true })
  playout.cue(3)
  playout.report_on_air([])
  expect describe(playout.drain()) == "load 3 on 0, load 1 on 1"
}

// Makes up every state of two channels in which either one has `held` loaded, each has failures of
// any of `may_have_failed`, either may have played last, and either may be failing. Then it takes
// the instructions, and expects that no channel is sent two.
fn Playout.drain_without_waste(
  edit self,
  held: ClipId?,
  may_have_failed: [ClipId],
) -> List<Instruction> {
  holder = each(0, 1)
  played_last = each<ChannelId?>(none, 0, 1)
  failing = each<ChannelId?>(none, 0, 1)
  for id in 0..2 {
    clip = if id == holder { held } else { none }
    @channels[id] = channels.made_up(
      @channels[id].server,
      clip.map(loaded => Load { clip: loaded, ticket: 0, stage: :loaded }),
      may_have_failed.filter(failed => clip != failed and each(false, true)),
      if failing == id { 3 } else { 0 },
      played_last == id,
    )
  }

  sent = @drain()
  expect Set.of(sent.map(instruction => instruction.channel)).size == sent.size
  sent
}

test "with two channels, no load is wasted, whatever they hold and whatever has failed" {
  var playout = show_of(4, [1, 2])
  playout.cue(2)
  playout.set_important(each(2, 3), true)
  playout.report_media(2, each(Media.complete, :recording(0)))
  _ = playout.drain_without_waste(each<ClipId?>(none, 1), [3, 4])
}

test "a bad clip is given up once it has failed on two servers" {
  var playout = show_of(12)
  loads = playout.answer_until_idle(load => load.clip == 2)
  expect loads.filter(load => load.clip == 2).map(load => load.channel) == [2, 3, 1]
  expect playout.shown_as(:failed) == [2]
  expect playout.describe_ready() == "1 on 0, 3 on 3, 4 on 2, 5 on 1"
  expect playout.failing_channels() == []
}

test "on one server, a bad clip is given up once it has failed on every channel" {
  var playout = show_of(3, [1, 1])
  loads = playout.answer_until_idle(load => load.clip == 1)
  expect loads.filter(load => load.clip == 1).map(load => load.channel) == [0, 1]
  expect playout.shown_as(:failed) == [1]
  expect playout.describe_ready() == "2 on 0, 3 on 1"
}

test "a clip is only given up for as long as the channels that it hasn't tried are offline" {
  var playout = show_of(1, [1, 1])
  playout.report_on_air([1])
  _ = playout.answer_until_idle(_ => true)
  expect playout.status(1).readiness == :retrying
  playout.report_online(1, false)
  expect playout.status(1).readiness == :failed
  playout.report_online(1, true)
  expect playout.status(1).readiness == :retrying
  for channel in [0, 1] { playout.report_online(channel, false) }
  expect playout.status(1).readiness == :waiting
}

test "a channel is failing from its third failed load" {
  var playout = show_of(12)
  for load in playout.drain()[..3] { playout.report_loaded(load.ticket) }
  for failures in 1..=4 {
    load = playout.channel_statuses()[3].load else panic("channel 3 is loading")
    playout.report_failed(load.ticket)
    expect playout.failing_channels() == if failures < 3 { [] } else { [3] }
    _ = playout.drain()
  }
}

test "a finished play, a repeated report and a replaced load don't count against a channel" {
  var playout = show_of(9, [1])
  played = playout.confirm_once()[0].ticket
  _ = playout.play(1)
  playout.report_finished(played)
  playout.report_failed(played)
  replaced = playout.drain()[0].ticket
  playout.cue(3)
  for _ in 0..2 {
    ticket = playout.drain()[0].ticket
    for reported in [ticket, ticket, replaced] { playout.report_failed(reported) }
  }

  expect playout.failing_channels() == []
  playout.report_failed(playout.drain()[0].ticket)
  expect playout.failing_channels() == [0]
}

test "a channel stays failing through a cue, a late confirmation and news that it's online" {
  var playout = show_of(3, [1])
  loads = playout.answer_until_idle(_ => true)
  for load in loads {
    playout.cue(load.clip)
    playout.report_loaded(load.ticket)
  }

  playout.report_online(0, true)
  expect playout.failing_channels() == [0]
}

// Clips 1 to 3 are ready on the other channels.
fn show_with_channel_3_dead() -> Playout {
  var playout = show_of(12)
  _ = playout.answer_until_idle(load => load.channel == 3)
  playout
}

test "a jump avoids a failing channel, which is used again after an outage" {
  var playout = show_with_channel_3_dead()
  playout.cue(8)
  expect describe(playout.confirm_once()) == "load 8 on 2, load 9 on 0, load 10 on 1"

  for is_online in [false, true] { playout.report_online(3, is_online) }
  expect playout.failing_channels() == []
  expect describe(playout.drain()) == "load 11 on 3"
}

test "a jump uses a failing channel if there's no other, and a confirmation clears it" {
  var playout = show_with_channel_3_dead()
  playout.report_on_air([0, 1, 2])
  playout.cue(8)
  expect describe(playout.confirm_once()) == "load 8 on 3"
  expect playout.status(8).readiness is :ready(_) and playout.failing_channels() == []
}

test "the cued clip takes the channel that has just played before a failing one" {
  var playout = show_with_channel_3_dead()
  playout.report_finished(playout.play(1).main.ticket)
  playout.report_on_air([1, 2])
  playout.cue(8)
  expect describe(playout.drain()) == "load 8 on 0"
}

test "the cued clip's mirror avoids a failing channel too" {
  var playout = show_of(12, [1, 2, 3, 3])
  _ = playout.answer_until_idle(load => load.channel == 3)
  playout.set_important(8, true)
  playout.report_on_air([1])
  playout.cue(8)
  expect describe(playout.drain()) == "load 8 on 0, load 8 on 2"
}

test "the cued clip doesn't lose a good channel for having its mirror on a failing one" {
  var playout = show_of(4, [1, 2])
  _ = playout.answer_until_idle(load => load.channel == 0)
  playout.set_important(3, true)
  playout.cue(3)
  expect describe(playout.drain()) == "load 3 on 1, load 3 on 0"
  playout.insert_clip(3, plain_clip(50))
  expect describe(playout.drain()) == "load 50 on 0"
}

test "other clips are still tried on a failing channel, and stay there when they're cued" {
  var playout = show_with_channel_3_dead()
  playout.insert_clip(3, plain_clip(50))
  loads = playout.drain()
  expect describe(loads) == "load 50 on 3"
  playout.cue(50)
  expect playout.drain().all(sent => sent.clip != 50)
  playout.report_loaded(loads[0].ticket)
  expect playout.failing_channels() == []
}

test "a recording that failed is tried again at the margin, and when it's complete" {
  var playout = show_of(1, [1]), loaded_at = List<Media>()
  for media in [Media.recording(1), :recording(49), :recording(50), :recording(51), :complete] {
    playout.report_media(1, media)
    for instruction in playout.drain() {
      if instruction.action == :load { loaded_at.push(media) }
      playout.report_failed(instruction.ticket)
    }
  }

  expect loaded_at == [:recording(1), :recording(50), :complete]
}

test "when a server goes down, its mirrors take over and the rest are loaded elsewhere" {
  var playout = show_of(3)
  playout.set_important(1, true)
  _ = playout.confirm_once()
  for channel in [0, 1] { playout.report_online(channel, false) }
  expect playout.status(1).readiness == :ready(board.Route { main: 2, mirror: none })
  expect playout.status(2).readiness == :waiting
  expect playout.channel_statuses().map(status => status.is_online) == [false, false, true, true]
  expect describe(playout.confirm_once()) == "load 2 on 3"

  for channel in [0, 1] { playout.report_online(channel, true) }
  expect describe(playout.drain()) == "load 1 on 0, load 3 on 1"
}

test "a load from before an outage can't be confirmed after it" {
  var playout = show_of(1)
  ticket = playout.drain()[0].ticket
  playout.report_online(0, false)
  playout.report_online(0, true)
  playout.report_loaded(ticket)
  expect playout.status(1).readiness == :waiting
}

test "a clip that's playing keeps its channel through an outage, unless it has failed" {
  var playout = show_of(2, [1])
  _ = playout.confirm_once()
  roll = playout.play(1)
  playout.report_online(0, false)
  playout.report_online(0, true)
  expect playout.drain().is_empty()
  playout.report_failed(roll.main.ticket)
  expect describe(playout.drain()) == "load 2 on 0"
}

fn Playout.standbys(self) -> List<ClipId> {
  @clip_statuses().filter(status => status.is_standby).map(status => status.clip)
}

test "any clips can be marked as standbys, and an unknown one is refused" {
  var playout = show_of(3)
  for clip in [3, 1, 3] { playout.set_standby(clip, true) }
  expect playout.standbys() == [1, 3]
  for clip in [3, 2, 3] { playout.set_standby(clip, false) }
  expect playout.set_standby(99, each(true, false)) fails :unknown_clip
  expect playout.standbys() == [1]
}

test "a standby's mark stays through moves and plays, and goes when it's removed" {
  var playout = show_of(3)
  playout.set_standby(2, true)
  playout.move_clip(2, each(0..3))
  _ = playout.confirm_once()
  _ = playout.play(2)
  expect playout.standbys() == [2]
  playout.remove_clip(2)
  playout.insert_clip(0, plain_clip(2))
  expect playout.standbys() == []
}

fn show_with_standbys(standbys: [ClipId]) -> Playout {
  var playout = show_of(12)
  for clip in standbys { playout.set_standby(clip, true) }
  playout
}

fn Playout.describe_cue(self) -> Text {
  statuses = @clip_statuses()
  cued = statuses.filter(status => status.is_cued).map(status => status.clip)
  next_up = statuses.filter(status => status.is_next_up).map(status => status.clip)
  "cued {cued}, next up {next_up}"
}

test "marking and unmarking leave the director's clip cued" {
  var playout = show_with_standbys([12])
  _ = playout.confirm_once()
  playout.set_standby(1, true)
  expect playout.describe_cue() == "cued [2], next up [2]"
  playout.cue(3)
  playout.set_standby(3, true)
  expect playout.describe_cue() == "cued [3], next up [4]"
  playout.cue(12)
  expect playout.describe_cue() == "cued [12], next up [4]"
  playout.set_standby(12, false)
  expect playout.describe_cue() == "cued [12], next up [12]"
}

test "a cued standby is loaded first, and playing it keeps the show's place" {
  var playout = show_with_standbys([12])
  playout.cue(12)
  expect describe(playout.confirm_once()) == "load 12 on 0, load 1 on 2, load 2 on 1, load 3 on 3"
  _ = playout.play(12)
  expect playout.describe_cue() == "cued [1], next up [1]"
}

// Plays a clip, and cuts to its main channel.
fn Playout.put_on_air(edit self, clip: ClipId) -> Roll {
  roll = @play(clip)
  @report_on_air([roll.main.channel])
  roll
}

test "a standby is loaded straight after the cued clip, and stays ready through a jump" {
  var playout = show_with_standbys([12])
  expect playout.take() fails :nothing_ready
  expect describe(playout.confirm_once()) == "load 1 on 0, load 12 on 2, load 2 on 1, load 3 on 3"
  playout.cue(6)
  expect describe(playout.confirm_once()) == "load 6 on 0, load 7 on 1, load 8 on 3"
  expect playout.describe_ready() == "6 on 0, 7 on 1, 8 on 3, 12 on 2"
  expect playout.set_standby(99, true) fails :unknown_clip
}

test "a standby is passed over, and is loaded again while it's playing" {
  var playout = show_with_standbys([2])
  _ = playout.confirm_once()
  first = playout.put_on_air(1)
  expect playout.describe_cue() == "cued [3], next up [3]"
  expect playout.put_on_air(2).main.channel == 2
  playout.report_finished(first.main.ticket)
  expect describe(playout.confirm_once()) == "load 2 on 0"
  expect playout.status(2).is_playing and playout.status(2).readiness is :ready(_)
  expect playout.describe_cue() == "cued [3], next up [3]"
}

test "the cued standby and the clip that's next up come before the other standbys" {
  var playout = show_with_standbys([9, 10, 11, 12])
  expect describe(playout.confirm_once()) == "load 1 on 0, load 9 on 2, load 10 on 1, load 11 on 3"
  playout.cue(12)
  expect describe(playout.confirm_once()) == "load 12 on 3"
  expect playout.describe_cue() == "cued [12], next up [1]"
  playout.move_clip(5, 0)
  expect describe(playout.confirm_once()) == "load 5 on 0"
  expect playout.describe_cue() == "cued [12], next up [5]"
  _ = playout.put_on_air(12)
  expect playout.describe_cue() == "cued [5], next up [5]"
  expect playout.drain().is_empty()
}

test "the cued clip's mirror comes before a standby" {
  var playout = show_with_standbys([12])
  for clip in [1, 2] { playout.set_important(clip, true) }
  expect describe(playout.confirm_once()) == "load 1 on 0, load 1 on 2, load 12 on 1, load 2 on 3"
  roll = playout.put_on_air(1)
  expect describe(playout.confirm_once()) == "load 2 on 1"
  playout.report_on_air([])
  for sent in [roll.main, roll.mirror else panic("1 is mirrored")] {
    playout.report_finished(sent.ticket)
  }

  expect describe(playout.confirm_once()) == "load 12 on 0, load 3 on 2"
}

test "with two channels, a standby comes before the cued clip's mirror" {
  var playout = show_of(3, [1, 2])
  playout.set_important(1, true)
  playout.set_standby(3, true)
  expect describe(playout.drain()) == "load 1 on 0, load 3 on 1"
}

test "a standby that's given up pushes out nothing until it's cued" {
  var playout = show_with_standbys([12])
  loads = playout.answer_until_idle(load => load.clip == 12)
  expect loads.filter(load => load.clip == 12).map(load => load.channel) == [2, 3, 1]
  expect playout.shown_as(:failed) == [12]
  expect playout.describe_ready() == "1 on 0, 2 on 3, 3 on 2, 4 on 1"

  playout.cue(12)
  expect describe(playout.confirm_once()) == "load 12 on 1"
  playout.remove_clip(12)
  expect playout.describe_cue() == "cued [1], next up [1]"
  playout.insert_clip(11, plain_clip(12))
  expect not playout.status(12).is_standby
}

fn Playout.is_same_as(self, other: Playout) -> Bool {
  @order == other.order and @channels == other.channels and @last_ticket == other.last_ticket
}

test "take covers a late recording with a standby, and then plays the recording" {
  var playout = show_with_standbys([12])
  for clip in 1..=4 { playout.report_media(clip, :recording(20)) }
  expect describe(playout.confirm_once()) == "load 1 on 0, load 12 on 2, load 2 on 1, load 3 on 3"
  expect describe([playout.take().main]) == "play 12 on 2"
  playout.report_on_air([2])
  expect playout.describe_cue() == "cued [1], next up [1]"
  expect describe(playout.confirm_once()) == "load 12 on 3"

  playout.report_media(1, :recording(50))
  expect describe([playout.take().main]) == "play 1 on 0"
  expect playout.describe_cue() == "cued [2], next up [2]"
}

test "take plays no clip but the cued one or a standby, and otherwise changes nothing" {
  var playout = show_with_standbys([11, 12])
  playout.cue(12)
  loads = playout.drain()
  for load in loads.filter(load => load.clip <= 2) { playout.report_loaded(load.ticket) }
  expect playout.describe_ready() == "1 on 2, 2 on 3"
  before = playout
  expect playout.take() fails :nothing_ready
  expect playout.is_same_as(before)

  var empty = show_of(0)
  expect empty.take() fails :nothing_ready
}

test "take plays the first standby that's ready, and leaves one that isn't cued" {
  var playout = show_with_standbys([12, 11, 10])
  playout.report_media(10, :recording(20))
  playout.cue(10)
  _ = playout.confirm_once()
  expect playout.take().main.clip == 11
  expect playout.take().main.clip == 12
  expect playout.describe_cue() == "cued [10], next up [1]"
}

test "take starts a standby's mirror too, even when the show has run out" {
  var playout = show_of(1)
  playout.set_important(1, true)
  playout.set_standby(1, true)
  _ = playout.confirm_once()
  expect playout.describe_cue() == "cued [], next up []"
  var played = copy playout
  roll = playout.take()
  expect roll.mirror is not none and roll == played.play(1) and playout.is_same_as(played)
}

fn describe_frames(sent: [Instruction]) -> Text {
  sent.map(each => "{describe([each])} at {each.start_frame}").join(", ")
}

test "a clip is loaded, played and released at its start frame, and keeps it" {
  var playout = show_of(6)
  playout.set_start_frame(2, 120)
  expect describe_frames(playout.confirm_once())
    == "load 1 on 0 at 0, load 2 on 2 at 120, load 3 on 1 at 0, load 4 on 3 at 0"
  roll = playout.play(2)
  expect describe_frames([roll.main]) == "play 2 on 2 at 120"
  expect playout.clip_statuses().map(status => status.start_frame) == [0, 120, 0, 0, 0, 0]

  for clip in [5, 6] { playout.remove_clip(clip) }
  playout.report_finished(roll.main.ticket)
  expect describe_frames(playout.confirm_once()) == "release 2 on 2 at 120"
}

test "a new start frame needs a new load, and the same one changes nothing" {
  var playout = show_of(6)
  _ = playout.confirm_once()
  playout.set_start_frame(2, 120)
  expect playout.status(2).readiness == :waiting
  expect playout.play(2) fails :not_ready
  expect describe_frames(playout.confirm_once()) == "load 2 on 2 at 120"

  before = playout
  for (clip, frame) in [(2, 120), (1, 0)] { playout.set_start_frame(clip, frame) }
  expect playout.is_same_as(before)
  expect playout.status(2).readiness is :ready(_) and playout.drain().is_empty()
}

test "answers to a clip's earlier loads are ignored, even once its start frame is put back" {
  var playout = show_of(6)
  _ = playout.drain()
  for (start_frame, ticket) in [(30, 5), (0, 6)] {
    playout.set_start_frame(1, start_frame)
    expect playout.drain()
      == [Instruction { action: :load, channel: 0, clip: 1, ticket, start_frame }]
  }

  for ticket in [1, 5] { playout.report_loaded(ticket) }
  expect playout.status(1).readiness == :loading(0)
  playout.report_loaded(6)
  expect playout.status(1).readiness is :ready(_)
}

test "a late answer about the old start frame neither readies a clip nor counts against it" {
  var playout = show_of(1)
  ticket = playout.drain()[0].ticket
  playout.set_start_frame(1, 30)
  if each(true, false) { playout.report_loaded(ticket) } else { playout.report_failed(ticket) }
  expect playout.status(1).readiness == :waiting
}

test "a mirror is loaded again at the new start frame too" {
  var playout = show_of(6)
  playout.set_important(1, true)
  _ = playout.confirm_once()
  playout.set_start_frame(1, 40)
  expect describe_frames(playout.confirm_once()) == "load 1 on 0 at 40, load 1 on 2 at 40"
  expect playout.play(1).mirror?.start_frame == 40
}

test "a clip that's playing plays on, and its new start frame is for its next load" {
  var playout = show_of(6)
  _ = playout.confirm_once()
  _ = playout.put_on_air(1)
  playout.set_start_frame(1, 75)
  expect playout.status(1).is_playing and playout.drain().is_empty()
  playout.cue(1)
  expect describe_frames(playout.confirm_once()) == "load 1 on 3 at 75"
  expect playout.status(4).readiness == :waiting
}

test "a copy at the old start frame is kept while it's on air, and is released at that frame" {
  var playout = show_of(1)
  playout.set_start_frame(1, 10)
  _ = playout.confirm_once()
  playout.report_on_air([0])
  playout.set_start_frame(1, 20)
  expect playout.play(1) fails :not_ready
  expect describe_frames(playout.confirm_once()) == "load 1 on 1 at 20"
  playout.report_on_air([])
  expect describe_frames(playout.confirm_once()) == "release 1 on 0 at 10"
}

test "take plays a standby from its start frame while the cued clip is loaded again" {
  var playout = show_of(6)
  playout.set_standby(6, true)
  playout.set_start_frame(6, 25)
  _ = playout.confirm_once()
  playout.set_start_frame(1, 10)
  expect describe_frames(playout.drain()) == "load 1 on 0 at 10"
  expect describe_frames([playout.take().main]) == "play 6 on 2 at 25"
  expect playout.status(1).is_cued
}

test "a clip that failed at one start frame is tried again at another" {
  var playout = show_of(6)
  playout.set_start_frame(2, 9000)
  loads = playout.answer_until_idle(load => load.start_frame == 9000)
  expect loads.filter(load => load.clip == 2).map(load => load.channel) == [2, 3, 1]
  expect playout.shown_as(:failed) == [2]
  playout.set_start_frame(2, 9000)
  expect playout.shown_as(:failed) == [2] and playout.drain().is_empty()

  expect playout.status(5).readiness == :ready(board.Route { main: 1, mirror: none })
  playout.set_start_frame(2, 90)
  expect describe_frames(playout.confirm_once()) == "load 2 on 1 at 90"
  expect playout.status(2).readiness == :ready(board.Route { main: 1, mirror: none })
}

test "a start frame stays through refusals and moves, and goes when its clip is removed" {
  var playout = show_of(6)
  playout.set_start_frame(6, 10)
  expect playout.set_start_frame(6, -1) fails :bad_frame_count
  expect playout.set_start_frame(99, 0) fails :unknown_clip
  playout.move_clip(6, 0)
  expect describe_frames(playout.confirm_once().first_items(1)) == "load 6 on 0 at 10"
  playout.remove_clip(6)
  playout.insert_clip(0, plain_clip(6))
  expect describe_frames(playout.confirm_once()) == "load 6 on 0 at 0"
}

test "a recording needs the margin ahead of its start frame" {
  var playout = show_of(1)
  playout.set_start_frame(1, 100)
  playout.report_media(1, :recording(101))
  expect describe_frames(playout.confirm_once()) == "load 1 on 0 at 100"
  playout.report_media(1, :recording(each(1, 50, 100, 101, 149)))
  expect playout.status(1).readiness == :needs_frames
  expect playout.play(1) fails :not_ready
  expect playout.take() fails :nothing_ready

  playout.report_media(1, each(Media.recording(150), :complete))
  expect playout.take().main.start_frame == 100
  expect not playout.status(1).is_running_short
}

test "take passes over a cued clip and a standby that are too short for their start frames" {
  var playout = show_with_standbys([11, 12])
  for clip in [1, 11, 12] { playout.report_media(clip, :recording(60)) }
  for (clip, frame) in [(1, 11), (11, 11), (12, 10)] { playout.set_start_frame(clip, frame) }
  _ = playout.confirm_once()
  expect describe_frames([playout.take().main]) == "play 12 on 1 at 10"
}

test "the warning about a recording counts from the frame that its playing copy started at" {
  var playout = show_of(1)
  playout.report_media(1, :recording(160))
  playout.set_start_frame(1, 100)
  ticket = playout.confirm_once()[0].ticket
  _ = playout.play(1)
  playout.set_start_frame(1, each(0, 100, 9000))
  playout.report_played(ticket, 10)
  expect not playout.status(1).is_running_short
  playout.report_played(ticket, 11)
  expect playout.status(1).is_running_short
}

test "a recording that failed is tried again once it's the margin past its start frame" {
  var playout = show_of(1, [1]), loaded_at = List<Int>()
  playout.set_start_frame(1, 100)
  for frames in [1, 50, 100, 101, 149, 150, 151] {
    playout.report_media(1, :recording(frames))
    if not playout.answer_until_idle(_ => true).is_empty() { loaded_at.push(frames) }
  }

  expect loaded_at == [101, 150]
}

test "the largest start frame is accepted, and overflows nothing" {
  var playout = show_of(1)
  playout.set_start_frame(1, Int.max_value())
  ticket = playout.confirm_once()[0].ticket
  playout.report_media(1, :recording(Int.max_value()))
  expect playout.status(1).readiness == :needs_frames

  playout.report_media(1, :complete)
  expect playout.play(1).main.start_frame == Int.max_value()
  playout.report_played(ticket, Int.max_value())
  playout.report_media(1, :recording(0))
  expect playout.status(1).is_running_short
}

test "after a storage outage, cueing one failed clip brings the whole show back" {
  var playout = show_with_standbys([12])
  expect playout.answer_until_idle(_ => true).size == 48
  playout.cue(1)
  expect playout.shown_as(:waiting).size == 12
  expect playout.failing_channels() == [0, 1, 2, 3]

  _ = playout.confirm_once()
  expect playout.describe_ready() == "1 on 0, 2 on 1, 3 on 3, 12 on 2"
  expect playout.failing_channels() == []
  for clip in [1, 2] { expect playout.take().main.clip == clip }
}

test "cueing a ready clip leaves the failed ones, and cueing one of those forgets them all" {
  var playout = show_of(6)
  _ = playout.answer_until_idle(load => load.clip is 2 | 3)
  expect playout.shown_as(:failed) == [2, 3]
  playout.cue(4)
  expect playout.shown_as(:failed) == [2, 3] and playout.drain().is_empty()

  playout.cue(2)
  expect playout.shown_as(:waiting) == [2, 3]
  for clip in [1, 4, 5, 6] { expect playout.status(clip).readiness is :ready(_) }
}

test "cueing a clip that's retrying forgets only its own failures" {
  var playout = show_with_channel_3_dead()
  playout.cue(8)
  expect playout.shown_as(:retrying) == [4, 5, 6, 7, 9, 10, 11, 12]
}

test "cueing a clip that's given up but is loading again forgets only its own failures" {
  var playout = show_of(2, [1, 2, 3])
  playout.report_on_air([2])
  _ = playout.answer_until_idle(_ => true)
  playout.report_on_air([])
  expect describe(playout.drain()) == "load 1 on 2"
  playout.cue(1)
  expect playout.shown_as(:failed) == [2]
}

test "a cued recording keeps its load however far its frames fall" {
  (start_frame, at_first, fallen, at_last) = each((0, 100, 0, 100), (125, 200, 100, 175))
  var playout = show_of(5)
  playout.report_media(1, :recording(at_first))
  playout.set_start_frame(1, start_frame)
  playout.cue(1)
  _ = playout.confirm_once()
  playout.report_media(1, :recording(fallen))
  expect playout.drain().is_empty() and playout.status(1).readiness == :needs_frames
  playout.report_media(1, :recording(at_last))
  expect describe([playout.take().main]) == "play 1 on 0"
}

test "a recording's mirror keeps its turn through a fall, and so does a standby or a later clip" {
  var playout = show_of(9)
  clip = each(1, 2)
  playout.set_important(clip, true)
  playout.set_standby(clip, each(false, true))
  _ = if each(false, true) { playout.confirm_once() } else { playout.drain() }
  playout.report_media(clip, :recording(0))
  expect playout.drain().is_empty()
}

test "a recording whose frames have fallen still gives way in its turn, and gets no new load" {
  var playout = show_of(3)
  playout.set_important(3, true)
  expect describe(playout.confirm_once()) == "load 1 on 0, load 2 on 2, load 3 on 1, load 3 on 3"
  playout.report_media(3, :recording(0))
  playout.insert_clip(1, plain_clip(9))
  expect describe(playout.confirm_once()) == "load 9 on 3"
  playout.remove_clip(9)
  expect describe(playout.confirm_once()) == "release 9 on 3"
  playout.report_media(3, :recording(1))
  expect describe(playout.confirm_once()) == "load 3 on 3"
}

test "with two channels, a recording whose frames have fallen causes no wasted load" {
  var playout = show_of(3, [1, 2])
  playout.set_important(1, true)
  fallen = each(2, 3)
  playout.report_media(fallen, :recording(0))
  expect playout.drain_without_waste(fallen, [2, 3]).all(sent => sent.clip != fallen)
}

test "a replay isn't loaded until its start frame is recorded, and leaves the standby alone" {
  var playout = show_of(6)
  playout.set_standby(6, true)
  _ = playout.confirm_once()
  _ = playout.put_on_air(1)
  playout.insert_clip(1, Clip { ..plain_clip(7), media: :recording(10) })
  playout.set_start_frame(7, 125)
  playout.cue(7)
  for frames in [10, 125] {
    playout.report_media(7, :recording(frames))
    expect playout.drain().is_empty() and playout.status(7).readiness == :waiting
    expect playout.describe_ready() == "2 on 1, 3 on 3, 6 on 2"
  }

  playout.report_media(7, :recording(126))
  expect describe(playout.confirm_once()) == "load 7 on 3"
  expect playout.status(7).readiness == :needs_frames
  expect describe([playout.take().main]) == "play 6 on 2"
}

test "a standby waits for its start frame too, unless it's completed without it" {
  var playout = show_of(1)
  playout.set_standby(1, true)
  playout.set_start_frame(1, 125)
  playout.report_media(1, :recording(125))
  expect playout.drain().is_empty()
  playout.report_media(1, each(Media.recording(126), :complete))
  expect describe_frames(playout.drain()) == "load 1 on 0 at 125"
}

test "a recording is tried again if its loads fail just after it gets the margin" {
  var playout = show_of(1)
  playout.set_important(1, true)
  _ = playout.confirm_once()
  _ = playout.put_on_air(1)
  playout.insert_clip(1, Clip { id: 2, media: :recording(130), is_important: true })
  playout.set_start_frame(2, 125)
  expect playout.drain().map(load => (load.ticket, load.channel)) == [(3, 1), (4, 3)]
  playout.report_media(2, :recording(175))
  for ticket in [3, 4] { playout.report_failed(ticket) }
  expect playout.status(2).readiness == :waiting

  _ = playout.confirm_once()
  roll = playout.take()
  expect roll.mirror is some(mirror) and describe([roll.main, mirror]) == "play 2 on 1, play 2 on 3"
}

// Clip 1 has 20 frames, and ticket 1 is loading it on channel 3, which is the only one that's free.
fn show_loading_a_recording() -> Playout {
  var playout = show_of(1)
  playout.report_media(1, :recording(20))
  playout.report_on_air([0, 1, 2])
  expect playout.drain().map(load => (load.ticket, load.channel)) == [(1, 3)]
  playout
}

test "a recording is tried once more if its load fails just after it's completed" {
  var playout = show_loading_a_recording()
  playout.report_media(1, :complete)
  playout.report_failed(1)
  expect playout.drain().map(load => (load.ticket, load.channel)) == [(2, 3)]
  playout.report_failed(2)
  expect playout.status(1).readiness == :retrying
  expect describe(playout.drain()) == "release 1 on 3"
}

test "a failure that's kept off a recording's record still counts against the channel" {
  var playout = show_loading_a_recording()
  playout.report_media(1, :recording(50))
  playout.report_failed(1)
  expect describe(playout.drain()) == "load 1 on 3"
  playout.report_media(1, :complete)
  playout.report_failed(2)
  expect describe(playout.drain()) == "load 1 on 3" and playout.failing_channels() == []
  playout.report_failed(3)
  expect playout.failing_channels() == [3]
}

test "a load's failure goes on record if the clip was loaded, or the recording only grew" {
  var playout = show_loading_a_recording()
  match each(0..3) {
    0 => playout.report_media(1, :recording(49))
    1 => {
      playout.report_loaded(1)
      playout.report_media(1, :complete)
    }
    else => {
      playout.report_media(1, :complete)
      playout.report_loaded(1)
    }
  }

  playout.report_failed(1)
  expect playout.status(1).readiness == :retrying
}

test "a channel is failing from a failed play until a later one finishes" {
  var playout = show_of(6)
  _ = playout.confirm_once()
  failed = playout.take().main
  expect describe([failed]) == "play 1 on 0"
  playout.report_failed(failed.ticket)
  playout.report_finished(failed.ticket)
  expect playout.failing_channels() == [0]
  expect playout.status(1).readiness == :waiting and playout.status(2).is_cued

  expect describe(playout.confirm_once()) == "load 5 on 0"
  expect playout.status(5).readiness is :ready(_) and playout.failing_channels() == [0]
  later = playout.play(5).main
  expect playout.failing_channels() == [0]
  playout.report_finished(later.ticket)
  expect playout.failing_channels() == []
}

test "a failed play doesn't count while its channel is offline, or once it has finished" {
  var playout = show_of(6)
  _ = playout.confirm_once()
  ticket = playout.take().main.ticket
  if each(true, false) { playout.report_online(0, false) } else { playout.report_finished(ticket) }
  playout.report_failed(ticket)
  expect playout.failing_channels() == []
  playout.report_online(0, true)
  expect playout.failing_channels() == []
}

test "a mirror's failed play counts too, until its channel is reported offline" {
  var playout = show_of(1)
  playout.set_important(1, true)
  _ = playout.confirm_once()
  roll = playout.take()
  playout.report_failed(roll.mirror?.ticket else panic("1 is mirrored"))
  playout.report_finished(roll.main.ticket)
  playout.report_online(2, true)
  expect playout.failing_channels() == [2]
  playout.report_online(2, false)
  expect playout.failing_channels() == []
}

test "a jump avoids a channel whose play has failed" {
  var playout = show_of(12)
  _ = playout.confirm_once()
  playout.report_failed(playout.take().main.ticket)
  _ = playout.put_on_air(2)
  playout.cue(8)
  expect describe(playout.drain()) == "load 8 on 1, load 9 on 0, load 10 on 3"
}

// Takes all the instructions and confirms each load in order, until there are none.
fn Playout.confirm_until_idle(edit self) { _ = @answer_until_idle(_ => false) }

test "a late report of frames played clears the warning" {
  var playout = show_of(1)
  playout.report_media(1, :recording(100))
  playout.confirm_until_idle()
  ticket = playout.take().main.ticket
  playout.report_played(ticket, 80)
  expect playout.status(1).is_running_short
  playout.report_played(ticket, 10)
  expect not playout.status(1).is_running_short
}

test "after a restart, only the channels that are reported on air are left alone" {
  var playout = show_of(6)
  (on_air, expected) = each<(List<ChannelId>, Str)>(
    ([0, 2], "load 1 on 1, load 2 on 3"),
    ([0], "load 1 on 1, load 2 on 2, load 3 on 3"),
  )

  playout.report_on_air(on_air)
  expect describe(playout.drain()) == expected
}

test "a clip that's playing is cued again if it's moved away and put back" {
  var playout = show_of(3)
  playout.confirm_until_idle()
  expect playout.put_on_air(1).main.channel == 0
  playout.move_clip(1, 2)
  expect playout.status(2).is_cued
  playout.move_clip(1, 0)
  expect playout.status(1).is_cued and playout.status(1).is_playing
  playout.confirm_until_idle()
  expect describe([playout.take().main]) == "play 1 on 3"
}

test "an important clip waits for its mirror until a channel on another server is free" {
  var playout = show_of(3)
  playout.confirm_until_idle()
  playout.remove_clip(2)
  playout.insert_clip(2, Clip { ..plain_clip(4), is_important: true })
  playout.confirm_until_idle()
  expect playout.status(4).readiness == :ready(board.Route { main: 2, mirror: none })
  expect playout.channel_statuses()[3].load is none

  first = playout.take().main
  expect first.clip == 1
  playout.report_finished(first.ticket)
  playout.confirm_until_idle()
  expect playout.status(4).readiness == :ready(board.Route { main: 2, mirror: 0 })
}

test "an early load's failure stays off the record even if the frames fall again" {
  var playout = show_loading_a_recording()
  for frames in [50, 10] { playout.report_media(1, :recording(frames)) }
  playout.report_failed(1)
  expect playout.status(1).readiness == :waiting
  expect playout.drain()
    == [Instruction { action: :load, channel: 3, clip: 1, ticket: 2, start_frame: 0 }]
}

test "a load that's still out when a failed clip is cued goes on record if it fails" {
  var playout = show_of(2)
  playout.report_on_air([1, 3])
  expect playout.drain().map(load => (load.ticket, load.clip, load.channel))
    == [(1, 1, 0), (2, 2, 2)]
  playout.report_failed(1)
  expect playout.drain().map(load => (load.ticket, load.clip, load.channel))
    == [(3, 1, 2), (4, 2, 0)]
  playout.report_failed(3)
  expect playout.status(1).readiness == :failed

  playout.cue(1)
  playout.report_failed(4)
  expect playout.status(1).readiness == :waiting and playout.status(2).readiness == :retrying
}

test "a channel that failed at bad start frames is still failing once they're mended" {
  var playout = show_of(3)
  for clip in 1..=3 { playout.set_start_frame(clip, 9000) }
  playout.report_on_air([0, 1, 2])
  _ = playout.answer_until_idle(_ => true)
  expect playout.shown_as(:retrying) == [1, 2, 3] and playout.failing_channels() == [3]

  for clip in 1..=3 { playout.set_start_frame(clip, 0) }
  expect playout.shown_as(:waiting) == [1, 2, 3] and playout.failing_channels() == [3]
  playout.confirm_until_idle()
  expect playout.describe_ready() == "1 on 3" and playout.failing_channels() == []
}
