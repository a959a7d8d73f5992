import /helpers { plain_clip }

// Makes up every state of two channels in which either one has `held` loaded, each has failures of
// any of `may_have_failed`, either may have played last, and either may be failing. Then it takes
// the instructions, and expects that no channel is sent two.
fn Playout.drain_without_waste(
  edit self,
  held: ClipId?,
  may_have_failed: [ClipId],
) -> List<Instruction> {
  holder = each(0, 1)
  played_last = each<ChannelId?>(none, 0, 1)
  failing = each<ChannelId?>(none, 0, 1)
  for id in 0..2 {
    clip = if id == holder { held } else { none }
    @channels[id] = channels.made_up(
      @channels[id].server,
      clip.map(loaded => Load { clip: loaded, ticket: 0, stage: :loaded }),
      may_have_failed.filter(failed => clip != failed and each(false, true)),
      if failing == id { 3 } else { 0 },
      played_last == id,
    )
  }

  sent = @drain()
  expect Set.of(sent.map(instruction => instruction.channel)).size == sent.size
  sent
}

// The order of loading.

test "the first clips are loaded in order, on alternate servers" {
  var playout = show_of(9)
  expect describe(playout.drain()) == "load 1 on 0, load 2 on 2, load 3 on 1, load 4 on 3"
}

test "a new clip takes the channel of the one that's needed last" {
  var playout = show_of(9)
  _ = playout.drain()
  playout.insert_clip(1, plain_clip(50))
  expect describe(playout.drain()) == "load 50 on 3"
}

// Consecutive clips.

test "a clip keeps its channel until it's both finished and off air" {
  var playout = show_of(2, [1])
  ticket = playout.confirm_once()[0].ticket
  _ = playout.play(1)
  expect playout.drain().is_empty()

  // The director cuts to it, away and back.
  playout.report_on_air([0])
  playout.report_on_air([])
  expect playout.drain().is_empty()
  playout.report_on_air([0])
  playout.report_finished(ticket)
  expect playout.drain().is_empty()
  playout.report_on_air([])
  expect describe(playout.drain()) == "load 2 on 0"
}

test "the next clip avoids the channel that has just played" {
  var playout = show_of(1, [1, 1])
  ticket = playout.confirm_once()[0].ticket
  _ = playout.play(1)
  playout.report_finished(ticket)
  expect describe(playout.drain()) == "release 1 on 0"
  playout.insert_clip(1, plain_clip(2))
  expect describe(playout.drain()) == "load 2 on 1"
}

test "clips that arrive one at a time alternate between two channels" {
  var playout = show_of(0, [1, 1]), played_on = List<ChannelId>()
  for id in 0..4 {
    playout.insert_clip(id, plain_clip(id))
    _ = playout.confirm_once()
    roll = playout.play(id)
    playout.report_finished(roll.main.ticket)
    played_on.push(roll.main.channel)
  }

  expect played_on == [0, 1, 0, 1]
}

test "only the cued clip pushes out a later one to avoid the channel that has just played" {
  var playout = show_of(3, [1, 1, 1])
  _ = playout.confirm_once()
  roll = playout.play(1)
  playout.report_finished(roll.main.ticket)
  (position, expected) = each((1, "load 9 on 2, load 3 on 0"), (2, "load 9 on 0"))
  playout.insert_clip(position, plain_clip(9))
  expect describe(playout.drain()) == expected
}

// Mirrors.

test "an important clip is loaded and played on two servers" {
  var playout = show_of(9)
  playout.set_important(1, true)
  expect describe(playout.confirm_once()) == "load 1 on 0, load 1 on 2, load 2 on 1, load 3 on 3"
  roll = playout.play(1)
  expect roll.mirror is some(mirror) and describe([roll.main, mirror]) == "play 1 on 0, play 1 on 2"

  // The mirror is kept while it plays, though it's off air.
  playout.report_on_air([0])
  expect playout.drain().is_empty()
}

test "whichever copy is loaded first can play without the other" {
  var playout = show_of(1)
  playout.set_important(1, true)
  loaded = playout.drain()[each(0, 1)]
  playout.report_loaded(loaded.ticket)
  expect playout.status(1).readiness == :ready(board.Route { main: loaded.channel, mirror: none })
  expect playout.play(1) == Roll { main: Instruction { ..loaded, action: :play }, mirror: none }
}

test "the copy whose first frame is on air is the main one" {
  var playout = show_of(1)
  playout.set_important(1, true)
  _ = playout.confirm_once()
  playout.report_on_air([2])
  expect playout.play(1).main.channel == 2
}

test "the copy on the channel that has just played is the mirror" {
  var playout = show_of(1, [1, 2, 2])
  _ = playout.confirm_once()
  first = playout.play(1)
  playout.report_finished(first.main.ticket)
  playout.insert_clip(1, Clip { ..plain_clip(2), is_important: true })
  _ = playout.confirm_once()
  expect playout.play(2).mirror?.channel == first.main.channel
}

test "a mirror that's late doesn't let its clip be started a second time" {
  var playout = show_of(1)
  playout.set_important(1, true)
  loads = playout.drain()
  playout.report_loaded(loads[0].ticket)
  _ = playout.play(1)
  playout.report_loaded(loads[1].ticket)
  expect playout.play(1) fails :not_ready
  expect describe(playout.drain()) == "release 1 on 2"
}

test "a clip that's no longer important keeps its mirror until that channel is needed" {
  var playout = show_of(3)
  playout.set_important(1, true)
  _ = playout.confirm_once()
  playout.set_important(1, false)
  expect playout.drain().is_empty()
  expect playout.status(1).readiness == :ready(board.Route { main: 0, mirror: 2 })
  playout.insert_clip(3, plain_clip(4))
  expect describe(playout.drain()) == "load 4 on 2"
}

test "a mirror takes a channel from a later clip on the other server" {
  var playout = show_of(9)
  _ = playout.confirm_once()
  playout.set_important(2, true)
  expect describe(playout.drain()) == "load 2 on 1, load 3 on 3"
}

test "an important clip waits for its mirror until a channel on another server is free" {
  var playout = show_of(3)
  playout.confirm_until_idle()
  playout.remove_clip(2)
  playout.insert_clip(2, Clip { ..plain_clip(4), is_important: true })
  playout.confirm_until_idle()
  expect playout.status(4).readiness == :ready(board.Route { main: 2, mirror: none })
  expect playout.channel_statuses()[3].load is none

  first = playout.take().main
  expect first.clip == 1
  playout.report_finished(first.ticket)
  playout.confirm_until_idle()
  expect playout.status(4).readiness == :ready(board.Route { main: 2, mirror: 0 })
}

test "one server has no mirrors" {
  var playout = show_of(1, [1, 1, 1, 1])
  playout.set_important(1, true)
  expect describe(playout.drain()) == "load 1 on 0"
}

test "with two channels, the next clip comes before a mirror" {
  var playout = show_of(2, [1, 2])
  playout.set_important(1, true)
  expect describe(playout.drain()) == "load 1 on 0, load 2 on 1"
}

test "the cued clip gives up the copy that's still loading, and stays ready" {
  var playout = show_of(1, [1, 2])
  playout.set_important(1, true)
  loaded = each(0, 1)
  playout.report_loaded(playout.drain()[loaded].ticket)
  playout.insert_clip(1, plain_clip(2))
  expect describe(playout.drain()) == "load 2 on {1 - loaded}"
  expect playout.play(1).main.channel == loaded
}

test "with two of four channels online, the next clip comes before a mirror" {
  var playout = show_of(2)
  playout.set_important(1, true)
  for channel in [1, 3] { playout.report_online(channel, false) }
  expect describe(playout.drain()) == "load 1 on 0, load 2 on 2"
}

// Wasted loads, which only two channels are at risk of.

test "with two channels, a clip isn't sent to the one that a retrying clip would then take" {
  var playout = show_of(1, [1, 2])
  playout.report_on_air([1])
  _ = playout.answer_until_idle(_ => true)
  playout.insert_clip(0, plain_clip(2))
  _ = playout.confirm_once()

  // Clip 1 has failed on channel 0, which now holds a skipped clip.
  playout.insert_clip(1, Clip { ..plain_clip(3), is_important: true })
  playout.cue(3)
  playout.report_on_air([])
  expect describe(playout.drain()) == "load 3 on 0, load 1 on 1"
}

test "with two channels, no load is wasted, whatever they hold and whatever has failed" {
  var playout = show_of(4, [1, 2])
  playout.cue(2)
  playout.set_important(each(2, 3), true)
  playout.report_media(2, each(Media.complete, :recording(0)))
  _ = playout.drain_without_waste(each<ClipId?>(none, 1), [3, 4])
}

test "with two channels, a recording whose frames have fallen causes no wasted load" {
  var playout = show_of(3, [1, 2])
  playout.set_important(1, true)
  fallen = each(2, 3)
  playout.report_media(fallen, :recording(0))
  expect playout.drain_without_waste(fallen, [2, 3]).all(sent => sent.clip != fallen)
}
