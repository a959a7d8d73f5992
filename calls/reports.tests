import /helpers { plain_clip }

// What's on air.

test "nothing is loaded until it's known what's on air" {
  var playout = Playout.new(two_by_two, safety_margin)
  playout.insert_clip(0, plain_clip(1))
  expect playout.drain().is_empty()
  playout.report_on_air([0, 1, 2])
  expect describe(playout.drain()) == "load 1 on 3"
}

test "after a restart, only the channels that are reported on air are left alone" {
  var playout = show_of(6)
  (on_air, expected) = each<(List<ChannelId>, Str)>(
    ([0, 2], "load 1 on 1, load 2 on 3"),
    ([0], "load 1 on 1, load 2 on 2, load 3 on 3"),
  )

  playout.report_on_air(on_air)
  expect describe(playout.drain()) == expected
}

test "channels that don't exist are refused" {
  expect Playout.new([], safety_margin) fails :no_channels
  var playout = show_of(1)
  expect playout.report_on_air([0, each(-1, 4)]) fails :unknown_channel
  expect playout.report_online(each(-1, 4), false) fails :unknown_channel
}

// Confirming a load.

test "a clip is ready once its load is confirmed, and not at 100%" {
  var playout = show_of(1)
  expect playout.status(1).readiness == :waiting
  ticket = playout.drain()[0].ticket
  playout.report_progress(ticket, 100)
  expect playout.report_progress(ticket, each(-1, 101)) fails :bad_percentage
  expect playout.status(1).readiness == :loading(100)
  expect playout.play(1) fails :not_ready

  playout.report_loaded(ticket)
  playout.report_progress(ticket, 50)
  playout.report_finished(ticket)
  expect playout.status(1).readiness is :ready(_)
}

test "a late answer to an earlier load of the same clip on the same channel is ignored" {
  var playout = show_of(2, [1])
  first = playout.drain()[0]
  playout.cue(2)
  _ = playout.drain()
  playout.cue(1)
  latest = playout.drain()[0]

  playout.report_loaded(first.ticket)
  expect playout.status(1).readiness == :loading(0)
  playout.report_loaded(latest.ticket)
  expect playout.status(1).readiness is :ready(_)
}

// Tickets and restarts.

test "a late answer from before a restart doesn't make another clip ready" {
  var earlier = show_of(1)
  late = earlier.drain()[0].ticket

  var playout = Playout.with_first_ticket(two_by_two, safety_margin, 5000)
  playout.insert_clip(0, plain_clip(7))
  playout.report_on_air([])
  _ = playout.drain()
  playout.report_loaded(late)
  expect playout.status(7).readiness == :loading(0)
}

test "tickets count up from the first, and reports about lower ones are ignored" {
  var playout = Playout.with_first_ticket(two_by_two, safety_margin, 5000)
  playout.insert_clip(0, plain_clip(7))
  playout.report_on_air([])
  expect playout.drain().map(load => load.ticket) == [5000]

  lower = each(1, 4999)
  if each(true, false) { playout.report_loaded(lower) } else { playout.report_failed(lower) }
  expect playout.status(7).readiness == :loading(0)
  playout.report_loaded(5000)
  expect playout.status(7).readiness is :ready(_)

  playout.insert_clip(1, plain_clip(8))
  expect playout.drain().map(load => load.ticket) == [5001]
}

test "the first ticket is from 1 to 2^53, and is 1 if it isn't given" {
  bad = each(0, -1, (1 << 53) + 1, Int.min_value(), Int.max_value())
  expect Playout.with_first_ticket(two_by_two, safety_margin, bad) fails :bad_first_ticket
  expect Playout.with_first_ticket(two_by_two, safety_margin, each(1, 1 << 53)) succeeds

  var playout = show_of(2)
  expect playout.drain().map(load => load.ticket) == [1, 2]
}
