// The helpers that the tests in calls/ share.

import ./helpers { plain_clip }

const safety_margin = 50
const two_by_two: [ServerId; 4] = [1, 1, 2, 2]

// Making a show.

// A show of the clips 1 to `count`, with nothing on air and nothing loaded.
fn show_of(count: Int, servers: [ServerId] = two_by_two) -> Playout {
  var playout = Playout.new(servers, safety_margin)
  for position in 0..count { playout.insert_clip(position, plain_clip(position + 1)) }
  playout.report_on_air([])
  playout
}

fn show_with_standbys(standbys: [ClipId]) -> Playout {
  var playout = show_of(12)
  for clip in standbys { playout.set_standby(clip, true) }
  playout
}

// Driving it.

// Takes all the instructions, and answers none.
fn Playout.drain(edit self) -> List<Instruction> {
  var sent = List<Instruction>()
  while @next_instruction() is some(instruction) { sent.push(instruction) }
  sent
}

// Takes the instructions and confirms each load, just once. Any that this makes due are left.
fn Playout.confirm_once(edit self) -> List<Instruction> {
  sent = @drain()
  for instruction in sent { @report_loaded(instruction.ticket) }
  sent
}

// Takes all the instructions and answers each load in order, until there are none. Returns the
// loads.
fn Playout.answer_until_idle(edit self, is_bad: fn(Instruction) -> Bool) -> List<Instruction> {
  var loads = List<Instruction>()
  loop {
    sent = @drain()
    if sent.is_empty() { return loads }
    for load in sent.filter(each => each.action == :load) {
      if is_bad(load) { @report_failed(load.ticket) } else { @report_loaded(load.ticket) }
      loads.push(load)
    }
  }
}

// Takes all the instructions and confirms each load in order, until there are none.
fn Playout.confirm_until_idle(edit self) { _ = @answer_until_idle(_ => false) }

// Plays a clip, and cuts to its main channel.
fn Playout.put_on_air(edit self, clip: ClipId) -> Roll {
  roll = @play(clip)
  @report_on_air([roll.main.channel])
  roll
}

// Looking at it.

fn Playout.status(self, clip: ClipId) -> ClipStatus {
  @clip_statuses().first_where(status => status.clip == clip) else panic("no such clip")
}

fn Playout.shown_as(self, readiness: board.Readiness) -> List<ClipId> {
  @clip_statuses().filter(status => status.readiness == readiness).map(status => status.clip)
}

fn Playout.standbys(self) -> List<ClipId> {
  @clip_statuses().filter(status => status.is_standby).map(status => status.clip)
}

fn Playout.failing_channels(self) -> List<ChannelId> {
  statuses = @channel_statuses()
  List.filled_by(statuses.size, id => id).filter(id => statuses[id].is_failing)
}

fn Playout.is_same_as(self, other: Playout) -> Bool {
  @order == other.order and @channels == other.channels and @last_ticket == other.last_ticket
}

fn Playout.describe_ready(self) -> Text {
  @clip_statuses()
    .filter_map(status => {
      :ready(route) = status.readiness else return none
      "{status.clip} on {route.main}"
    })
    .join(", ")
}

fn Playout.describe_cue(self) -> Text {
  statuses = @clip_statuses()
  cued = statuses.filter(status => status.is_cued).map(status => status.clip)
  next_up = statuses.filter(status => status.is_next_up).map(status => status.clip)
  "cued {cued}, next up {next_up}"
}

fn describe(sent: [Instruction]) -> Text {
  sent.map(each => "{each.action.name} {each.clip} on {each.channel}").join(", ")
}

fn describe_frames(sent: [Instruction]) -> Text {
  sent.map(each => "{describe([each])} at {each.start_frame}").join(", ")
}
