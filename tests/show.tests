// Runs random shows on a model of a truck, whose servers answer late and out of order. The model
// keeps its own record of what's really in each channel, and judges the library by that.

import random
import ../board { ChannelStatus, ClipStatus, Route }
import ../channels { Load, Stage }
import ../playout { Instruction, Playout, Roll }
import ../running_order { Clip }

const margin = 3
const clip_ids = 7
const rigs: List<List<Int>> = [[1, 1, 2, 2], [1, 2], [1, 1, 1, 1], [1, 2, 2, 2], [3, 2, 1, 3, 2, 1]]

// What can happen in one step of a show, and its odds against the others.
table Event   | odds: Size | needs_standbys: Bool {
  act_on_clip | 3          | false
  answer      | 3          | false
  play        | 2          | false
  cut         | 1          | false
  set_online  | 1          | false
  send_one    | 1          | false
  send_news   | 3          | false
  send_all    | 1          | false
  mark        | 1          | true
  press_take  | 1          | true
}

const events_with_standbys: List<Event> =
  Event.all.flat_map(event => List.filled(event.odds, event))

const plain_events: List<Event> = events_with_standbys.filter(event => not event.needs_standbys)

type ClipEvent = remove | move | cue | update

type Activity = idle | loading | loaded | playing | ended

// One real channel.
type Deck {
  server: Int,
  // Most of what it's told to do fails.
  is_faulty: Bool = false,
  clip: Int? = none,
  activity: Activity = :idle,
  // Counts the times that its contents have changed, so the model doesn't rely on tickets.
  generation: Int = 0,
  // The latest load that it was sent, unless that has been released.
  last_load: Instruction? = none,
  percent: Int = 0,
  frames_played: Int = 0,
  // Its clip has got the margin, or been completed, since the load was sent.
  has_outgrown_load: Bool = false,
  // The clips that mustn't be tried here for now.
  failures: Set<Int> = Set(),
  failed_loads: Int = 0,
  has_lost_play: Bool = false,
  is_on_air: Bool = false,
  is_online: Bool = true,
}

// An instruction that a server has yet to answer.
type Pending { instruction: Instruction, generation: Int }

type Truck {
  playout: Playout,
  decks: List<Deck>,
  clips: Map<Int, Clip> = Map(),
  pending: List<Pending> = [],
  // Every load so far, since a server may speak of one at any time.
  loads: List<Pending> = [],
  // The running order is split at the show's place.
  passed: List<Int> = [],
  to_come: List<Int> = [],
  // The clip that the director jumped to, which the place follows.
  jump_target: Int? = none,
  // Whether the director marks standbys, and uses take.
  uses_standbys: Bool = false,
  standbys: Set<Int> = Set(),
  cued_standby: Int? = none,
  // Whether the director sets start frames.
  uses_start_frames: Bool = false,
  start_frames: List<Int> = List.filled(clip_ids, 0),
}

fn Truck.new(servers: [Int]) -> Truck {
  var playout = Playout.new(servers, margin)
  playout.report_on_air([])
  Truck { playout, decks: servers.map(server => Deck { server }) }
}

fn Deck.replace(edit self, clip: Int?) {
  @clip = clip
  @activity = if clip is none { :idle } else { :loading }
  @generation += 1
  @percent = 0
  @frames_played = 0
  @has_outgrown_load = false
}

fn Deck.is_preloading(self, clip: Int) -> Bool { @clip == clip and @activity is :loading | :loaded }

fn Deck.is_available(self) -> Bool { @is_online and not @is_on_air and @activity != :playing }

fn Deck.is_failing(self) -> Bool { @failed_loads >= 3 or @has_lost_play }

fn Deck.status(self) -> ChannelStatus {
  stage: Stage = match @activity {
    :loading => :loading(@percent)
    :loaded => :loaded
    :playing => :playing(@frames_played)
    :idle | :ended => :spent
  }

  load = @last_load.map(sent => Load {
    clip: sent.clip,
    ticket: sent.ticket,
    stage,
    start_frame: sent.start_frame,
  })

  ChannelStatus { is_online: @is_online, is_on_air: @is_on_air, load, is_failing: @is_failing() }
}

fn Truck.is_long_enough(self, clip: Clip) -> Bool {
  not (clip.media is :recording(frames) and frames - @start_frames[clip.id] < margin)
}

fn Truck.has_start_frame(self, clip: Clip) -> Bool {
  not (clip.media is :recording(frames) and @start_frames[clip.id] >= frames)
}

fn Truck.send(edit self, instruction: Instruction) {
  if instruction.action == :load {
    expect @wanted().has(instruction.clip)
    expect @has_start_frame(@clips[instruction.clip])
    @expect_fair_load(instruction)
    @expect_no_needless_wait(instruction)
  }

  if instruction.action == :play { expect @is_long_enough(@clips[instruction.clip]) }
  if instruction.action != :release {
    expect instruction.start_frame == @start_frames[instruction.clip]
  }

  edit deck = @decks[instruction.channel]
  expect deck.is_online
  match instruction.action {
    :load => {
      expect deck.is_available()
      expect not deck.failures.has(instruction.clip)
      deck.replace(instruction.clip)
      deck.last_load = instruction
      @loads.push(Pending { instruction, generation: deck.generation })
    }
    :play => {
      expect deck.last_load == Instruction { ..instruction, action: :load }
      expect deck.clip == instruction.clip and deck.activity == :loaded
      deck.activity = :playing
    }
    :release => {
      expect deck.is_available()
      expect deck.activity is :idle | :ended
      expect deck.last_load == Instruction { ..instruction, action: :load }
      deck.replace(none)
      deck.last_load = none
      return
    }
  }

  @pending.push(Pending { instruction, generation: deck.generation })
}

// A clip only takes a copy that's wanted if it comes first, and is cued or not given up. That goes
// for a mirror too, while three channels are online.
fn Truck.expect_fair_load(self, load: Instruction) {
  wanted = @wanted()
  for position, other in wanted {
    if not @decks[load.channel].is_preloading(other) { continue }
    wants_mirror = @clips[other].is_important and @decks.count(deck => deck.is_online) >= 3
    if @decks.count(deck => deck.is_preloading(other)) > 1 and not wants_mirror { continue }

    expect wanted[..position].has(load.clip)
    expect @cued() == load.clip or not @is_given_up(load.clip)
  }
}

// The cued clip only goes to a failing channel if every one that could take it is failing.
fn Truck.expect_no_needless_wait(self, load: Instruction) {
  if @cued() != load.clip or not @decks[load.channel].is_failing() { return }

  used_servers = @decks.filter(deck => deck.is_preloading(load.clip)).map(deck => deck.server)
  for deck in @decks {
    if deck.is_failing() or used_servers.has(deck.server) { continue }
    expect not deck.is_available() or deck.failures.has(load.clip)
  }
}

fn Truck.answer(edit self, pending: Pending, has_worked: Bool) {
  instruction = pending.instruction
  edit deck = @decks[instruction.channel]
  is_current = deck.generation == pending.generation
  if not has_worked {
    @playout.report_failed(instruction.ticket)
    if is_current and deck.is_preloading(instruction.clip) {
      if deck.activity == :loaded or not deck.has_outgrown_load {
        deck.failures.add(instruction.clip)
      }

      deck.failed_loads += 1
    }

    if is_current and deck.activity == :playing and deck.is_online { deck.has_lost_play = true }
    if is_current { deck.replace(none) }
  } else if instruction.action == :load {
    @playout.report_loaded(instruction.ticket)
    if is_current and deck.activity == :loading {
      deck.activity = :loaded
      deck.failed_loads = 0
    }
  } else {
    @playout.report_finished(instruction.ticket)
    if is_current and deck.activity == :playing {
      deck.activity = :ended
      deck.has_lost_play = false
    }
  }
}

fn Truck.answer_any(edit self, edit rng: random.Rng) {
  if @pending.is_empty() { return }

  pending = @pending.remove(rng.below(@pending.size))
  failures_in_12 = if @decks[pending.instruction.channel].is_faulty { 10 } else { 1 }
  @answer(pending, rng.below(12) >= failures_in_12)
}

// Reports on a load or a play that's under way, or on a recent load that may be over by now.
fn Truck.send_news(edit self, edit rng: random.Rng) {
  subjects = if rng.below(2) == 0 { @pending[..] } else { @loads.last_items(2 * @decks.size) }
  about = rng.choice(subjects) else return
  edit deck = @decks[about.instruction.channel]
  is_current = deck.generation == about.generation
  match rng.below(7) {
    0..=2 => {
      percent = rng.below(101)
      @playout.report_progress(about.instruction.ticket, percent)
      if is_current and deck.activity == :loading { deck.percent = percent }
    }
    3..=5 => {
      frames = rng.below(margin + 2)
      @playout.report_played(about.instruction.ticket, frames)
      if is_current and deck.activity == :playing { deck.frames_played = frames }
    }
    else => {
      var stray = copy about
      if rng.below(2) == 0 { stray.instruction.action = :play }
      @answer(stray, rng.below(3) > 0)
    }
  }
}

fn Truck.has_failed(self, clip: Int) -> Bool { @decks.any(deck => deck.failures.has(clip)) }

fn Truck.is_given_up(self, clip: Int) -> Bool {
  servers = Set.of(@decks.filter(deck => deck.failures.has(clip)).map(deck => deck.server))
  untried = @decks.count(deck => deck.is_online and not deck.failures.has(clip))
  servers.size >= 2 or (servers.size == 1 and untried == 0)
}

fn Truck.forgive(edit self, clip: Int) {
  for edit deck in @decks { _ = deck.failures.swap_remove(clip) }
}

fn Truck.order(self) -> List<Int> { @passed + @to_come }

fn Truck.next_up(self) -> Int? { @to_come.first_where(clip => not @standbys.has(clip)) }

fn Truck.cued(self) -> Int? { @cued_standby else @next_up() }

fn Truck.standbys_in_order(self) -> List<Int> { @order().filter(clip => @standbys.has(clip)) }

// The clips that should have channels, with the most urgent first.
fn Truck.wanted(self) -> List<Int> {
  var wanted = [@cued(), @next_up()].filter_map(clip => clip)
  wanted.dedup()
  for clip in @standbys_in_order() + @to_come { wanted.push_unique(clip) }
  wanted
}

fn Truck.is_ready(self, clip: Int) -> Bool {
  @is_long_enough(@clips[clip])
    and @decks.any(deck => deck.clip == clip and deck.activity == :loaded)
}

fn Truck.jump_to(edit self, clip: Int) {
  if @standbys.has(clip) {
    @cued_standby = clip
    return
  }

  @split_at(clip)
  @jump_target = clip
  @cued_standby = none
}

fn Truck.split_at(edit self, clip: Int) {
  @passed = @order()
  position = @passed.find(clip) else panic("the clip is in the running order")
  @to_come = @passed.split_off(position)
}

fn Truck.take_out(edit self, clip: Int) {
  @passed.retain(other => other != clip)
  @to_come.retain(other => other != clip)
}

fn Truck.put_in(edit self, clip: Int, position: Int) {
  if position < @passed.size {
    @passed.insert(position, clip)
  } else {
    @to_come.insert(position - @passed.size, clip)
  }

  if @jump_target is some(target) { @split_at(target) }
}

// Inserts a random clip. If it's already there, it's removed, moved, cued or updated instead.
fn Truck.act_on_clip(edit self, edit rng: random.Rng) {
  clip = Clip {
    id: rng.below(clip_ids),
    media: if rng.below(2) == 0 { :recording(rng.below(2 * margin + 1)) } else { :complete },
    is_important: rng.below(3) == 0,
  }

  if not @clips.has(clip.id) {
    @insert(clip, rng.below(@clips.size + 1))
    return
  }

  match ClipEvent.all[rng.below(ClipEvent.all.size)] {
    :remove => @remove(clip.id)
    :move => @move(clip.id, rng.below(@clips.size))
    :cue => @cue(clip.id)
    :update => @update(clip)
  }
}

fn Truck.insert(edit self, clip: Clip, position: Int) {
  @playout.insert_clip(position, clip)
  @put_in(clip.id, position)
  @clips[clip.id] = clip
}

fn Truck.remove(edit self, id: Int) {
  @playout.remove_clip(id)
  _ = @clips.swap_remove(id)
  @take_out(id)
  _ = @standbys.swap_remove(id)
  @start_frames[id] = 0
  if @jump_target == id { @jump_target = none }
  if @cued_standby == id { @cued_standby = none }
  @forgive(id)
  for edit deck in @decks {
    if deck.is_preloading(id) { deck.replace(none) }

    // One that's playing plays on, but is no longer that entry of the running order.
    if deck.clip == id { deck.clip = none }
  }
}

fn Truck.move(edit self, id: Int, position: Int) {
  @playout.move_clip(id, position)
  if @order()[position] == id { return }
  @take_out(id)
  @put_in(id, position)
}

fn Truck.cue(edit self, id: Int) {
  @playout.cue(id)
  @jump_to(id)
  if @is_given_up(id) and not @decks.any(deck => deck.is_preloading(id)) {
    for other in 0..clip_ids { @forgive(other) }
  }

  @forgive(id)
}

// Reports the clip's media, and sets its importance.
fn Truck.update(edit self, clip: Clip) {
  @playout.report_media(clip.id, clip.media)
  @playout.set_important(clip.id, clip.is_important)
  was = replace(edit @clips[clip.id], clip)
  gets_margin = @is_long_enough(clip) and not @is_long_enough(was)
  if gets_margin or (clip.media == :complete and was.media != :complete) {
    @forgive(clip.id)
    for edit deck in @decks {
      if deck.is_preloading(clip.id) { deck.has_outgrown_load = true }
    }
  }
}

fn Truck.mark(edit self, clip: Int, is_standby: Bool) {
  if not @clips.has(clip) {
    expect @playout.set_standby(clip, is_standby) fails :unknown_clip
    return
  }

  @playout.set_standby(clip, is_standby)
  was_jumped_to = (@cued_standby else @jump_target) == clip
  if is_standby {
    @standbys.add(clip)
    if @jump_target == clip { @jump_target = none }
  } else {
    _ = @standbys.swap_remove(clip)
  }

  if was_jumped_to { @jump_to(clip) }
}

fn Truck.set_start_frame(edit self, clip: Int, frame: Int) {
  if not @clips.has(clip) {
    expect @playout.set_start_frame(clip, frame) fails :unknown_clip
    return
  }

  if frame < 0 {
    expect @playout.set_start_frame(clip, frame) fails :bad_frame_count
    return
  }

  @playout.set_start_frame(clip, frame)
  if frame == @start_frames[clip] { return }

  @start_frames[clip] = frame
  @forgive(clip)
  for edit deck in @decks {
    if deck.is_preloading(clip) { deck.replace(none) }
  }
}

fn Truck.press_take(edit self) {
  choices = [@cued()].filter_map(clip => clip) + @standbys_in_order()
  clip = choices.first_where(each => @is_ready(each)) else {
    expect @playout.take() fails :nothing_ready
    return
  }

  shown = @playout.clip_statuses()
  roll = @playout.take()
  @start(clip, roll, shown)
}

// Carries out a play. `shown` is the board from just before it.
fn Truck.start(edit self, clip: Int, roll: Roll, shown: [ClipStatus]) {
  expect roll.main.clip == clip
  expect shown.first_where(status => status.clip == clip)?.readiness
    == :ready(Route { main: roll.main.channel, mirror: roll.mirror?.channel })

  if not @standbys.has(clip) {
    @split_at(clip)
    @passed.push(@to_come.remove(0))
    @jump_target = none
    @cued_standby = none
  }

  if @cued_standby == clip { @cued_standby = none }
  @forgive(clip)
  @send(roll.main)
  if roll.mirror is some(mirror) {
    expect @decks[mirror.channel].server != @decks[roll.main.channel].server
    @send(mirror)
  }

  expect not @decks.any(deck => deck.clip == clip and deck.activity == :loaded)

  // A mirror that's still loading is too late.
  for edit deck in @decks {
    if deck.is_preloading(clip) { deck.replace(none) }
  }
}

// Asks for the cued clip or a random one, which may not be ready.
fn Truck.play_any(edit self, edit rng: random.Rng) {
  clip = if @cued() is some(id) and rng.below(2) == 0 { id } else { rng.below(clip_ids) }
  shown = @playout.clip_statuses()
  roll = @playout.play(clip) catch _ { return }
  @start(clip, roll, shown)
}

fn Truck.cut_to(edit self, on_air: [Int]) {
  @playout.report_on_air(on_air)
  for id in 0..@decks.size { @decks[id].is_on_air = on_air.has(id) }
}

fn Truck.set_online(edit self, id: Int, is_online: Bool) {
  @playout.report_online(id, is_online)
  edit deck = @decks[id]
  deck.is_online = is_online
  if is_online { return }

  deck.failures = Set()
  deck.failed_loads = 0
  deck.has_lost_play = false
  if deck.activity != :playing { deck.replace(none) }
}

fn Truck.step(edit self, edit rng: random.Rng) {
  if @uses_start_frames and rng.below(8) == 0 {
    @set_start_frame(rng.below(clip_ids), rng.below(margin + 2) - 1)
    return
  }

  events = if @uses_standbys { events_with_standbys[..] } else { plain_events[..] }
  match events[rng.below(events.size)] {
    :act_on_clip => @act_on_clip(edit rng)
    :answer => @answer_any(edit rng)
    :play => @play_any(edit rng)
    :cut => @cut_to(List.filled_by(rng.below(3), _ => rng.below(@decks.size)))
    :set_online => @set_online(rng.below(@decks.size), rng.below(6) > 0)
    :send_one => if @playout.next_instruction() is some(instruction) { @send(instruction) }
    :send_news => @send_news(edit rng)
    :send_all => {
      @send_all()
      @expect_good_plan()
    }
    :mark => @mark(rng.below(clip_ids), rng.below(2) == 0)
    :press_take => @press_take()
  }
}

fn Truck.send_all(edit self) {
  var used = Set<Int>()
  while @playout.next_instruction() is some(instruction) {
    // With no news in between, a second instruction would mean that the first was wasted.
    expect not used.has(instruction.channel)
    used.add(instruction.channel)
    @send(instruction)
  }
}

fn Truck.expect_true_board(self) {
  expect @playout.channel_statuses() == @decks.map(deck => deck.status())

  statuses = @playout.clip_statuses()
  expect statuses.map(status => status.clip) == @order()
  for status in statuses {
    expect status.is_cued == (@cued() == status.clip)
    expect status.is_next_up == (@next_up() == status.clip)
    expect status.is_standby == @standbys.has(status.clip)
    expect status.start_frame == @start_frames[status.clip]
    activities = @decks.filter(deck => deck.clip == status.clip).map(deck => deck.activity)
    expect (status.readiness is :ready(_)) == @is_ready(status.clip)
    expect status.is_playing == activities.has(:playing)
    expect status.is_running_short == @is_running_short(status.clip)
    @expect_true_readiness(status)
  }
}

fn Truck.is_running_short(self, clip: Int) -> Bool {
  :recording(frames) = @clips[clip].media else return false
  @decks.any(deck => {
    load = deck.last_load else return false
    frames_ahead = frames - load.start_frame - deck.frames_played
    deck.clip == clip and deck.activity == :playing and frames_ahead < margin
  })
}

fn Truck.expect_true_readiness(self, status: ClipStatus) {
  copies = @decks.filter(deck => deck.is_preloading(status.clip))
  loaded = copies.count(deck => deck.activity == :loaded)
  match status.readiness {
    :waiting => expect copies.is_empty() and not @has_failed(status.clip)
    :retrying =>
      expect copies.is_empty() and @has_failed(status.clip) and not @is_given_up(status.clip)
    :failed => expect copies.is_empty() and @is_given_up(status.clip)
    :loading(percent) => expect loaded == 0 and copies.any(deck => deck.percent == percent)
    :needs_frames => expect loaded > 0
    :ready(route) => {
      expect loaded == if route.mirror is none { 1 } else { 2 }
      for id in [route.main, route.mirror else route.main] {
        expect @decks[id].clip == status.clip and @decks[id].activity == :loaded
      }
    }
  }
}

// No clip goes without a copy while a channel that it could use is idle or holds a later clip.
fn Truck.expect_good_plan(self) {
  expect not @decks.any(deck => deck.is_available() and deck.activity == :ended)

  wanted = @wanted()
  var spare = @decks.filter(deck => deck.is_available())
  for id in wanted {
    clip = @clips[id]
    spare.retain(deck => not deck.is_preloading(clip.id))
    if not @has_start_frame(clip) { continue }

    // Until it's cued, a clip that's given up only takes a channel that no wanted clip is on.
    var usable = spare.filter(deck => not deck.failures.has(clip.id))
    if @is_given_up(clip.id) and @cued() != id {
      usable.retain(deck => not wanted.any(other => deck.is_preloading(other)))
    }

    copies = @decks.filter(deck => deck.is_preloading(clip.id))
    if copies.is_empty() { expect usable.is_empty() }
    if copies is [only] and clip.is_important and @decks.count(deck => deck.is_online) >= 3 {
      expect usable.all(deck => deck.server == only.server)
    }
  }
}

test "a random show breaks no rule" (seed: u64) {
  var rng = random.new(seed)
  for servers in rigs {
    var truck = Truck.new(servers)
    for _ in 0..500 {
      truck.step(edit rng)
      truck.expect_true_board()
    }
  }
}

// It's kept busy with loads and their answers, so that failures mount up before they're forgotten.
fn Truck.step_busily(edit self, edit rng: random.Rng) {
  @step(edit rng)
  @expect_true_board()
  @send_all()
  @expect_good_plan()
  @answer_any(edit rng)
  @expect_true_board()
}

test "a random show on faulty channels breaks no rule" (seed: u64) {
  var rng = random.new(seed)
  for servers in rigs {
    var truck = Truck.new(servers)
    for edit deck in truck.decks { deck.is_faulty = rng.below(2) == 0 }
    for _ in 0..200 { truck.step_busily(edit rng) }
  }
}

test "a random show with standbys, and with or without start frames, breaks no rule" (seed: u64) {
  uses_start_frames = each(false, true)
  var rng = random.new(seed)
  for servers in rigs {
    var truck = Truck { ..Truck.new(servers), uses_standbys: true, uses_start_frames }
    for _ in 0..300 {
      truck.step(edit rng)
      truck.expect_true_board()
    }

    for edit deck in truck.decks { deck.is_faulty = rng.below(2) == 0 }
    for _ in 0..200 { truck.step_busily(edit rng) }
  }
}

// Otherwise a change to the odds could leave those checks with nothing to look at.
test "random shows reach progress, mirrors and recordings that are caught up with" {
  var rng = random.new(1), truck = Truck.new([1, 1, 2, 2])
  var has_progress = false, has_mirror = false, has_caught_up = false
  for _ in 0..5000 {
    truck.step(edit rng)
    truck.expect_true_board()
    for status in truck.playout.clip_statuses() {
      if status.readiness is :loading(1..=100) { has_progress = true }
      if status.readiness is :ready(route) and route.mirror is not none { has_mirror = true }
      if status.is_running_short and truck.is_long_enough(truck.clips[status.clip]) {
        has_caught_up = true
      }
    }
  }

  expect has_progress and has_mirror and has_caught_up
}

test "random shows on faulty channels reach clips that are retrying and failed" {
  var rng = random.new(1), truck = Truck.new([1, 1, 2, 2])
  for id in [1, 3] { truck.decks[id].is_faulty = true }
  var has_retrying = false, has_failed = false
  for _ in 0..1000 {
    truck.step_busily(edit rng)
    for status in truck.playout.clip_statuses() {
      if status.readiness == :retrying { has_retrying = true }
      if status.readiness == :failed { has_failed = true }
    }
  }

  expect has_retrying and has_failed
}

test "random shows reach standbys that are cued, given up, and ready as they play" {
  var rng = random.new(1), truck = Truck { ..Truck.new([1, 1, 2, 2]), uses_standbys: true }
  for id in [1, 3] { truck.decks[id].is_faulty = true }
  var has_cued = false, has_failed = false, has_reloaded = false
  for _ in 0..1000 {
    truck.step_busily(edit rng)
    for status in truck.playout.clip_statuses().filter(each => each.is_standby) {
      if status.is_cued { has_cued = true }
      if status.readiness == :failed { has_failed = true }
      if status.is_playing and status.readiness is :ready(_) { has_reloaded = true }
    }
  }

  expect has_cued and has_failed and has_reloaded
}

test "random shows reach start frames that hold a recording back, or change as a clip plays" {
  var rng = random.new(1), truck = Truck { ..Truck.new([1, 1, 2, 2]), uses_start_frames: true }
  var has_held_back = false, has_changed = false
  for _ in 0..5000 {
    // A busy truck reports each play finished almost at once, which leaves no time for a change.
    truck.step(edit rng)
    truck.expect_true_board()
    for status in truck.playout.clip_statuses() {
      has_margin = truck.clips[status.clip].media is :recording(frames) and frames >= margin
      if has_margin and status.readiness == :needs_frames { has_held_back = true }
      for deck in truck.decks.filter(each => each.clip == status.clip) {
        if deck.last_load?.start_frame != status.start_frame and deck.activity == :playing {
          has_changed = true
        }
      }
    }
  }

  expect has_held_back and has_changed
}

test "a show that's played in order has every clip ready, mirrored and on another channel" {
  var playout = Playout.new([1, 1, 2, 2], margin), previous = List<Instruction>()
  important_bits = each(0..128)
  clips = List.filled_by(7, id => Clip {
    id,
    media: :complete,
    is_important: ((important_bits >> id) & 1) == 1,
  })

  for position, clip in clips { playout.insert_clip(position, clip) }
  playout.report_on_air([])

  for clip in clips {
    while playout.next_instruction() is some(instruction) {
      playout.report_loaded(instruction.ticket)
    }

    roll = playout.play(clip.id)
    var playing: List<Instruction> = [roll.main]
    if roll.mirror is some(mirror) { playing.push(mirror) }
    expect (playing.size == 2) == clip.is_important
    expect not playing.any(now => previous.any(before => before.channel == now.channel))

    playout.report_on_air([roll.main.channel])
    for instruction in previous { playout.report_finished(instruction.ticket) }
    previous = playing
  }
}
