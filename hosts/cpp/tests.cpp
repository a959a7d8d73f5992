// Makes every call from C++, to check the class and the values that cross to and from the library.
#include <cstdlib>
#include <iostream>

#include "playout.hpp"

#define EXPECT(condition) expect(static_cast<bool>(condition), #condition, __LINE__)

namespace {

using playout::Instruction;
using playout::Playout;

void expect(bool holds, const char* condition, int line) {
  if (holds) return;
  std::cerr << __FILE__ << ":" << line << ": expected " << condition << "\n";
  std::exit(1);
}

template <typename Call>
std::optional<playout_Refusal> refusal_of(Call call) {
  try {
    call();
  } catch (const playout::Refused& refused) {
    return refused.reason;
  }
  return std::nullopt;
}

std::vector<Instruction> drain(Playout& show) {
  std::vector<Instruction> sent;
  while (auto instruction = show.next_instruction()) sent.push_back(*instruction);
  return sent;
}

void settle(Playout& show) {
  for (const Instruction& instruction : drain(show)) show.report_loaded(instruction.ticket);
}

void a_clip_is_loaded_played_and_released() {
  Playout show({1, 1, 2, 2}, 50);
  EXPECT(show.clip_statuses().empty());
  show.insert_clip(0, 7, playout::complete());
  show.report_on_air({0});
  Instruction load = drain(show).at(0);
  EXPECT(load.action == playout_Action_load && load.clip == 7 && load.channel == 1);

  show.report_progress(load.ticket, 40);
  auto readiness = show.clip_statuses().at(0).readiness;
  EXPECT(readiness.kind == playout_Readiness_loading && readiness.loading == 40);
  EXPECT(!show.play(7));

  show.report_loaded(load.ticket);
  auto roll = show.play(7);
  EXPECT(roll && roll->main.action == playout_Action_play && roll->main.channel == 1);
  EXPECT(!roll->mirror);

  show.report_on_air({1});
  show.report_finished(load.ticket);
  EXPECT(drain(show).empty());
  show.report_on_air({});
  EXPECT(drain(show).at(0).action == playout_Action_release);
}

void edits_and_jumps_reach_the_board() {
  Playout show({1, 1, 2, 2}, 50);
  for (int id : {30, 20, 10}) show.insert_clip(0, id, playout::complete());
  show.move_clip(10, 2);
  show.remove_clip(20);
  show.cue(10);
  auto board = show.clip_statuses();
  EXPECT(board.size() == 2 && board[0].clip == 30 && board[1].clip == 10);
  EXPECT(!board[0].is_cued && board[1].is_cued);
}

void a_mirror_plays_on_when_the_main_channel_dies() {
  Playout show({1, 1, 2, 2}, 50);
  show.insert_clip(0, 7, playout::complete());
  show.set_important(7, true);
  show.report_on_air({});
  settle(show);
  auto roll = show.play(7);
  EXPECT(roll && roll->main.channel == 0 && roll->mirror && roll->mirror->channel == 2);

  show.report_online(0, false);
  show.report_failed(roll->main.ticket);
  show.report_on_air({2});
  auto channels = show.channel_statuses();
  EXPECT(!channels.at(0).is_online && channels.at(0).load.value.stage.kind == playout_Stage_spent);
  EXPECT(channels.at(2).is_on_air && channels.at(2).load.value.stage.kind == playout_Stage_playing);
  EXPECT(drain(show).empty());
}

void a_recording_needs_its_margin() {
  Playout show({1, 1, 2, 2}, 50);
  show.insert_clip(0, 7, playout::recording(49));
  show.report_on_air({});
  settle(show);
  EXPECT(!show.play(7));
  show.report_media(7, playout::recording(50));
  auto roll = show.play(7);
  EXPECT(roll && !show.clip_statuses().at(0).is_running_short);
  show.report_played(roll->main.ticket, 1);
  EXPECT(show.clip_statuses().at(0).is_running_short);
}

void take_covers_a_late_recording_with_a_standby() {
  Playout show({1, 1, 2, 2}, 50);
  show.insert_clip(0, 7, playout::recording(20));
  show.insert_clip(1, 8, playout::complete(), true);
  show.set_standby(8, true);
  EXPECT(refusal_of([&] { show.set_standby(9, true); }) == playout_Refusal_unknown_clip);
  show.report_on_air({});
  EXPECT(!show.take());

  settle(show);
  auto roll = show.take();
  EXPECT(roll && roll->main.clip == 8 && roll->mirror && roll->mirror->clip == 8);
  show.cue(8);
  auto board = show.clip_statuses();
  EXPECT(!board[0].is_standby && board[0].is_next_up && !board[0].is_cued);
  EXPECT(board[1].is_standby && !board[1].is_next_up && board[1].is_cued);
}

void a_start_frame_reaches_the_servers_and_the_board() {
  Playout show({1, 1, 2, 2}, 50);
  show.insert_clip(0, 7, playout::complete(), true);
  show.report_on_air({});
  settle(show);
  show.set_start_frame(7, INT64_MAX);
  EXPECT(refusal_of([&] { show.set_start_frame(7, -1); }) == playout_Refusal_bad_frame_count);
  EXPECT(refusal_of([&] { show.set_start_frame(8, 0); }) == playout_Refusal_unknown_clip);
  EXPECT(!show.play(7));

  settle(show);
  auto roll = show.play(7);
  EXPECT(roll && roll->main.start_frame == INT64_MAX);
  EXPECT(roll->mirror && roll->mirror->start_frame == INT64_MAX);
  show.set_start_frame(7, 120);
  EXPECT(show.clip_statuses().at(0).start_frame == 120);
  EXPECT(show.channel_statuses().at(0).load.value.start_frame == INT64_MAX);
}

void an_answer_from_before_a_restart_is_ignored() {
  const playout::Ticket highest = playout::Ticket{1} << 53;
  Playout earlier({1, 1, 2, 2}, 50);
  Playout show({1, 1, 2, 2}, 50, highest);
  for (Playout* each : {&earlier, &show}) {
    each->insert_clip(0, 7, playout::complete());
    each->insert_clip(1, 8, playout::complete());
    each->report_on_air({});
  }
  EXPECT(drain(earlier).at(0).ticket == 1);
  auto loads = drain(show);
  EXPECT(loads.at(0).ticket == highest && loads.at(1).ticket == highest + 1);

  show.report_loaded(1);
  EXPECT(!show.play(7));
  show.report_loaded(highest);
  EXPECT(show.play(7));
}

void a_bad_clip_is_retried_and_then_given_up() {
  Playout show({1, 2}, 50);
  show.insert_clip(0, 7, playout::complete());
  show.report_on_air({});
  show.report_failed(drain(show).at(0).ticket);
  EXPECT(show.clip_statuses().at(0).readiness.kind == playout_Readiness_retrying);
  show.report_failed(drain(show).at(0).ticket);
  EXPECT(show.clip_statuses().at(0).readiness.kind == playout_Readiness_failed);
}

void a_jump_in_a_long_show_avoids_a_dead_channel() {
  const int count = 500;
  Playout show({1, 1, 2, 2}, 50);
  for (int id = 0; id < count; ++id) show.insert_clip(id, id, playout::complete());
  show.report_on_air({});
  while (auto sent = show.next_instruction()) {
    if (sent->channel == 3) show.report_failed(sent->ticket);
    else show.report_loaded(sent->ticket);
  }

  auto channels = show.channel_statuses();
  EXPECT(!channels.at(2).is_failing && channels.at(3).is_failing);
  EXPECT(show.clip_statuses().back().readiness.kind == playout_Readiness_retrying);
  show.cue(count - 1);
  EXPECT(drain(show).at(0).channel == 2);
}

void one_cue_brings_a_long_show_back_after_an_outage() {
  const int count = 300;
  Playout show({1, 1, 2, 2}, 50);
  for (int id = 0; id < count; ++id) show.insert_clip(id, id, playout::complete());
  show.report_on_air({});
  while (auto sent = show.next_instruction()) show.report_failed(sent->ticket);
  EXPECT(show.clip_statuses().back().readiness.kind == playout_Readiness_failed);

  show.cue(0);
  for (int id = 0; id < count; ++id) {
    settle(show);
    auto roll = show.take();
    EXPECT(roll && roll->main.clip == id);
    show.report_finished(roll->main.ticket);
  }
}

void a_failed_play_reaches_the_board() {
  Playout show({1, 1, 2, 2}, 50);
  show.insert_clip(0, 7, playout::complete());
  show.report_on_air({});
  settle(show);
  show.report_failed(show.take().value().main.ticket);
  EXPECT(show.channel_statuses().at(0).is_failing);
}

void bad_numbers_throw_and_do_not_abort() {
  EXPECT(refusal_of([] { Playout({}, 50); }) == playout_Refusal_no_channels);
  EXPECT(refusal_of([] { Playout({1}, INT64_MIN); }) == playout_Refusal_bad_margin);

  Playout show({1, 1, 2, 2}, INT64_MAX);
  show.insert_clip(0, INT64_MIN, playout::complete());
  EXPECT(refusal_of([&] { (void)show.play(8); }) == playout_Refusal_unknown_clip);
  for (std::int64_t bad : {INT64_MIN, INT64_MAX}) {
    EXPECT(refusal_of([&] { Playout({1}, 50, bad); }) == playout_Refusal_bad_first_ticket);
    EXPECT(refusal_of([&] { show.move_clip(INT64_MIN, bad); }) == playout_Refusal_bad_position);
    EXPECT(refusal_of([&] { show.report_on_air({bad}); }) == playout_Refusal_unknown_channel);
    EXPECT(refusal_of([&] { show.report_online(bad, true); }) == playout_Refusal_unknown_channel);
    EXPECT(refusal_of([&] { show.report_progress(1, bad); }) == playout_Refusal_bad_percentage);
  }

  std::string message = playout::Refused(playout_Refusal_unknown_channel).what();
  EXPECT(message == "there's no such channel");
}

void every_jump_in_a_very_long_show_can_be_played() {
  const int count = 2000;
  Playout show({1, 1, 2, 2}, 50);
  for (int id = 0; id < count; ++id) show.insert_clip(id, id, playout::complete(), id % 3 == 0);
  show.report_on_air({});

  playout::ChannelId on_air = -1;
  for (int jump = 0; jump < count; ++jump) {
    int clip = jump * 761 % count;
    show.cue(clip);
    settle(show);
    auto roll = show.play(clip);
    EXPECT(roll && roll->main.channel != on_air && roll->mirror.has_value() == (clip % 3 == 0));

    on_air = roll->main.channel;
    show.report_on_air({on_air});
    show.report_finished(roll->main.ticket);
    if (roll->mirror) show.report_finished(roll->mirror->ticket);
  }
}

void a_very_long_show_that_is_half_standbys_is_taken_in_order() {
  const int count = 2000;
  Playout show({1, 1, 2, 2}, 50);
  for (int id = 0; id < count; ++id) {
    show.insert_clip(id, id, playout::complete());
    show.set_standby(id, id % 2 == 1);
  }
  show.report_on_air({});

  // Once the other clips have run out, take falls back on the first standby.
  for (int next = 0; next <= count; next += 2) {
    settle(show);
    auto roll = show.take();
    EXPECT(roll && roll->main.clip == (next < count ? next : 1));
    show.report_on_air({roll->main.channel});
    show.report_finished(roll->main.ticket);
  }
}

void every_clip_of_a_very_long_show_starts_from_its_latest_frame() {
  const int count = 2000;
  Playout show({1, 1, 2, 2}, 50);
  for (int id = 0; id < count; ++id) {
    show.insert_clip(id, id, playout::complete());
    show.set_start_frame(id, id);
  }
  show.report_on_air({});

  for (int id = 0; id < count; ++id) {
    settle(show);
    if (id % 2 == 1) show.set_start_frame(id, 2 * id);
    settle(show);
    auto roll = show.take();
    EXPECT(roll && roll->main.clip == id && roll->main.start_frame == (id % 2 == 1 ? 2 * id : id));
    show.report_on_air({roll->main.channel});
    show.report_finished(roll->main.ticket);
  }
}

void each_recording_of_a_very_long_show_is_loaded_when_its_start_frame_comes() {
  const int count = 2000;
  Playout show({1, 1, 2, 2}, 50);
  for (int id = 0; id < count; ++id) {
    show.insert_clip(id, id, playout::recording(125));
    show.set_start_frame(id, 125);
  }
  show.report_on_air({});

  for (int id = 0; id < count; ++id) {
    for (const Instruction& sent : drain(show)) EXPECT(sent.action == playout_Action_release);
    for (int frames : {126, 0}) {
      show.report_media(id, playout::recording(frames));
      settle(show);
    }
    show.report_media(id, playout::recording(175));
    auto roll = show.take();
    EXPECT(roll && roll->main.clip == id);
    show.report_finished(roll->main.ticket);
  }
}

}  // namespace

int main() {
  a_clip_is_loaded_played_and_released();
  edits_and_jumps_reach_the_board();
  a_mirror_plays_on_when_the_main_channel_dies();
  a_recording_needs_its_margin();
  take_covers_a_late_recording_with_a_standby();
  a_start_frame_reaches_the_servers_and_the_board();
  an_answer_from_before_a_restart_is_ignored();
  a_bad_clip_is_retried_and_then_given_up();
  a_jump_in_a_long_show_avoids_a_dead_channel();
  one_cue_brings_a_long_show_back_after_an_outage();
  a_failed_play_reaches_the_board();
  bad_numbers_throw_and_do_not_abort();
  every_jump_in_a_very_long_show_can_be_played();
  a_very_long_show_that_is_half_standbys_is_taken_in_order();
  every_clip_of_a_very_long_show_starts_from_its_latest_frame();
  each_recording_of_a_very_long_show_is_loaded_when_its_start_frame_comes();
}
