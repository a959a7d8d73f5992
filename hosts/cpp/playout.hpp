// A C++17 class over the library's C interface. It owns the handle and turns refusals into
// exceptions, and decides nothing itself. The generated playout.h documents each call and struct.
#pragma once

#include <cstdint>
#include <memory>
#include <optional>
#include <stdexcept>
#include <string>
#include <vector>

// Otherwise playout.h hides its types, and g++ warns about each class that has one as a member.
#ifndef STET_HIDES_NOTHING
#define STET_HIDES_NOTHING
#endif
#include "playout.h"

namespace playout {

using ChannelId = std::int64_t;
using ClipId = std::int64_t;
using ServerId = std::int64_t;
using Ticket = std::int64_t;

using ChannelStatus = playout_ChannelStatus;
using ClipStatus = playout_ClipStatus;
using Instruction = playout_Instruction;
using Media = playout_Media;

inline Media recording(std::int64_t frames) { return {playout_Media_recording, {frames}}; }
inline Media complete() { return {playout_Media_complete, {}}; }

// Send both instructions, and put the main one's channel on air.
struct Roll {
  Instruction main;
  std::optional<Instruction> mirror;
};

// The call changed nothing, and the Playout can still be used.
class Refused : public std::runtime_error {
 public:
  explicit Refused(playout_Refusal why) : std::runtime_error(describe(why)), reason(why) {}

  playout_Refusal reason;

 private:
  static std::string describe(playout_Refusal why) {
    playout_Str text = playout_Refusal_describe(why);
    return {text.data, text.size};
  }
};

// Use it from one thread at a time. If you use a lock, hold it until the instructions that a call
// returned have been sent, so that they reach the servers in order.
class Playout {
 public:
  // Give a first ticket that's above every ticket from before a restart, such as the time in
  // microseconds. Otherwise a late answer to one of those can be taken for an answer to a new load.
  Playout(const std::vector<ServerId>& servers, std::int64_t margin_frames,
          Ticket first_ticket = 1) {
    auto made = playout_Playout_with_first_ticket({servers.data(), servers.size()}, margin_frames,
                                                  first_ticket);
    if (made.kind == playout_PlayoutOrRefusal_failed) throw Refused(made.failed);
    handle_ = made.ok;
  }

  ~Playout() { playout_drop_Playout(&handle_); }
  Playout(const Playout&) = delete;
  Playout& operator=(const Playout&) = delete;

  // Edits to the running order.

  void insert_clip(std::int64_t position, ClipId id, Media media, bool is_important = false) {
    playout_Clip clip{};
    clip.id = id;
    clip.media = media;
    clip.is_important = is_important;
    check(playout_Playout_insert_clip(&handle_, position, &clip));
  }

  void move_clip(ClipId clip, std::int64_t position) {
    check(playout_Playout_move_clip(&handle_, clip, position));
  }

  void remove_clip(ClipId clip) { check(playout_Playout_remove_clip(&handle_, clip)); }

  void set_important(ClipId clip, bool is_important) {
    check(playout_Playout_set_important(&handle_, clip, is_important));
  }

  void set_standby(ClipId clip, bool is_standby) {
    check(playout_Playout_set_standby(&handle_, clip, is_standby));
  }

  void set_start_frame(ClipId clip, std::int64_t frame) {
    check(playout_Playout_set_start_frame(&handle_, clip, frame));
  }

  // The director's controls.

  void cue(ClipId clip) { check(playout_Playout_cue(&handle_, clip)); }

  // Returns nothing if the clip isn't ready, since that's a normal part of a show.
  [[nodiscard]] std::optional<Roll> play(ClipId clip) {
    return to_roll(playout_Playout_play(&handle_, clip), playout_Refusal_not_ready);
  }

  // Plays the cued clip if it's ready, and otherwise the first standby that is. Returns nothing if
  // there's no such clip.
  [[nodiscard]] std::optional<Roll> take() {
    return to_roll(playout_Playout_take(&handle_), playout_Refusal_nothing_ready);
  }

  // News from the vision mixer and the servers.

  void report_on_air(const std::vector<ChannelId>& channels) {
    check(playout_Playout_report_on_air(&handle_, {channels.data(), channels.size()}));
  }

  void report_online(ChannelId channel, bool is_online) {
    check(playout_Playout_report_online(&handle_, channel, is_online));
  }

  void report_media(ClipId clip, Media media) {
    check(playout_Playout_report_media(&handle_, clip, &media));
  }

  void report_progress(Ticket ticket, std::int64_t percent) {
    check(playout_Playout_report_progress(&handle_, ticket, percent));
  }

  void report_played(Ticket ticket, std::int64_t frames) {
    check(playout_Playout_report_played(&handle_, ticket, frames));
  }

  void report_loaded(Ticket ticket) { playout_Playout_report_loaded(&handle_, ticket); }
  void report_finished(Ticket ticket) { playout_Playout_report_finished(&handle_, ticket); }
  void report_failed(Ticket ticket) { playout_Playout_report_failed(&handle_, ticket); }

  // What to tell the servers and the director.

  [[nodiscard]] std::optional<Instruction> next_instruction() {
    return to_optional(playout_Playout_next_instruction(&handle_));
  }

  std::vector<ClipStatus> clip_statuses() const {
    return to_vector<ClipStatus>(playout_Playout_clip_statuses(&handle_),
                                 playout_drop_ClipStatusList);
  }

  std::vector<ChannelStatus> channel_statuses() const {
    return to_vector<ChannelStatus>(playout_Playout_channel_statuses(&handle_),
                                    playout_drop_ChannelStatusList);
  }

 private:
  static void check(playout_NothingOrRefusal outcome) {
    if (outcome.kind == playout_NothingOrRefusal_failed) throw Refused(outcome.failed);
  }

  static std::optional<Roll> to_roll(const playout_RollOrRefusal& played, playout_Refusal normal) {
    if (played.kind == playout_RollOrRefusal_ok) {
      return Roll{played.ok.main, to_optional(played.ok.mirror)};
    }
    if (played.failed == normal) return std::nullopt;
    throw Refused(played.failed);
  }

  static std::optional<Instruction> to_optional(playout_InstructionOrNone instruction) {
    if (!instruction.is_some) return std::nullopt;
    return instruction.value;
  }

  template <typename Item, typename List>
  static std::vector<Item> to_vector(List list, void (*drop)(List*)) {
    std::unique_ptr<List, void (*)(List*)> owner(&list, drop);
    return std::vector<Item>(list.data, list.data + list.size);
  }

  playout_Playout handle_;
};

}  // namespace playout
