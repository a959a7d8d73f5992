// A small control program, which runs a short show on two simulated servers. Each second it reports
// what has happened, sends the library's instructions, and prints the director's board.
#include <chrono>
#include <iostream>

#include "playout.hpp"

namespace {

using playout::ChannelId;
using playout::ClipId;
using playout::Instruction;

enum : ClipId { opener, lineups, weather, interview, stats, sponsor, slate, goal };
const char* const names[] = {
    "opener", "lineups", "weather", "interview", "stats", "sponsor", "slate", "goal"};

constexpr int frames_per_second = 25;
constexpr int interview_countdown = 5 * frames_per_second;

// This is above every ticket of an earlier run, so the servers' late answers to those are ignored.
playout::Ticket first_ticket() {
  auto now = std::chrono::system_clock::now().time_since_epoch();
  return std::chrono::duration_cast<std::chrono::microseconds>(now).count();
}

std::string describe(const playout::ClipStatus& status) {
  if (status.is_running_short) return "RUNNING SHORT";
  if (status.is_playing) return "PLAYING";
  switch (status.readiness.kind) {
    case playout_Readiness_retrying: return "retrying";
    case playout_Readiness_failed: return "failed";
    case playout_Readiness_loading: return "loading";
    case playout_Readiness_needs_frames: return "too short";
    case playout_Readiness_ready:
      return status.readiness.ready.mirror.is_some ? "ready x2" : "ready";
    default: return "-";
  }
}

class Truck {
 public:
  Truck() {
    for (ClipId clip = opener; clip <= slate; ++clip) {
      show_.insert_clip(clip, clip, playout::complete(), clip == sponsor);
    }
    show_.set_standby(slate, true);
    show_.set_start_frame(interview, interview_countdown);
    show_.report_on_air({});
  }

  void run_second(int second) {
    std::cout << second << "s\n";
    hear_from_servers();
    follow_script(second);
    while (auto instruction = show_.next_instruction()) send(*instruction);
    print_board();
  }

 private:
  // A load takes these servers a second.
  void hear_from_servers() {
    for (playout::Ticket ticket : loading_) show_.report_loaded(ticket);
    loading_.clear();

    if (goal_frames_) {
      *goal_frames_ += frames_per_second;
      show_.report_media(goal, playout::recording(*goal_frames_));
    }

    frames_played_ += frames_per_second;
    for (const Instruction& copy : playing_) show_.report_played(copy.ticket, frames_played_);
  }

  void follow_script(int second) {
    switch (second) {
      case 1: return play(opener);
      case 2: return record_goal();
      case 3: case 4: return take();
      case 5: return jump_to(sponsor);
      case 6: return play(sponsor);
      case 7: return lose_on_air_server();
      case 8: return jump_to(interview);
      case 9: return play(interview);
    }
  }

  void record_goal() {
    std::cout << "  A goal! Its replay goes in next, and is still recording.\n";
    goal_frames_ = 10;
    show_.insert_clip(1, goal, playout::recording(*goal_frames_));
  }

  void jump_to(ClipId clip) {
    std::cout << "  The director jumps to " << names[clip] << ".\n";
    show_.cue(clip);
  }

  void play(ClipId clip) {
    auto roll = show_.play(clip);
    std::cout << "  The director asks for " << names[clip]
              << (roll ? ".\n" : ", but it isn't ready.\n");
    if (roll) start(*roll);
  }

  // While the cued clip isn't ready, this plays the slate, and the show keeps its place.
  void take() {
    auto roll = show_.take();
    std::cout << "  The director presses take" << (roll ? ".\n" : ", but nothing is ready.\n");
    if (roll) start(*roll);
  }

  void start(const playout::Roll& roll) {
    for (const Instruction& copy : playing_) show_.report_finished(copy.ticket);
    playing_.clear();
    frames_played_ = 0;
    send(roll.main);
    if (roll.mirror) send(*roll.mirror);
    cut_to(roll.main.channel);
  }

  void lose_on_air_server() {
    Instruction main = playing_.at(0);
    Instruction mirror = playing_.at(1);
    playout::ServerId server = servers_[main.channel];
    std::cout << "  Server " << server << " goes down.\n";
    for (std::size_t channel = 0; channel < servers_.size(); ++channel) {
      if (servers_[channel] == server) show_.report_online(channel, false);
    }

    show_.report_failed(main.ticket);
    playing_ = {mirror};
    cut_to(mirror.channel);
  }

  void cut_to(ChannelId channel) {
    std::cout << "  Channel " << channel << " is on air.\n";
    show_.report_on_air({channel});
  }

  void send(const Instruction& instruction) {
    const char* verb = "release";
    if (instruction.action == playout_Action_load) {
      verb = "load";
      loading_.push_back(instruction.ticket);
    } else if (instruction.action == playout_Action_play) {
      verb = "play";
      playing_.push_back(instruction);
    }

    std::cout << "  > " << verb << " " << names[instruction.clip] << " on channel "
              << instruction.channel;
    if (instruction.start_frame > 0) std::cout << " at frame " << instruction.start_frame;
    std::cout << "\n";
  }

  void print_board() const {
    std::cout << " ";
    for (const auto& status : show_.clip_statuses()) {
      std::cout << " [" << (status.is_cued ? "*" : "") << names[status.clip]
                << (status.is_standby ? " (standby) " : " ") << describe(status) << "]";
    }
    std::cout << "\n";
  }

  const std::vector<playout::ServerId> servers_{1, 1, 2, 2};
  playout::Playout show_{servers_, 2 * frames_per_second, first_ticket()};
  std::vector<playout::Ticket> loading_;
  std::vector<Instruction> playing_;
  std::int64_t frames_played_ = 0;
  std::optional<std::int64_t> goal_frames_;
};

}  // namespace

int main() {
  Truck truck;
  for (int second = 0; second < 10; ++second) truck.run_second(second);
}
