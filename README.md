# Clip playout channel assigner

This is a library for the C++ control program of a broadcast truck. A truck has dozens of clips and only a few video server channels to play them from. The library decides which channel preloads each upcoming clip, so that the director can jump around the running order without meeting a black screen. It keeps consecutive clips on different channels, mirrors important ones on a second server, and says which are ready.

It has no clock, threads or connections. Your program reports what happens, and sends the instructions that it gets back to the servers.

## Running a show
Save this as show.cpp, in the project's folder:
```cpp
#include <chrono>
#include <iostream>

#include "playout.hpp"

// Stands in for the servers, which confirm each load at once.
void send_instructions(playout::Playout& show) {
  while (auto sent = show.next_instruction()) {
    if (sent->action != playout_Action_load) continue;
    std::cout << "load " << sent->clip << " on channel " << sent->channel
              << " at frame " << sent->start_frame << "\n";
    show.report_loaded(sent->ticket);
  }
}

// The director presses take, and the vision mixer cuts to the clip.
void press_take(playout::Playout& show) {
  auto roll = show.take();
  if (!roll) return;
  std::cout << "play " << roll->main.clip << " on channel " << roll->main.channel << "\n";
  if (roll->mirror) std::cout << "  and its mirror on channel " << roll->mirror->channel << "\n";
  show.report_on_air({roll->main.channel});
}

int main() {
  // Each load has a ticket. They count up from the time, so late answers to an old run are ignored.
  auto now = std::chrono::system_clock::now().time_since_epoch();
  auto first_ticket = std::chrono::duration_cast<std::chrono::microseconds>(now).count();

  // Channels 0 and 1 are on server 1, and 2 and 3 on server 2. Recordings need a 50-frame margin.
  playout::Playout show({1, 1, 2, 2}, 50, first_ticket);
  show.insert_clip(0, 101, playout::complete(), /*is_important=*/true);
  show.set_start_frame(101, 125);  // Skip its countdown.
  show.insert_clip(1, 102, playout::recording(20));
  show.insert_clip(2, 900, playout::complete());
  show.set_standby(900, true);
  show.report_on_air({});  // Nothing is loaded until you've said what's on air.

  send_instructions(show);
  press_take(show);
  press_take(show);  // Clip 102 has too few frames, so the standby covers for it.
  show.report_media(102, playout::recording(50));
  press_take(show);
}
```
Build the library, and then build and run the program:
```sh
stet release playout.stet --lib c -o out
c++ -std=c++17 -Iout -Ihosts/cpp show.cpp out/libplayout.a -o out/show && out/show
```
The program prints:
```text
load 101 on channel 0 at frame 125
load 101 on channel 2 at frame 125
load 900 on channel 1 at frame 0
load 102 on channel 3 at frame 0
play 101 on channel 0
  and its mirror on channel 2
play 900 on channel 1
play 102 on channel 3
```
You can build hosts/cpp/demo.cpp in the same way, to watch a longer show with jumps and a server failure. The C++ class is in hosts/cpp/playout.hpp, and out/playout.h describes each call.

| When | Call |
|-|-|
| The running order is edited | `insert_clip`, `move_clip`, `remove_clip`, `set_important`, `set_standby`, `set_start_frame` |
| The director jumps to a clip, or starts one | `cue`, `play`, `take` |
| The vision mixer cuts | `report_on_air`, with every channel that's on air |
| A server answers | `report_progress`, `report_loaded`, `report_played`, `report_finished` or `report_failed`, with the instruction's ticket |
| A recording grows or ends | `report_media`, with all the frames that every working server can read |
| A channel is lost or comes back | `report_online` |
| After any of those | `next_instruction` until there's none, and then `clip_statuses` and `channel_statuses` for the director |

A bad id or number throws `playout::Refused`. If `play` or `take` has no ready clip, it returns nothing.

## What your program has to do
- Report what's on air before you ask for instructions, and send them at once, in order. A load replaces whatever the channel holds, and has to stop at its `start_frame`.
- Report each play as finished or failed, the mirror's too. Its channel is kept until then.
- Report a load as failed if it takes too long, or the server can't start at that frame.
- Report a mended channel as offline and then online. Its failures aren't forgotten with time.
- Use a Playout from one thread at a time.
- Give a first ticket, from 1 to 2^53, that's above every ticket from before a restart. Otherwise they count from 1, and a late answer can show the wrong clip as ready. If the clock may be set back, use a saved number in place of the time.

Three things are easy to get wrong:
- **Send `report_played` in order.** The latest report counts, so a late one can clear the warning that a recording is running short.
- **For a new take of a recording, remove the clip and insert it again.** Otherwise the old take's load may be played.
- **After a restart, report any channel that may still be playing as on air too,** such as a mirror's. Otherwise it may be loaded over.

## How it behaves
**Standbys.** A *standby* is a filler or a slate that's kept loaded, to cut to when something goes wrong. `take` plays the cued clip if that's ready, and otherwise the first ready standby. The clip that's *next up* is the first from the show's place on that isn't a standby. It's the cued clip, unless the director has cued a standby.

**Turns.** Clips get channels in this order: the cued clip, the one next up, the standbys in running order, and then the rest from the place on. So each standby costs a channel that would hold a later clip, and an important one costs two.

**Start frames.** A clip starts at frame 0 until you set another. A change ends the *copies* of it that are loading or loaded, so it isn't ready until it's loaded again. If it's playing, it plays on.

**Recordings.** With a margin of 50, a recording that starts at frame 125 is loaded at 126 frames, and is ready at 175. If playback comes within the margin of its last frame, it's shown as *running short*, and plays on. `report_played` counts the frames played since the clip started.

**Failed clips.** A clip whose load fails is tried on another channel. It's *given up* once it has failed on two servers, or on every online channel, and is then shown as *failed*. A storage outage can do that to the whole show, and the library can't tell when the outage is over. To try every clip again, cue any failed one.

**Failing channels.** A channel is shown as *failing* after three failed loads in a row, or one failed play. The cued clip avoids it, but other clips are still loaded and played there until you report it offline.

NOTES.md has the finer rules.

## What's proved
The compiler proves these for any sequence of calls, assuming that the standard library works as it says. They can't show that your reports are true, or that the servers obey. The claims in the source have the same labels.
- **On air.** Nothing is loaded or released on a channel that's on air or still playing.
- **Ready.** A clip is only shown as ready, or played, where its latest load has been confirmed.
- **Restart.** An answer to a ticket below the first changes nothing.
- **Recording.** A recording is only loaded once its start frame has been recorded, and only started with the margin past that.
- **Start frame.** A clip only starts from its current start frame.
- **Mirror.** A mirror is never on its main copy's server, and one that's loaded is played with it.
- **Jump.** A cued clip with no copy is loaded next, if it has its start frame and a channel is free where it hasn't failed. No instruction takes its last copy.
- **Turn.** A load only replaces a less urgent clip or a spare second copy, and no release takes a standby.
- **Place.** Playing or cueing a standby never changes which clip is next up.
- **Take.** Take plays the cued clip if that's ready, and otherwise the first standby that is.
- **Failed.** A clip is shown as failed exactly when it's given up and has no copy. Cueing it clears every clip's failures.
- **Failing.** The cued clip isn't sent to a failing channel while a healthy one could take it.
- **Edits.** Each edit does what was asked, and leaves the other clips as they were.
- **Instructions.** Only a load that's over is released, and an offline channel is sent nothing.
- **Reports.** A report about a ticket changes no other load.
- **Board.** The statuses truly say what's cued, next up, playing, running short or failing.
- **Refusals.** A call is refused only for a bad id or number, or for want of a ready clip, and then it changes nothing.

It's also proved that no index is out of range, that no sum overflows, and that `play` and `take` never panic. Two things are checked at run time instead, and would abort the program, as running out of memory would: that a `Media` has a valid `kind`, and that no ticket or count of failed loads passes 2^56.

## What's only tested
- Only the cued clip is proved to get a channel. Tests check that standbys, mirrors and later clips get theirs in turn, and that the next clip avoids a channel that has just finished.
- Tests check that the instructions come to an end, and that no channel is sent two with no news in between.
- They check where the show's place goes after a play or an edit, and when a standby's cue ends.
- They check that a clip is tried again after a failure, and that no failure is forgotten early.
- They check which copy is the main one, a load's percentage, whether a clip is waiting or needs frames, and the reason for a refusal.
- They also run the C++ class, the demo and the example above.

The tests include random shows on a model of the truck, whose servers fail, repeat themselves and answer out of order. To check everything, run `stet prove --thorough`, and then `stet test --thorough --scripts`.
