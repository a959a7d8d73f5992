# Clip playout channel assigner

A library for a broadcast truck's C++ control program. It decides which video server channel preloads each upcoming clip, so that the director can jump around the running order without meeting a black screen. It keeps consecutive clips on different channels, mirrors important ones on a second server, keeps standbys loaded, and says which are ready.

It has no clock, threads or connections. Your program reports what happens, and sends on the instructions that it gets back.

## Using it
Save this as show.cpp:
```cpp
#include <chrono>
#include <iostream>

#include "playout.hpp"

int main() {
  // Tickets count up from the time, so that late answers from before a restart are ignored.
  auto now = std::chrono::system_clock::now().time_since_epoch();
  auto first_ticket = std::chrono::duration_cast<std::chrono::microseconds>(now).count();

  // Channels 0 and 1 are on server 1, and 2 and 3 on server 2. Recordings need 50 frames in hand.
  playout::Playout show({1, 1, 2, 2}, 50, first_ticket);
  show.insert_clip(0, 101, playout::complete(), /*is_important=*/true);
  show.insert_clip(1, 102, playout::recording(20));
  show.report_on_air({});  // Nothing is loaded until you've said what's on air.

  std::vector<playout::Instruction> sent;
  while (auto instruction = show.next_instruction()) sent.push_back(*instruction);

  // Later, as the servers confirm those loads:
  for (const auto& load : sent) show.report_loaded(load.ticket);

  if (auto roll = show.play(101)) {
    std::cout << "play on " << roll->main.channel << "\n";                         // play on 0
    if (roll->mirror) std::cout << "mirror on " << roll->mirror->channel << "\n";  // mirror on 2
  }

  if (!show.play(102)) std::cout << "102 needs more frames\n";
}
```
```sh
stet release playout.stet --lib c -o out
c++ -std=c++17 -Iout -Ihosts/cpp show.cpp out/libplayout.a -o out/show && out/show
```
Build hosts/cpp/demo.cpp in the same way to watch a short show with a late replay that a standby covers, two jumps, a countdown that's skipped and a server failure. The class is in hosts/cpp/playout.hpp, and out/playout.h describes each call.

| When | Call |
|-|-|
| The running order is edited | `insert_clip`, `move_clip`, `remove_clip`, `set_important`, `set_standby`, `set_start_frame` |
| The director jumps to a clip, or starts one | `cue`, `play`, `take` |
| The vision mixer cuts | `report_on_air`, with every channel that's on air |
| A server answers | `report_progress`, `report_loaded`, `report_played`, `report_finished` or `report_failed`, with the instruction's ticket |
| A recording grows or ends | `report_media`, with the frames that every working server can read |
| A channel is lost or comes back | `report_online` |
| After any of those | `next_instruction` until there's none, and then `clip_statuses` and `channel_statuses` for the director |

Your program has to:
- Report what's on air before it asks for instructions, and send them at once, in order. A load replaces whatever the channel holds or is loading.
- Have the server stop each load at the instruction's `start_frame`.
- Report each played ticket as finished or failed, the mirror's too. Its channel is kept until then.
- Time its loads, and report one that takes too long as failed.
- Report a channel offline and back once it's mended. Its failures aren't forgotten with time, so until then it can sit idle, and be shown as failing.
- Use a Playout from one thread at a time.
- Give each Playout a first ticket, from 1 to 2^53, that's above every ticket from before a restart. The time in microseconds since 1970 will do, so long as the clock isn't set back between runs. If it may be, save a number that's above every ticket you've sent, and start from that. Without a first ticket they count from 1, and a late answer to an earlier Playout can show the wrong clip as ready.

A bad id or number throws `playout::Refused`, and changes nothing. NOTES.md has the finer rules.

## Standbys
A *standby* is a filler or a slate that's kept loaded, to cut to when something goes wrong. Any clip in the running order can be one:
```cpp
show.insert_clip(2, 900, playout::complete());
show.set_standby(900, true);

// The director's one button, once the loads have been sent and confirmed:
if (auto roll = show.take()) std::cout << "play " << roll->main.clip << "\n";
```
`take` plays the cued clip if that's ready, and otherwise the first ready standby in running order. If there's no such clip, it changes nothing, and returns nothing. In C it's refused as `nothing_ready`.

Cueing or playing a standby doesn't lose the show's *place*. The clip that's *next up* is the first from that place on that isn't a standby, and it's the cued clip unless the director has cued a standby. A clip's status has `is_standby` and `is_next_up`.

Clips get channels in this order: the cued clip, the one next up, the standbys in running order, and then the rest from the place on. So **each standby costs a channel that would hold a later clip**, and an important one costs two. With four channels and one on air, one standby leaves room for the cued clip and the one after it, and two leave room for just the cued clip. A standby that's played is loaded again at once, on another channel if it's still playing.

## Start frames
A clip starts at frame 0 until you say otherwise. To skip a countdown or some dead air:
```cpp
show.set_start_frame(101, 125);

while (auto sent = show.next_instruction()) {
  std::cout << "clip " << sent->clip << " at frame " << sent->start_frame << "\n";
}
```
A load's `start_frame` is the clip's, and a play or a release has that of the load that it's about. A clip's status has its `start_frame` too. It stays through moves and plays, and goes when the clip is removed.

Changing it ends the clip's copies that are loading or loaded, so **the clip isn't ready until it's loaded again**. Its failures are forgotten. A clip that's playing plays on, and the new frame is for its next load. Setting the frame that a clip already has changes nothing.

An unknown id is refused, and so is a negative frame, as `bad_frame_count`. If a server can't start at a frame, report that load as failed.

A recording needs the margin **past its start frame**, so with a margin of 50, one that starts at 125 is ready at 175 frames. It's loaded once its start frame has been recorded, at 126 frames, and not before, even if it's cued or a standby. If that load fails, it's tried again at 175, even if the failure is only reported after that. `report_media` still counts all of a clip's frames, while `report_played` counts only those that the channel has played since it started.

## Failures
A clip whose load fails is tried on another channel. Once it has failed on two servers, or on every online channel, it's shown as *failed*. A short storage outage can do that to the whole show, and **the library can't tell when an outage is over**. The way to try again is to cue any clip that's shown as failed, which forgets every clip's failures. Cueing any other clip forgets just its own. Neither changes which channels are failing.

A channel is shown as *failing* after three failed loads in a row, until one is confirmed. It's also failing as soon as a play on it is reported failed, until a later play on it is reported finished. Reporting it offline clears both. The cued clip isn't sent there while another channel could take it, but **a failing channel is still used until it's reported offline**: later clips are loaded on it, and played from it in their turn. A clip whose play fails isn't cued again.

## What's proved
These hold for any sequence of calls, given what the library has been told. They assume that the standard library works as it says. They stop at the library's calls, so they don't show that your reports are true or prompt, that instructions are sent in order, or that the servers obey them.

Only the cued clip is proved to get a channel. That a standby, a mirror or a later clip gets one is only tested.

A clip has a *copy* on each channel where it's loading or loaded, and waiting to be played. A load's failure is *on record*, except as Crossed reports says, from when it's reported until it's forgotten, at the times that NOTES.md lists.
- **On air.** No load or release is issued for a channel that was last reported on air, or before the first such report.
- **Ready.** A clip is shown as ready, and can be played, only on a channel whose latest load was of that clip and has been confirmed. A load is over once it's replaced or reported failed, its channel goes offline, or its clip is played, removed or given another start frame. No later confirmation brings it back, so a clip that has been played, or an id that's used again, needs a new load.
- **Restart.** Tickets count up from the first. A report about a lower one changes nothing.
- **Recording.** A confirmed clip is ready, and can be started, exactly when it's complete or has at least the margin of frames from its start frame on. That's judged by what `insert_clip` or the latest `report_media` said of it, which no other call changes.
- **Recorded.** No load is sent for a recording whose start frame hasn't been recorded.
- **Edits.** Each edit of the running order does what was asked, and leaves the other clips as they were, in the same order.
- **Consecutive.** A channel that was told to play gets no other clip until that play is reported finished or failed. After that, keeping the next clip off it is only tested.
- **Mirror.** A clip has two copies at most, and they're never on the same server. Nor are the main and mirror channels of a play. Once a ready clip's mirror is confirmed, it's shown, and it's started along with the main copy.
- **Jump.**
  - The clip that the director jumps to stays cued until it's played or removed, another is cued, or a clip that isn't a standby is played.
  - If the cued clip has no copy, the very next instruction loads it. The exceptions are that its start frame hasn't been recorded, or that every channel is on air, playing, offline or has a failure of it on record.
  - No instruction takes its last copy. Once it's ready, no instruction stops it being ready.
  - A channel only counts as playing once it's told to play, and as offline or failed once that's reported. One that's reported offline and then back has no failures against it.
- **Turn.** A load only replaces a copy of a less urgent clip, or a spare copy. Urgency is the order that's given under Standbys, with the clips that the show has passed last. A second copy is spare if its clip isn't important, or if fewer than three channels are online. Frames play no part in any of that, so a fall in a recording's frames never gives its channel to a less urgent clip.
- **Standby.** A standby loses its last copy to a load only for the cued clip, the one next up, an earlier standby, or a mirror of one of those. No release takes it. It isn't proved that a ready standby stays ready, since a copy that's still loading counts here.
- **Marks.** `set_standby` changes that clip's mark alone, and repeating it changes nothing. The only other call that changes a mark is removing its clip, so an id that's used again isn't a standby.
- **Place.** Playing or cueing a standby never changes the show's place, or which clip is next up. Marking or unmarking a clip leaves the place too, except that unmarking the cued standby moves the place to it.
- **Take.** Take plays something exactly when the cued clip or a standby is ready. That's the cued clip if it's ready, and otherwise the first ready standby. It answers and acts exactly as `play` of that clip would.
- **Start frame.**
  - A clip and its mirror are only ever started from the start frame that the clip has at that moment. Each load gives the clip's start frame, and each play or release gives that of its load.
  - A new clip starts at 0, and only `set_start_frame` changes that, for that clip alone.
  - A change ends that clip's copies and forgets its failures. It leaves every other load, play and failure as it was. Setting the same frame again changes nothing.
- **Instructions.** An offline channel is sent no load, play or release. A load is of a clip in the running order, on a channel that has no failure of it on record. A release names the clip and ticket that the channel held, and is only for a load that's over. Once there are no more instructions, each such load has been released or replaced, unless its channel is on air, playing or offline.
- **Reports.** A report about a ticket changes no other load. It leaves its own load alone too if it comes at the wrong stage, such as a finish before the play. A confirmed copy stays confirmed until its load is over.
- **Board.** The director is shown which clip is cued, which is next up, which are standbys, which are playing, each clip's start frame and each channel's state. A playing clip is shown as running short exactly when its recording is less than the margin ahead of any of its channels, counting the frames reported played from where that play started. It isn't stopped. A clip that's removed as it plays is only shown among the channels, with no such warning.
- **Failed.** A clip with no copy is shown as failed exactly when it's *given up*: its failures on record are on two servers, or it has some and they cover every online channel. With any other failure on record, it's shown as retrying. A clip that has a copy is shown as neither. Playing a clip clears its record, but it can be shown as failed while it plays, if it's loaded again and those loads fail.
- **Crossed reports.** A recording's failures are forgotten when it gets the margin past its start frame, or is completed. If a load of it is unconfirmed then, and goes on to fail unconfirmed, that failure doesn't go on record either, so it doesn't matter which is reported first. It still counts toward the channel's failing. Any other failed load goes on record.
- **Trying again.** Straight after the director cues a clip that's shown as failed, no clip is shown as failed or retrying. Cueing any other clip forgets its own failures, and no others. No cue changes which channels are failing.
- **Failing.**
  - A channel is shown as failing exactly when three or more of its loads have been reported failed since it last had one confirmed or was offline, or a play on it has been reported failed since one last finished or it was offline. A report that's ignored doesn't count, and nor does a failed play that's reported while the channel is offline. A failed play puts no failure on the clip's record.
  - The cued clip, or its mirror, is only loaded on a failing channel if every channel that could take it is failing.
  - No instruction takes the cued clip's last good copy. A good copy is one that's confirmed, or is on a channel that isn't failing.
- **Refusals.** A refused call changes nothing. A call is refused exactly when an id or a number is bad, the clip to play isn't ready, or there's nothing to take.
- No index is out of range, no sum overflows apart from the counts of tickets and failed loads, and `play` and `take` never panic.

## What's only tested
- Which clip is cued when the director hasn't jumped to one: where the place goes after a play or once the cued clip is removed, where edits then leave it, and that reports don't move it. Also that a standby's cue ends when it's played, or when a clip that isn't a standby is.
- That with no news in between, no channel is sent two instructions.
- That the instructions come to an end, and which channels are chosen: that standbys, later clips and mirrors get one in their turn, and that the next clip avoids the channel of one that has just finished.
- Which of two confirmed copies is the main one, and that it's the one that was shown.
- Retries after a failure: that a clip keeps its turn until it's given up, that a clip other than the cued one is tried again once its failures are forgotten, and that a failure isn't forgotten early.
- Any other reason that's shown for a clip that isn't ready, with its percentage, and the reason that's given for a refusal.
- The C++ class and the demo.

The tests include random shows on a model of the truck, whose servers fail, repeat themselves and answer out of order. The model keeps its own running order, place, standbys, start frames, progress and failures, and the clip and channel statuses are checked against it after every step.

Two things are checked at run time, and would abort the program, as running out of memory would: that a `Media` has a valid `kind`, and that no ticket or count of failed loads passes 2^56.
