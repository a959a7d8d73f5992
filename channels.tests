// Makes a channel that's online and off air, without playing out the show that would lead to it.
pub fn made_up(
  server: ServerId,
  load: Load?,
  failed_clips: [ClipId],
  failed_loads: Size,
  played_last: Bool,
) -> Channel {
  Channel { server, is_on_air: false, load, failed_clips, failed_loads, played_last }
}
