0s
  > load opener on channel 0
  > load slate on channel 2
  > load lineups on channel 1
  > load weather on channel 3
  [*opener loading] [lineups loading] [weather loading] [interview -] [stats -] [sponsor -] [slate (standby) loading]
1s
  The director asks for opener.
  > play opener on channel 0
  Channel 0 is on air.
  [opener PLAYING] [*lineups ready] [weather ready] [interview -] [stats -] [sponsor -] [slate (standby) ready]
2s
  A goal! Its replay goes in next, and is still recording.
  > load goal on channel 3
  [opener PLAYING] [*goal loading] [lineups ready] [weather -] [interview -] [stats -] [sponsor -] [slate (standby) ready]
3s
  The director presses take.
  > play slate on channel 2
  Channel 2 is on air.
  > load slate on channel 0
  [opener -] [*goal too short] [lineups ready] [weather -] [interview -] [stats -] [sponsor -] [slate (standby) PLAYING]
4s
  The director presses take.
  > play goal on channel 3
  Channel 3 is on air.
  > load weather on channel 2
  [opener -] [goal PLAYING] [*lineups ready] [weather loading] [interview -] [stats -] [sponsor -] [slate (standby) ready]
5s
  The director jumps to sponsor.
  > load sponsor on channel 2
  > load sponsor on channel 1
  [opener -] [goal PLAYING] [lineups -] [weather -] [interview -] [stats -] [*sponsor loading] [slate (standby) ready]
6s
  The director asks for sponsor.
  > play sponsor on channel 1
  > play sponsor on channel 2
  Channel 1 is on air.
  > release goal on channel 3
  [opener -] [goal -] [lineups -] [weather -] [interview -] [stats -] [sponsor PLAYING] [slate (standby) ready]
7s
  Server 1 goes down.
  Channel 2 is on air.
  > load slate on channel 3
  [opener -] [goal -] [lineups -] [weather -] [interview -] [stats -] [sponsor PLAYING] [slate (standby) loading]
8s
  The director jumps to interview.
  > load interview on channel 3 at frame 125
  [opener -] [goal -] [lineups -] [weather -] [*interview loading] [stats -] [sponsor PLAYING] [slate (standby) -]
9s
  The director asks for interview.
  > play interview on channel 3 at frame 125
  Channel 3 is on air.
  > load stats on channel 2
  [opener -] [goal -] [lineups -] [weather -] [interview PLAYING] [*stats loading] [sponsor -] [slate (standby) -]
