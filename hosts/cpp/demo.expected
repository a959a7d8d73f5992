0s
  > load opener on channel 0
  > load lineups on channel 2
  > load weather on channel 1
  > load interview on channel 3
  [*opener loading] [lineups loading] [weather loading] [interview loading] [stats -] [sponsor -]
1s
  The director asks for opener.
  > play opener on channel 0
  Channel 0 is on air.
  [opener PLAYING] [*lineups ready] [weather ready] [interview ready] [stats -] [sponsor -]
2s
  A goal! Its replay goes in next, and is still recording.
  > load goal on channel 3
  [opener PLAYING] [*goal loading] [lineups ready] [weather ready] [interview -] [stats -] [sponsor -]
3s
  The director asks for goal, but it isn't ready.
  [opener PLAYING] [*goal too short] [lineups ready] [weather ready] [interview -] [stats -] [sponsor -]
4s
  The director asks for goal.
  > play goal on channel 3
  Channel 3 is on air.
  > load interview on channel 0
  [opener -] [goal PLAYING] [*lineups ready] [weather ready] [interview loading] [stats -] [sponsor -]
5s
  The director jumps to sponsor.
  > load sponsor on channel 2
  > load sponsor on channel 0
  [opener -] [goal PLAYING] [lineups -] [weather ready] [interview -] [stats -] [*sponsor loading]
6s
  The director asks for sponsor.
  > play sponsor on channel 0
  > play sponsor on channel 2
  Channel 0 is on air.
  > release goal on channel 3
  [opener -] [goal -] [lineups -] [weather ready] [interview -] [stats -] [sponsor PLAYING]
7s
  Server 1 goes down.
  Channel 2 is on air.
  [opener -] [goal -] [lineups -] [weather -] [interview -] [stats -] [sponsor PLAYING]
8s
  The director jumps to interview.
  > load interview on channel 3
  [opener -] [goal -] [lineups -] [weather -] [*interview loading] [stats -] [sponsor PLAYING]
9s
  The director asks for interview.
  > play interview on channel 3
  Channel 3 is on air.
  > load stats on channel 2
  [opener -] [goal -] [lineups -] [weather -] [interview PLAYING] [*stats loading] [sponsor -]
