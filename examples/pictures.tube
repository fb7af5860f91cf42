# Sod's tube in pictures. Lax-Friedrichs smears its waves, and Lax-Wendroff rings behind them.
# Change the time to 0.8, and the map shows the shock coming back from the right wall.
region 0   0.5 density 1     velocity 0 pressure 1
region 0.5 1   density 0.125 velocity 0 pressure 0.1
ends wall wall
time 0.2
reports 1
cells 100
methods lax-friedrichs lax-wendroff
plot density
history pressure 0.7
map pressure
canvas 60 13
