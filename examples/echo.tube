# Sod's tube again, run until its waves have come off both walls.
region 0   0.5 density 1     velocity 0 pressure 1
region 0.5 1   density 0.125 velocity 0 pressure 0.1
ends wall wall
time 1.5
reports 15
probe 1
