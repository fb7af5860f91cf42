# Woodward and Colella's two blast waves, which collide. Lax-Wendroff can't survive them.
region 0   0.1 density 1 velocity 0 pressure 1000
region 0.1 0.9 density 1 velocity 0 pressure 0.01
region 0.9 1   density 1 velocity 0 pressure 100
ends wall wall
time 0.038
reports 19
cells 800
methods lax-friedrichs hll godunov muscl
probe 0.7
