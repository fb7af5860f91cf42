# Sod's shock on its way to the right wall, which it reaches at 0.285, and then coming back.
# The first plot has the exact solution too, since that still holds at its time.
region 0   0.5 density 1     velocity 0 pressure 1
region 0.5 1   density 0.125 velocity 0 pressure 0.1
ends wall wall
time 0.4
cells 100
methods godunov
plot pressure 0.2
plot pressure 0.38
canvas 50 10
