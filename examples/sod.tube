# Sod's shock tube: a rarefaction runs left, and a contact and a shock run right.
region 0   0.5 density 1     velocity 0 pressure 1
region 0.5 1   density 0.125 velocity 0 pressure 0.1
ends wall wall
time 0.2
probe 0.75
