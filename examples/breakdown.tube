# Two streams part and nearly leave a vacuum. Lax-Wendroff's pressure goes negative, which stops the
# run. Remove it from the last line to see the others finish.
region 0   0.5 density 1 velocity -2 pressure 0.4
region 0.5 1   density 1 velocity 2  pressure 0.4
ends open open
time 0.15
methods hll godunov lax-wendroff
