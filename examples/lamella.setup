# Lengths are in µm, the rate in e/Å² per second, and budgets in e/Å².
beam diameter 1.2 rate 3

# stretch is 1 / cos(angle), and multiplier is cos(angle).
tilt -60 stretch 2     multiplier 0.5
tilt -45 stretch 1.414 multiplier 0.707
tilt -30 stretch 1.155 multiplier 0.866
tilt -15 stretch 1.035 multiplier 0.966
tilt   0 stretch 1     multiplier 1
tilt  15 stretch 1.035 multiplier 0.966
tilt  30 stretch 1.155 multiplier 0.866
tilt  45 stretch 1.414 multiplier 0.707
tilt  60 stretch 2     multiplier 0.5

region pore     circle at 0, 0 radius 0.4                 budget 130
region vesicle  circle at 0, 1.3 radius 0.4               budget 140
region membrane rectangle from 1.7, -0.3 to 2.3, 0.3      budget 130
