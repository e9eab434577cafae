beam view   diameter 12  rate 0.05
beam focus  diameter 0.8 rate 6 offset 1.5, 0
beam record diameter 1.2 rate 3

tilt -60 stretch 2     multiplier 0.5
tilt -45 stretch 1.414 multiplier 0.707
tilt -30 stretch 1.155 multiplier 0.866
tilt -15 stretch 1.035 multiplier 0.966
tilt   0 stretch 1     multiplier 1
tilt  15 stretch 1.035 multiplier 0.966
tilt  30 stretch 1.155 multiplier 0.866
tilt  45 stretch 1.414 multiplier 0.707
tilt  60 stretch 2     multiplier 0.5

region pore    circle at 0, 0 radius 0.4   budget 6
region vesicle circle at 0, 2.5 radius 0.4 budget 6
