beam diameter 1.2 rate 3
tilt 0 stretch 1 multiplier 1

region pore   circle at 0, 0 radius 0.4 budget 10 prior 4.5
region cell   circle at 0, 0 radius 0.5 budget 10
region mapped circle at 5, 0 radius 0.4 budget 10 prior 2
