examples/prior.tilt:1:12: region pore first exceeds its budget of 10 e/Å²
    1 | repeat 3 { expose 1 }
    in iteration 2 of `repeat` at examples/prior.tilt:1:1
  That's exposure 2, or action 2: expose 1 s at (0, 0), tilt 0°.
  It brings the point (0, 0) to 10.5 e/Å²:
    6 from 2 exposures aimed at (0, 0), in pore
    4.5 from before the script

region  budget  prior  peak  peak at  result
pore        10    4.5  13.5  (0, 0)   over budget from exposure 2
cell        10      0     9  (0, 0)   within budget
mapped      10      2     2  -        within budget

OVERDOSE: 1 region goes over budget in 3 exposures.
