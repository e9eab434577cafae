examples/beams.tilt:5:16: region pore first exceeds its budget of 6 e/Å²
    5 | beam record; expose 1
    in iteration 3 of `for` (angle = -60) at examples/beams.tilt:1:1
  That's exposure 9, or action 21: expose 1 s at (0, 0), tilt -60°, beam record.
  It brings the point (0, 0) to 6.1 e/Å²:
    6 from 3 exposures of beam record aimed at (0, 0), in pore
    0.1 from 3 exposures of beam view aimed at (0, 0), in pore
  By beam: record 6, view 0.1

region   budget  peak  view  focus  record  peak at   result
pore          6   6.1   0.1      0       6  (0, 0)    over budget from exposure 9
vesicle       6   0.1   0.1      0       0  (0, 2.5)  within budget

OVERDOSE: 1 region goes over budget in 9 exposures.
