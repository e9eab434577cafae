for angle in 0, 60, -60 {
  tilt angle
  beam view; expose 1
  beam focus; expose 0.5
  beam record; expose 1
}
