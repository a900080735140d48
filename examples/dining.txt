# Duchess works two ordinary trips, and then dawdles up and down while dinner is served.
title: Glen Tarn Mountain Railway, evening dining train

station Foot:    km 0, length 120, height 60
loop Birch Loop: km 2, length 120, height 190
station Summit:  km 4, length 120, height 480

limit Viaduct: from 1.2, to 1.5, speed 5

train Duchess: length 110, speed 22, priority 3
  run: Foot 18:00, Summit
  run: Summit 18:25, Foot
  run in 40 min: Foot 19:00, Birch Loop, Summit
  run in 30 min: Summit 20:00, Foot

train Wren: length 30
  run: Summit 18:45, Foot
  run: Foot 19:50, Summit
