# Distances are in km, lengths and heights in metres, speeds in km/h, and times lost in seconds.
title: Glen Tarn Mountain Railway, autumn gala, with speed limits
timings: dwell 60, turnaround 300, margin 30

station Glenfoot:  km 0,   length 140, tracks 3, height 60
loop Birch Loop:   km 1.7, length 70,            height 190
station Halfway:   km 3.4, length 130,           height 410
station Tarn Halt: km 4.8, length 60,  tracks 1, height 520
loop Raven Loop:   km 6,   length 80,            height 720
station Summit:    km 7.5, length 120,           height 905

limit Viaduct:       from 1.2, to 1.5, speed 10
limit Long Bank:     from 2,   to 3.4, down 12
limit Tunnel:        from 2.5, to 2.7, speed 15, down 9
limit Farm Crossing: from 5.3, to 5.32, up 8
limit Summit Yard:   from 7.3, to 8,   speed 10

train Duchess: length 115, up 18, down 26, priority 5, starting 45, braking 30
  run: Glenfoot 10:00, Halfway, Summit
  run: Summit 10:45, Halfway, Glenfoot
  run: Glenfoot 11:25, Summit

train Heather: length 65, speed 18, priority 2
  run: Glenfoot 10:10, Halfway, Summit
  run: Summit 10:55, Halfway, Glenfoot
  run: Glenfoot 11:35, Halfway

train Ptarmigan: length 40, speed 28, up 24, priority 2, starting 15, braking 10
  run: Summit 10:00, Tarn Halt, Halfway, Glenfoot
  run: Glenfoot 10:30, Halfway, Tarn Halt, Summit
  run: Summit 11:10, Tarn Halt, Halfway, Glenfoot

train Quarryman: length 78, speed 13, starting 50, braking 35
  run: Summit 10:12, Glenfoot

train Wren: length 30, up 14, down 22
  run: Glenfoot 10:40, Tarn Halt
  run: Tarn Halt 11:10, Glenfoot
