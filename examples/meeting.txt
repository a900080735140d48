title: Meeting at the passing loop

station Foot: km 0, length 100
loop Birch Loop: km 2, length 80
station Summit: km 5, length 100

train Heather: length 60
  run: Foot 10:00, Summit
train Ptarmigan: length 45
  run: Summit 10:00, Foot
