# Reviews

## 2027-01-07, at 9d6c742

One bug was found. Nothing unsafe was seen, and there was no panic or hang.

### What was tried
- 12,000 random galas with limits and timed runs, against a separate model. Every speed and running time agreed, no train left early, and each picture was well-formed XML with its times in order.
- 13,000 timetables built to have no clash, where no train should wait. Six had waits, all among the 5,000 with more trains and longer stands. They gave the bug and question 1.
- Small galas against a search of every order of trains, and against themselves with one departure wished later.
- Odd names and numbers, wrong forms of `run in`, CRLF, midnight, the same file twice, the picture piped back in, and `--out` by a link.
- 240 large galas of 12 or 25 trains took at most 2.3 s each. One of 100 trains and 400 runs took 139 s.
- One picture in Chromium, with a timed run, two limits and a wait's note showing together.

### Bug: a train "gives way, as that loses less time" when it loses more, even in a timetable with no clash

    station Foot: km 0, length 120, tracks 1
    station Birch: km 1, length 120
    station Summit: km 4, length 120, tracks 1
    train Heather: length 40
      run: Birch 10:25, Summit
      run: Summit 10:45, Birch 13:00, Foot
    train Duchess: length 40
      run: Summit 10:01, Foot
      run: Foot 11:19, Birch
    train Wren: length 40
      run: Foot 09:50, Birch 10:59, Summit
      run: Summit 12:14, Foot

**The right answer** is that nobody waits and all six runs are on time. Run as wished, no two trains want a section together, and no place is overfull, margins included. Wren stands at Birch from 09:53:50 to 10:59, and the others use its second track one at a time. Foot is free for Duchess from before 10:10, and Summit is free for Wren from before 10:59.

**The program** keeps Wren in the shed, though Foot's platform and the whole line are empty at 09:50. It leaves at 11:24:20, which is 1 h 34 min late, and ends its run 30 min 10 s late. With `priority 1000000` it's just the same. The timetable and the board both say:

    09:50:00  Waits in the shed at Foot for Duchess to come down the single line.
              It gives way, as that loses less time.

README.md allows a plan that isn't the best, and this wait isn't needless by its rule. But volunteers are told that a sound timetable fails, and the reason that they're given is false: going loses no time at all.

The same false reason comes with two trains, and two tracks everywhere:

    station Foot: km 0, length 120
    loop Birch: km 3, length 70
    loop Tarn: km 6, length 70
    station Halt: km 9, length 120
    station Summit: km 10, length 120
    train Duchess: length 110
      run: Summit 10:10, Foot
      run: Foot 10:40, Summit
      run: Summit 11:10, Foot
    train Wren: length 40
      run: Foot 10:20, Summit
      run: Summit 10:50, Birch

At 10:13:50 Duchess waits at Halt, and "gives way, as that loses less time". The five runs end 128 min 8 s late in all. If it goes on, they end 101 min 4 s late in all, as the program itself shows when Duchess has `priority 2`. So Duchess should go on, or the caption shouldn't say that waiting loses less time.

### For the owner to decide
README.md or NOTES.md allows each of these, but each could hurt a user.

**1. Should fear of a jam delay a timetable that has no clash?** This one can be run just as wished. Wren is held at Foot for 1 h 15 min, as "Going sooner could jam the line." The table's outcome is still "on time", since Wren makes its last wished-for departure. Without the call at Halt, it leaves at 09:50 and nothing jams.

    station Foot: km 0, length 120
    station Halt: km 2, length 120, tracks 1
    station Birch: km 3, length 120
    station Summit: km 6, length 120, tracks 1
    train Heather: length 40
      run: Foot 08:54, Summit
      run: Summit 11:18, Halt
    train Duchess: length 40
      run: Summit 08:40, Birch 10:55, Foot
    train Wren: length 40
      run: Foot 09:50, Halt 10:02, Birch 12:11, Summit

**2. How far from the best may a plan be?** Here Duchess is five hours late, at the highest priority that there is. Holding Wren for 11 minutes would have Duchess on time, as the program shows if Wren is wished to leave at 10:11.

    station Foot: km 0, length 120
    station Halt: km 2, length 120, tracks 1
    station Summit: km 4, length 120
    train Wren: length 40
      run: Foot 10:00, Halt
      run: Halt 15:00, Foot
    train Duchess: length 110, priority 1000000
      run: Summit 10:01, Halt

**3. Is a timed run that can't be made "on time"?** This is the open question in NOTES.md. `run in 5 min:` over 4 km at 20 km/h takes 12 min 50 s. The table says "on time" and the command succeeds. Only the captions say that it can't go fast enough.

**4. Which way is up on a line over a pass?** With heights of 100, 900 and 200, a train that descends from the pass to the last place "Runs up". It goes at its `up` speed, and ignores a limit of `down 5` on that descent, with no warning.

**5. Should a piped gala file be protected?** `cat gala.txt | tmp/main --out gala.txt` replaces the gala with its picture.

**6. How small may a caption be?** A timed run that can't go fast enough, after a wait with two reasons, has its second line on the board at 7.9 px in place of 14. It hides nothing, but is hard to read.

## 2027-01-07, second review, at dbba98f

Two bugs were found, one serious and one small. Nothing unsafe was seen, and there was no panic or hang. The code hasn't changed since the review above, so its bug and its questions still stand.

### What was tried
- 200,000 random galas, and the picture of every fourth. Two in three had extreme numbers, such as 1 m trains, a metre of single track, no dwell, or 15 minutes of braking. None panicked or hung, and no train was said to wait for itself.
- 30,000 galas against changed copies of themselves. No time changed when the line was listed from its other end, every priority was multiplied by seven, or a held-back train was added. Adding a late-evening train changed the earlier trains' times in 602, which led to bug 1. Raising a train's priority to 1000 made that train later in 19, by up to 52 min in all, which bears on question 2 above.
- 195 pictures played in Chromium, with random `--start` and `--speed`, at 6,700 moments just before or after a caption changes, some on the fourth time round. The clock, the board and the standing trains agreed with the timetable, except that a train can be said to wait "at" its first station while it's still in the shed.
- `--out` to a folder, a missing folder, a dangling link, a full disk, and the gala file by way of `/dev/stdin` and `/dev/stdout`. Nothing was lost.
- Names in capitals, Cyrillic and Hebrew, and with invisible characters. A long name in capitals can lose a letter at the graph's edge or under the board's badge.
- Shuttles with many runs. 12 trains and 480 runs took 1.6 s, and 8 trains and 2,400 runs took 7 s.

### Bug 1: adding an evening train keeps a morning train standing at an empty line for eight hours

    station Foot: km 0, length 120
    station Halt: km 1, length 120, tracks 1
    station Summit: km 3, length 120
    train Wren: length 40
      run: Summit 10:00, Halt
      run: Halt 10:40, Summit
    train Duchess: length 40, priority 200
      run: Halt 10:30, Foot
    train Heather: length 40
      run: Halt 10:00, Summit
    train Diner: length 40
      run: Foot 19:00, Summit

**The right answer** has Wren leave by 10:31:12, once Duchess has left Halt, and finish its day by 10:49:52. That's what the program gives without Diner, which isn't due on its platform until 18:55. The other three trains are on time either way, so nobody gains by a longer wait.

**The program** holds Wren at Summit until 19:09:56, though no train moves from 10:33:50 to 19:00. Its runs end 9 h 9 min 56 s and 8 h 41 min 46 s late. The command succeeds, and says:

    10:31:12  Waits at Summit for Diner to use a track at Halt first.
              It gives way, as that loses less time.

The reason is false, as in the first review's bug, but true words wouldn't mend this one. README.md allows a plan that isn't the best, and a wait for a train that's due later. The wait also escapes its rule on needless waits, since Wren would have to stay at Halt until 19:21:46. But no owner would want a morning trip put off until the evening for nothing.

With `priority 50` and Diner at 13:00, Wren is over three hours late. A 19:00 train put a morning run off until the evening in 93 of 100,000 small random galas with priorities of 1, 3 and 1000. That wasn't seen with two tracks everywhere, or with no priority above 5.

### Bug 2: `--start` refuses a time after midnight that its own message allows

    station Foot: km 0, length 120
    station Summit: km 8, length 120
    train Owl: length 40
      run: Foot 23:50, Summit

**The right answer** is that `--start 24:10` opens the picture with Owl on its way. The picture's clock shows that time, and NOTES.md writes it that way.

**The program** exits with 2. For `--start 00:10` it says "--start must be from 23:40 to before 24:20", and for `--start 24:10` it says "--start must be a time such as 10:30". So the picture can't be opened at any time after midnight.

### For the owner to decide
**7. Should the board shrink with a long line?** The whole picture is fitted to the window's width. With 16 stations of 120 m and a 110 m train, in a window 1600 px wide, every caption is about 6 px high and its note about 5 px, though most of the board is empty. README.md speaks of lines with 30 places.
