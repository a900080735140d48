# Notes

## Open questions
None.

## Rules that must always hold
1. Two trains never hold the same single-track section, or the same track of a loop or a station, in the same second. However a train is slowed, it keeps its track until its tail is clear.
2. No train leaves before its wished-for time.
3. A train is held back unless it has a reserved place to stop that is long enough for it.
4. The line never jams: every run that fits its stops is made, however late.
5. No train goes faster than its own speed that way, or than a limit that any part of it is in. A timed run is no faster than it needs to be, so at any lower whole speed it would take too long, and timing it changes the speed of no other run.
6. No wait is needless, whatever its reason. If a timetable has no clash, no train waits at all, or comes onto its first platform late. README.md says what a needless wait and a clash are.
7. Every wait has a caption, and the train that it names really is in the way. If none is, it names one that has the track first, and says why.
8. A train that leaves a stop after its wished-for time is shown as at least that late at every arrival until its next wished-for departure. The table and the captions agree on how late a run ends, and on how long it needs if it can't be made in its time.
9. The animation shows the plan: each train is drawn where the plan has it at the time on the clock.
10. In a gala of up to twelve trains, no two share a colour.
11. However long the line, the clock and the board appear as large as they do for a short one, and hide nothing.

## Other rules that a user would notice

### The gala file and the command
- Names are matched without regard to case. They can't have a colon, and a place's can't have a comma. A limit may share its name with a place or a train.
- Numbers have wide ranges, such as 10,000 km of line and 100 tracks at a place, and one outside its range is refused with its line number.
- A run's minutes are plain digits, with no sign, and are followed by a space and `min`.
- Wished-for times lie within one day, though a delay can run past midnight.

### How trains run
- A train that's too long for one of a run's stops is held back from that run and all its later ones. The picture and the timetable say why, and the command still succeeds.
- A train is in a shed before its first run and after its last, and takes up a track between runs. It comes onto its first platform a turnaround before it's due out, or as soon as one is free. It's put away a dwell after its last arrival.
- A turnaround is never shorter than the margin.
- To run through a place, a train needs the track beyond it before it would have to brake. Otherwise it stops there, if only for a moment.
- Track is released as if the train were going to stop at the next place, even if it then runs through.
- Starting time is lost over the ground that the train would cover in that time at the speeds that it's allowed, and so is braking time. Neither takes more than half of the distance or of the time from one place that the train fits to the next.
- Of two trains that could go at the same moment, the higher priority is tried first, then the one that has waited longer, then the one listed first.
- A train may wait for one track at a place while another there is empty, so long as rule 6 holds.

### Needless waits
- A stop at a signal is a wait too, however brief, and is needless if the train could have run through. The time at which another train comes onto its first platform counts as one of its times.
- Waits that can end by going on to the next booked stop are all ended before the rest. Of two that can't both be ended, the one that can end first is, then the higher priority's, then that of the train listed first. On a day that takes many rounds to settle, a train may also take track before another has had the chance.
- A train that's sent sooner sets off as soon as its next leg is clear, and doesn't hang back so as to run through the next place. If it could stay at several stops, it's sent to the nearest, and goes on from there when it can.
- Once needless waits are ended, a wait keeps the reasons that it had only if they're still true. One that has changed is said to give way while its line is clear, unless a jam is still feared or no train gets by.

### The captions and the picture
- A wait has a new caption whenever what's in the way changes. At a full place, it names the train that leaves first.
- A train is said to overtake only if it came into the place after the one that waits.
- Giving way is a reason only if the other train does move first, and a jam only if the train could otherwise have gone.
- An arrival's lateness is measured from the last wished-for departure before it on the same run, whether or not the train could have met that wish. It's compared with the same train leaving there exactly as wished, having the line to itself, keeping to its run's speed and the limits, and standing only the dwell at any later stop without a time. So a later wished-for time starts the count afresh.
- The timetable orders a move's limits by their near ends, even those that are behind the train as it sets off.
- The board names a limit only while the train is moving. Where limits overlap it names the lowest, or all that are equally low.
- A train has a red signal beside its name for as long as it's out of the shed, ready to go and held.
- Trains and places are drawn larger than life, so a train can seem to linger on track that it has given up.
