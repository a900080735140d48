# Notes

## Open questions
- Should a train ever wait for a track while another at that place stands empty? It can, on a crowded line, because a track is chosen when a move is planned and never changed. The empty one may be promised to another train for later. Far more rarely, it's left by a train that was passed over and so planned afterwards. The caption names the train that held the track that was waited for, which is how rule 6 is read today. Mending it would change some plans.

## Rules that must always hold
1. Two trains never hold the same single-track section in the same second.
2. No train leaves before its wished-for time.
3. A train is held back unless it has a reserved place to stop that is long enough for it.
4. Two trains never hold the same track of a loop or a station in the same second.
5. The line never jams: every run that fits its stops is made, however late.
6. Every wait has a caption, and the train that it names really was in the way.
7. The animation shows the plan: each train is drawn where the plan has it at the time on the clock.
8. A train that leaves a stop after its wished-for time is shown as at least that late at every arrival until its next wished-for departure.
9. The table and the captions agree on how late a run ends.

## Other rules that a user would notice
- A train that's too long for one of a run's stops is held back from that run and all its later ones. The picture and the timetable say why, and the command still succeeds.
- A train is in a shed before its first run and after its last. Between runs it takes up a track.
- A train comes onto its first platform a turnaround before it's due out, or as soon as one is free. It's put away a dwell after its last arrival.
- A turnaround is never shorter than the margin.
- To run through a place, a train needs the track beyond it before it would have to brake. Otherwise it stops there, if only for a moment.
- Track is released as if the train were going to stop at the next place, even if it then runs through.
- Of two trains that could go at the same moment, the higher priority is tried first, then the one that has waited longer, then the one listed first.
- The test for a jam is cautious. With nearly every track on the line taken, it may hold a train that could have got through.
- An arrival's lateness is measured from the last wished-for departure before it on the same run, whether or not the train could have met that wish. It's compared with the same train leaving there exactly as wished, having the line to itself, and standing only the dwell at any later stop without a time. So a later wished-for time starts the count afresh.
- Wished-for times lie within one day. A delay can run past midnight, and is then shown as 24:10 and so on.
- "Up" is toward the higher end of the line, or away from the first place if there are no heights.
- A train has a red signal beside its name for as long as it's out of the shed, ready to go and held.
- There are nine colours for trains, so a tenth has the same colour as the first.
- Trains and places are drawn larger than life, so a train can seem to linger on track that it has given up.
- Names are matched without regard to case. They can't have a colon, and a place's can't have a comma.
- Numbers have wide ranges, such as 10,000 km of line and 100 tracks at a place, and one outside its range is refused with its line number.
