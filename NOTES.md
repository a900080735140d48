# Notes

## Open questions
- **Does a train that's too long for a loop get to run through it?** The spec only says that it needs a long enough place to stop. We let it run through, once it has reserved all the track as far as the next place that it fits.
- **Is a priority absolute?** We treat it as a weight. Otherwise a goods train could wait half an hour at a terminus to save an express ten seconds at a loop.
- **Where is a train outside its runs?** The spec mentions no sheds. We bring a train onto a platform just before its first run, and put it away after its last. Between runs it takes up a track.

## Rules that must always hold
1. Two trains never hold the same single-track section in the same second.
2. No train leaves before its wished-for time.
3. A train is held back unless it has a reserved place to stop that is long enough for it.
4. Two trains never hold the same track of a loop or a station in the same second.
5. The line never jams: every run that fits its stops is made, however late.
6. Every wait has a caption, and the train that it names really was in the way.
7. The animation shows the plan: each train is drawn where the plan has it at the time on the clock.
