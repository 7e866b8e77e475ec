# Notes

## Rules that must always hold
1. I'm never told that I'll be helped onto a train unless someone will help me off it.
2. My journey is booked whole or not at all.
3. I have time to change trains by the step-free route.
4. I'm never sent to an elevator that's closed.
5. The employee who's to meet me is on shift, and can get to my platform in time from their other meetings.
6. After a delay or a platform change, each of my meetings follows my train, and either has an employee or is shown to the dispatcher as uncovered.
7. No other passenger sees or changes my journey, or is given my place on the train.
