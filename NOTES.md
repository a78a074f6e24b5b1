# Notes

## Open questions
None.

## Rules that must always hold
1. If I send my request again, I get the same run, even if the server has restarted.
2. No other truck is given a lane of my run while I have it.
3. My run never needs more salt than I said I had.
4. A lane counts as cleared only when the truck that had it says that it finished, or that it was blocked further on. Whichever time I'm at a junction in my run when I report a blocked road there, no lane that I haven't plowed counts as cleared. Plowing one direction never clears the other.
5. Whenever the server is running, the run that I hold can be driven on its map just as I was told, unless a road has been closed since. Its turns plow exactly its lanes, for the salt and at the rate that I was told.
6. An answer is one short message.
7. If I do as I'm told, I get to a run or a depot. I'm never sent around in circles.
8. If I'm sent to a depot and can load no more, I'm still given work within my reach that my salt covers, so long as I have 200 kg.
9. No new answer sends me over a closed road, or to where I can't get back to a depot.
10. My new run is worked out at the rate that the office last set, or at 100 if it has never set one.
11. The office can always see and take back a held run, even if its truck has left the tokens file.

## Other rules
- A snowfall is one figure for the whole county, and never melts. A lane is cleared as of when its run was given out, so snow that's reported during a run has to be plowed again.
- Neglect adds half to a lane's need after 6 hours.
- A run is at most 15 km and 60 lanes, or 20 km and 80 with what's plowed on the way to it. A single lane that's longer is still given out.
- Trucks may drive over each other's lanes with the blade up, and may turn around at any junction.
- A report of a run that the truck doesn't hold clears nothing, and is otherwise answered as usual.
- A DRIVE reserves nothing, so several far-off trucks can be sent toward one lane. Each is kept on its way even if a better run comes up.
- Of two depots that are as near, only the one that the map lists first counts.
- A truck that has under 200 kg, or can salt no waiting lane within its reach, is told to load for the lightest of those lanes, even one that can't be reached from the depot. In the rule about nearer work, such a lane isn't nearer. Either way, closures may leave no way back from the depot, and the truck may then get no work until a road is opened.
- A closure covers whichever lanes its road has, including one that a map edit adds. A truck may report a one-way road from either end. A BLOCKED that names a junction that isn't on the map gets `ERR road`.
- A held run has to fit the map even if it crosses a closed road, or its truck has left the tokens file. Its lanes may change in length or priority only if their total salt stays exactly the same. A DRIVE or a REFILL needn't fit, and a repeat gets its old legs.
- A repeat goes by meaning, so `CLOSE 2 1` repeats `CLOSE 1 2`, `CLOSED` repeats `CLOSED 0`, and leading zeros don't count. Commands have to be in capitals.
- A radio can't start its numbers over. One that has used 9999999999 needs a new name and a restart.
- If a truck's name is given the office's role, its own next request still ends its run. So its STATUS for itself isn't refused, but shows no run.
- An error about the map gives the line's number, where one line is at fault. One about a repeated name or a long token gives the name.
- Opening the data folder compacts its files, even on a start that's then refused. What they record stays the same.
