# Notes

## Open questions
None.

## Rules that must always hold
1. If I send my request again, I get the same run, even if the server has restarted.
2. No other truck is given a lane of my run while I have it.
3. My run never needs more salt than I said I had.
4. A lane counts as cleared only when the truck that had it says that it finished, or that it was blocked further on. Whichever time I'm at a junction in my run when I report a blocked road there, no lane that I haven't plowed counts as cleared. Plowing one direction never clears the other.
5. Whenever the server is running, the run that I hold can be driven on its map just as I was told, unless a road has been closed since. Its turns plow exactly its lanes, for the salt and at the rate that I was told.
6. An answer is one short message.
7. If I do as I'm told, I get to a run or a depot. I'm never sent around in circles.
8. If I'm sent to a depot and can load no more, I'm still given work within my reach that my salt covers, so long as I have 200 kg.
9. No new answer sends me over a closed road, or to where I can't get back to a depot.
10. My new run is worked out at the rate that the office last set, or at 100 if it has never set one.
11. The office can always see and take back a held run, even if its truck has left the tokens file.

## Other rules
- A run never expires, since a truck that's out of radio range may still be plowing. The office takes it back by hand, and until then nobody else plows its lanes.
- Only a sender's latest request can be repeated, and it gets its run only until the office takes that back. Any other repeat is told so, and gets no run.
- The office reports each fall of snow, as one figure for the whole county. Snow never melts: it stays on a lane until that lane is plowed.
- A radio can't start its numbers over. One that has used 9999999999 needs a new name and a restart.
- At a rate of 100, a kilometer of lane takes 60 kg of salt on a main road, 45 on a secondary one and 30 on a local one. At another rate, it takes that percentage of them. Each lane is worked out exactly, and then rounded up once, to a whole kilogram.
- A run keeps the rate that it was given out at. A RATE takes back no run and changes no repeat, and a held run has to fit the map at its own rate.
- A RATE doesn't end either exemption from refilling. So a truck that loads what its REFILL named, after the rate has gone up, is given whatever that salt now covers, and is told to load more only if it covers nothing.
- The nearest depot is the nearest by open roads. Of two that tie, it's the one that the map lists first, and only that one counts in deciding whether to refill.
- A truck is sent to its nearest depot even if closures leave no way back from there to the lanes that it could salt. If it can load no more, it may then get no work until a road is opened.
- A run is at most 15 km and 60 lanes, or 20 km and 80 with what's plowed on the way to it. A single lane that's longer is still given out.
- A DRIVE reserves nothing, so several far-off trucks can be sent toward the same lane.
- A truck that asks again where its DRIVE ends is kept on its way to the same lane, even if a better run has come up, unless that lane has been taken, closed or put out of its reach, or the truck can no longer salt it.
- Trucks may drive over each other's lanes with the blade up, and may turn around at any junction.
- A pass dates from when its run was given out, so snow that's reported during a run has to be plowed again.
- A run is finished whole or not at all, unless a BLOCKED cuts it short. A report of a run that the truck no longer holds clears nothing, and is otherwise answered as usual.
- Neglect adds half to a lane's need after 6 hours, and approaches double.
- The map may be edited between restarts. A lane keeps its history as long as its two junctions keep their numbers.
- A run that would now take less salt than it states doesn't fit the map either. One whose lanes have changed in length or priority still fits if their total salt is the same.
- A run has to fit the map even if its truck has left the tokens file.
- If a truck's name is given the office's role while it holds a run, its own next request ends that run. So its STATUS for itself isn't refused, but shows no run.
- A closure is of the road between two junctions, whichever lanes it has. So a lane that a map edit adds to it is closed too, and a truck may report a one-way road from either end.
- Only the lanes that a run plows count in what a BLOCKED clears, and not its DRIVE. So a driver who hasn't begun to plow has to send `-` for the run, even at a junction that the plowing comes back to.
- A BLOCKED that names a junction that isn't on the map gets `ERR road`, and not `ERR junction`.
- `CLOSE 2 1` is the same request as `CLOSE 1 2`, and `CLOSED` as `CLOSED 0`. So under the same number it's a repeat, and not `ERR reused`. The same goes for OPEN.
- A truck that has under 200 kg, or can salt no waiting lane within its reach, is told to load for the lightest of those lanes, even one that can't be reached from the depot.
- Opening the data folder compacts its files, even on a start that's then refused. What they record stays the same.
