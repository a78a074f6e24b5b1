# Notes

## Open questions
None.

## Rules that must always hold
1. If I send my request again, I get the same run, even if the server has restarted.
2. No other truck is given a lane of my run while I have it.
3. My run never needs more salt than I said I had.
4. A lane counts as cleared only when the truck that had it says that it finished. Plowing one direction never clears the other.
5. Whenever the server is running, the run that I hold can be driven on its map just as I was told. Its turns plow exactly its lanes, for the salt that I was told.
6. An answer is one short message.
7. If I do as I'm told, I get to a run or a depot. I'm never sent around in circles.
8. If I'm sent to a depot and can load no more, I'm still given work that my salt covers, so long as I have 200 kg.

## Other rules
- A run never expires, since a truck that's out of radio range may still be plowing. The office takes it back by hand, and until then nobody else plows its lanes.
- Only a sender's latest request can be repeated, and it gets its run only until the office takes that back. Any other repeat is told so, and gets no run.
- The office reports each fall of snow, as one figure for the whole county. Snow never melts: it stays on a lane until that lane is plowed.
- A radio can't start its numbers over. One that has used 9999999999 needs a new name and a restart.
- A kilometer of lane takes 60 kg of salt on a main road, 45 on a secondary one and 30 on a local one. Each lane is rounded up to a whole kilogram.
- The nearest depot is the nearest by road. Of two that tie, it's the one that the map lists first, and only that one counts in deciding whether to refill.
- A run is at most 15 km and 60 lanes, or 20 km and 80 with what's plowed on the way to it. A single lane that's longer is still given out.
- A DRIVE reserves nothing, so several far-off trucks can be sent toward the same lane.
- A truck that asks again where its DRIVE ends is kept on its way to the same lane, even if a better run has come up, unless that lane has been taken or the truck can no longer salt it.
- Trucks may drive over each other's lanes with the blade up, and may turn around at any junction.
- A pass dates from when its run was given out, so snow that's reported during a run has to be plowed again.
- A run is finished whole or not at all. A report of a run that the truck no longer holds clears nothing, and is otherwise answered as usual.
- Neglect adds half to a lane's need after 6 hours, and approaches double. A lane that has never been plowed counts double, and has all the snow that was ever reported.
- The map may be edited between restarts. A lane keeps its history as long as its two junctions keep their numbers.
- A run that would now take less salt than it states doesn't fit the map either. One whose lanes have changed in length or priority still fits if their total salt is the same.
- A run has to fit the map even if its truck has left the tokens file. The office can still RELEASE it.
- Opening the data folder compacts its files, even on a start that's then refused. What they record stays the same.
