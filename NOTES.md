# Notes

## Open questions
- **When does a silent truck lose its run?** The spec doesn't say. A truck that's out of radio range may still be plowing, so a run never expires. The office takes it back by hand, and until then nobody else plows its lanes.
- **What does a repeat get once its run is over?** The same run could by then be another truck's. So only a sender's latest request can be repeated, and only until the office takes its run back. Any other repeat is told so, and gets no run.
- **Where does the snow come from?** The spec names no source. The office reports each fall, as one figure for the whole county. Snow never melts: it stays on a lane until that lane is plowed.

## Rules that must always hold
1. If I send my request again, I get the same run, even if the server has restarted.
2. No other truck is given a lane of my run while I have it.
3. My run never needs more salt than I said I had.
4. A lane counts as cleared only when the truck that had it says that it finished. Plowing one direction never clears the other.
5. The turns that I'm sent can be driven from where I am, and plow exactly the lanes of my run.
6. An answer is one short message.
