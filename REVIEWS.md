# Reviews

## 2027-01-08, at 17aa15c (with the salt rate)
**No bug was found.**

### What was tried
All of it was on the built server, over UDP.
- A separate model, written for this review, checked about 80,000 requests on 350 random maps: legs, salt, refills, closures, rates, repeats, STATUS and CLOSED, across kills and restarts. With requests 2 ms apart, it agreed on every one. When they were closer, STATUS sometimes named another of two runs that were given out at almost the same moment, which harms nobody.
- 60 trucks at once, each sending twice, with a RATE among them, and then a kill. No lane was given twice, and every repeat was the same.
- The edges of RATE, odd text, datagrams of 0, 160, 161 and 60,000 bytes, strangers, and tokens files with a name or a token twice.
- Data from the build before RATE. It opens at 100, with the same repeats. That build refuses data that has had a rate, even 100 again, with exit code 4.
- Each data file cut short, altered or removed, the folder replaced while in use, and a second server on it through a link. Nothing was lost without a message.
- Maps of 99,999 junctions: a grid, a line of 100 km roads, one with a depot at every junction, and one with 16 lanes out of each. The last was the worst, at 1.2 s a request and 370 MB with a road closed.

### For the owner to decide
Each of these follows README.md or NOTES.md, but could hurt someone. The worst is first. Each begins with `SNOW 40`. Map A is the line 1-2-3 of two 2 km main roads, with the depot at 1.

1. **A heavy rate can put a road beyond every truck, and nobody is told.** Make map A's roads 12 km long. After `RATE 300`, a truck that holds 2000 kg gets `REFILL 1 2160kg` at the depot however often it asks. STATUS says only `LANES 4 waiting 0 held`. At 100 those lanes take 720 kg. Should the office be told of such lanes?
2. **A truck that loads just what it's told can still be sent 80 km to plow 60 m.** Take a 5 km main road from the depot, and a 30 m local road at the end of an 80 km one. `NEXT - 1 250` gets `REFILL 1 300kg`. After `RATE 110`, `NEXT - 1 300` gets `RUN 2kg 110% DRIVE N3 PLOW R4 U3`, though 30 kg more would do for the main road. With no RATE, an empty truck is told `REFILL 1 200kg`, and with 200 kg it's sent there too. Should a RATE end the exemption, and should an empty truck's load allow for nearer work?
3. **A full truck is called back for a lane that it can never salt.** Take a line of main roads, 20, 21 and 1 km long, from the depot. After `RATE 200`, a full truck's `NEXT - 2 2000` gets `REFILL 1 2400kg DRIVE W1`. There it gets `RUN 240kg 200% DRIVE E3 PLOW A4 U3`, back past where it was: 40 km for nothing. A heavier rate makes more such lanes. Should the server know how much a truck holds?
4. **One mistaken BLOCKED can strand other trucks.** On map A, b's `BLOCKED - 2 1 1000` is taken wherever b is. Then a's `NEXT 1 3 500` gets `STRANDED`, until the office opens the road. CLOSED doesn't say who closed it.
5. **Renumbering junctions can put two trucks on one road.** Truck a holds `RUN 240kg PLOW E2 U1`. Call those junctions 3 and 4, and give 1 and 2 to a like road beside it. The server starts, and b gets `RUN 240kg PLOW E4 U3`, on a's road.
6. **A crash, followed by the loss of the journal's end, can do the same.** On map A, a gets a run. Kill the server, and cut the last 30 written bytes off `state.1`. It starts, with only a line in the log about a torn write, and b gets a's run. After a clean stop, the same cut is refused with exit code 4.
7. **A lane that's salted at the old rate counts as done.** On map A, a gets `RUN 480kg PLOW E3 U1`, and the office then sends `RATE 300`. After a's `PARK 1`, STATUS shows nothing waiting, though the road got a third of the salt. Only more snow brings a truck back.

These were also seen to work as written, and the owner has already settled them: a truck that's sent to a depot with no way back to its work, several trucks sent toward one lane, a finished run that clears a closed road, and a radio that has used its last number.
