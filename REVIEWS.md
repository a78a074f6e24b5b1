# Reviews

## 2027-01-08, at 17aa15c (with the salt rate)
**No bug was found.**

### What was tried
All of it was on the built server, over UDP.
- A separate model, written for this review, checked about 80,000 requests on 350 random maps: legs, salt, refills, closures, rates, repeats, STATUS and CLOSED, across kills and restarts. With requests 2 ms apart, it agreed on every one. When they were closer, STATUS sometimes named another of two runs that were given out at almost the same moment, which harms nobody.
- 60 trucks at once, each sending twice, with a RATE among them, and then a kill. No lane was given twice, and every repeat was the same.
- The edges of RATE, odd text, datagrams of 0, 160, 161 and 60,000 bytes, strangers, and tokens files with a name or a token twice.
- Data from the build before RATE. It opens at 100, with the same repeats. That build refuses data that has had a rate, even 100 again, with exit code 4.
- Each data file cut short, altered or removed, the folder replaced while in use, and a second server on it through a link. Nothing was lost without a message.
- Maps of 99,999 junctions: a grid, a line of 100 km roads, one with a depot at every junction, and one with 16 lanes out of each. The last was the worst, at 1.2 s a request and 370 MB with a road closed.

### For the owner to decide
Each of these follows README.md or NOTES.md, but could hurt someone. The worst is first. Each begins with `SNOW 40`. Map A is the line 1-2-3 of two 2 km main roads, with the depot at 1.

1. **A heavy rate can put a road beyond every truck, and nobody is told.** Make map A's roads 12 km long. After `RATE 300`, a truck that holds 2000 kg gets `REFILL 1 2160kg` at the depot however often it asks. STATUS says only `LANES 4 waiting 0 held`. At 100 those lanes take 720 kg. Should the office be told of such lanes?
2. **A truck that loads just what it's told can still be sent 80 km to plow 60 m.** Take a 5 km main road from the depot, and a 30 m local road at the end of an 80 km one. `NEXT - 1 250` gets `REFILL 1 300kg`. After `RATE 110`, `NEXT - 1 300` gets `RUN 2kg 110% DRIVE N3 PLOW R4 U3`, though 30 kg more would do for the main road. With no RATE, an empty truck is told `REFILL 1 200kg`, and with 200 kg it's sent there too. Should a RATE end the exemption, and should an empty truck's load allow for nearer work?
3. **A full truck is called back for a lane that it can never salt.** Take a line of main roads, 20, 21 and 1 km long, from the depot. After `RATE 200`, a full truck's `NEXT - 2 2000` gets `REFILL 1 2400kg DRIVE W1`. There it gets `RUN 240kg 200% DRIVE E3 PLOW A4 U3`, back past where it was: 40 km for nothing. A heavier rate makes more such lanes. Should the server know how much a truck holds?
4. **One mistaken BLOCKED can strand other trucks.** On map A, b's `BLOCKED - 2 1 1000` is taken wherever b is. Then a's `NEXT 1 3 500` gets `STRANDED`, until the office opens the road. CLOSED doesn't say who closed it.
5. **Renumbering junctions can put two trucks on one road.** Truck a holds `RUN 240kg PLOW E2 U1`. Call those junctions 3 and 4, and give 1 and 2 to a like road beside it. The server starts, and b gets `RUN 240kg PLOW E4 U3`, on a's road.
6. **A crash, followed by the loss of the journal's end, can do the same.** On map A, a gets a run. Kill the server, and cut the last 30 written bytes off `state.1`. It starts, with only a line in the log about a torn write, and b gets a's run. After a clean stop, the same cut is refused with exit code 4.
7. **A lane that's salted at the old rate counts as done.** On map A, a gets `RUN 480kg PLOW E3 U1`, and the office then sends `RATE 300`. After a's `PARK 1`, STATUS shows nothing waiting, though the road got a third of the salt. Only more snow brings a truck back.

These were also seen to work as written, and the owner has already settled them: a truck that's sent to a depot with no way back to its work, several trucks sent toward one lane, a finished run that clears a closed road, and a radio that has used its last number.

## 2027-01-08, at 6736875 (a second look at the same code)
**No bug was found.**

### What was tried
All of it was on the built server, over UDP, where the review above didn't look.
- How good the runs are. About 1,600 runs on 150 random maps were compared with the best stretch, found by trying them all. For need cleared per meter, the worst had 93% of the best, and at least half matched it. Every drive to a run was a shortest one.
- Data that has been in use. 300 trucks cleared 40,000 lanes three times, with a kill between storms. Each time they spread just the salt that the map takes. A request took 22 ms throughout, and memory stayed under 25 MB.
- 100 trucks at once on the largest grid, with a road closed. All got runs, the last after 38 s. A SIGTERM with about 90 requests waiting stopped it at once, and it started again.
- Data from the first two releases (f6fda5d and a2f9c05), with runs held and a DRIVE in its old form, after a stop or a kill. Every repeat was the same.
- Writes that fail and then work again. New requests got `ERR down`, a saved run could still be repeated, and the server recovered without a restart.
- Maps and tokens files with a byte-order mark, CRLF, other encodings, odd spaces, odd numbers and hashed tokens. Also IPv6, other signals, and the values of DATA_THERE.
- 1.5 million datagrams from a stranger in 8 s, during which all of 50 trucks were answered. A radio that kept sending past its 60 was served again after a minute.

A clock that jumps wasn't tried, and the largest map was tried only with fresh data.

### For the owner to decide
These are beside the seven above. None breaks README.md or NOTES.md, but each could hurt someone. The worst is first. Each begins with `SNOW 40` unless it says otherwise, and map A is as above. The owner has since settled 8, 10, 12, 13 and 14, and README.md has their rules.

8. **A driver who reports a tree early can clear a main road that nobody plowed.** Add a 2 km main road to map A, north from 2 to a junction 4. a's `1 NEXT - 1 2000` gets `RUN 720kg PLOW E3 U2 R4 U2 R1`. On first reaching 2, the driver sees the tree on the side road, and sends `2 BLOCKED 1 2 4 1880`, all of which is true. That gets `RUN 120kg PLOW W1`. The next answer is WAIT, and STATUS shows `0 waiting`, though 2-3 was never driven either way. The report itself shows 120 kg spread, where the cleared lanes take 360. Should the server notice that, or should drivers be told to send `-` until they reach that lane in their run?
9. **A far truck keeps a main road from one that's standing on it.** Take a 5 km main road east from the depot, and a 40 km local road north to 3. a's `NEXT - 3 2000` gets `RUN 600kg DRIVE S1 PLOW L2 U1`. Then b, at the depot, gets `RUN 1200kg PLOW N3`, and the main road waits while a drives 40 km. Should a run with a long drive be a DRIVE, which holds nothing?
10. **A map edit can put a side street before the main roads.** Take a 5 km main road east from the depot, and a 5 km local one north. Plow both after `SNOW 1000`. Restart with a new junction halfway along the local road, and STATUS shows `4 waiting` on that clean road. After `SNOW 100`, `NEXT - 1 2000` gets `RUN 300kg PLOW N3 U1`, and the main road waits. A new lane has all the snow ever reported, so this grows worse each winter. Should the office be able to say that the roads are clear?
11. **An older copy of the data starts as if it were current.** On map A, stop the server and copy its folder. Start it, and a gets `RUN 480kg PLOW E3 U1`. Start on the copy, with `DATA_THERE=1`. Now b gets that run, and a's repeat gets WAIT. Nothing in the log says so. Should README.md say to call the trucks in before a backup is restored?
12. **A mistyped name in STATUS looks like a truck with no run.** On map A, while a holds a run, `STATUS A` gets `LANES 0 waiting 4 held`, just as `STATUS b` does. Should a name that the server doesn't know be refused?
13. **A length that's too short for its road is believed.** Cut the last two digits off map A, so that 2-3 is 20 m long between junctions 2 km apart. The server starts, and `NEXT - 1 250` gets `RUN 244kg PLOW E3 U1` for roads that take 480 kg. Lengths typed in kilometers do the same. Should a road that's shorter than the straight line be refused?
14. **A very long token can get a run, and then be unable to report it.** With a token of 128 characters, `1799400000 NEXT - 1 1000` gets a run on map A. `1799400100 NEXT 1799400000 1 520` comes to 161 bytes, and gets no reply. The log notes a dropped datagram, but not whose. README.md's tokens have 32 characters, and are safe. Should a token that's too long be refused at startup?
