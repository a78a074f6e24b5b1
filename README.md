# Next Road to Plow
A UDP server that gives a snowplow its next run of road. A truck reports the run that it finished, where it is and how much salt it has. One short message comes back, with the turns to take, or the way to the nearest depot.

## Running it
In bash:

    stet build
    truck=$(od -An -N16 -tx1 /dev/urandom | tr -d ' ')
    office=$(od -An -N16 -tx1 /dev/urandom | tr -d ' ')
    printf 'plow7 0 %s\ndesk 1 %s\n' $truck $office > tmp/tokens
    tmp/main --listen 127.0.0.1:7569 --map sample/county.map --tokens tmp/tokens --data data &

Once it says that it's listening:

    exec 3<> /dev/udp/127.0.0.1/7569
    ask() { echo "$*" >&3; timeout 5 dd bs=200 count=1 status=none <&3; }
    ask $office 1 SNOW 40         # 1 OK
    ask $truck 1 NEXT - 1 700     # 1 RUN 698kg PLOW N6 U5 L2 U8
    ask $truck 2 NEXT 1 8 2       # 2 REFILL 9 200kg DRIVE E9
    ask $office 2 STATUS          # 2 LANES 18 waiting 0 held

Each line of the tokens file has a name (up to 32 bytes), a role (0 for a truck, 1 for the office) and a random token (up to 95 bytes, so that every request fits in a message). Give each truck its own line. If a name is on more than one, or its token is too long, the server gives that name, and exits with code 2. A line may have `sha256:` and the token's hash in hex in place of the token. **A hashed token can't be checked,** so keep it to 95 bytes yourself. Make the tokens as above, since nothing slows down guesses. **Tokens and replies aren't encrypted or signed,** so run it on the radio's private network. The map and the tokens are read at startup. SIGTERM stops it.

After the first start, set `DATA_THERE=1`. The server then refuses to start if its data is missing, and so can't forget who holds which lanes.

## The protocol
A request is one datagram, `TOKEN NUMBER COMMAND`, and its reply is one datagram, `NUMBER ANSWER`. Neither is over 160 bytes. Each sender numbers its requests upward, from 1 to 9999999999, and may skip. If no reply comes, send the very same request again. Ignore a reply with any other number.

| From | Command | Meaning |
|-|-|-|
| Truck | `NEXT FINISHED JUNCTION SALT` | I'm at this junction with this many kilograms (up to 99999). What next? |
| Truck | `BLOCKED RUN A B SALT` | I'm at junction A with this much salt, and can't get through to B. Close that road. What next? |
| Truck | `PARK FINISHED` | I want no more runs for now. |
| Office | `SNOW MM` | Another 1 to 1000 millimeters have fallen. |
| Office | `STATUS [TRUCK]` | How many lanes are left, and what run has this truck, or the one that's been out longest? |
| Office | `RELEASE TRUCK RUN` | Take back this run, as after a breakdown. Make sure first that the driver has stopped. |
| Office | `CLOSE A B`, `OPEN A B` | Close or open the lanes, either way, that directly join these junctions. It's OK if they already are. |
| Office | `CLOSED [SKIP]` | Which roads are closed? Leave out the first SKIP of them (up to 999999). |
| Office | `RATE PERCENT`, `RATE` | Set the county's salt rate, from 25 to 300, or ask what it is. |

A run goes by the number of the request that got it. FINISHED is that number, or `-` if there's no finished run to report. **A new request ends the truck's run either way,** and an unfinished one is given out again.

In a BLOCKED, RUN is the run's number if the driver was plowing, and otherwise `-`. If the truck holds that run and the lane from A to B is in it, the lanes before the run's first lane that leaves A are cleared, whatever salt is reported. The server can't know which time the truck is at A, so **a driver who had come back to A has some lanes plowed again.** The answer is that of `NEXT - A SALT`, with the road closed.

| Answer | Meaning |
|-|-|
| `RUN 720kg [150%] [DRIVE legs] PLOW legs` | Drive there with the blade up, and then plow. It takes this much salt with the spreader at this rate, or at 100 if none is given. |
| `DRIVE legs` | The work is too many turns away. Go this far, and ask again. |
| `REFILL 9 200kg [DRIVE legs]` | Load at least this much at the depot at junction 9. If the legs end short of it, ask again there. |
| `WAIT` | No lane needs you. Ask again later. |
| `STRANDED` | No depot can be reached from here by open roads. You hold no run. |
| `CANCELED` | The office took back the run that this request got. |
| `OK` | Done. |
| `LANES 12 waiting 4 held [2 closed] [RUN plow7 1 35min]` | The answer to STATUS. A lane may be both held and closed. One that's only cut off is still waiting. |
| `CLOSED 2 1-2 2-3` | The number of closed roads, and up to ten of them, in order of their junctions' numbers. |
| `RATE 150` | The salt rate. |
| `ERR stale 7`, `ERR reused` | Your latest number is 7, or this number was used for something else. Use a higher one. |
| `ERR syntax`, `denied`, `junction`, `road`, `unheld` | A bad command, the wrong role, no such junction, no lane between the two junctions, or the truck doesn't hold that run. Nothing changed. |
| `ERR truck` | The name in a STATUS isn't a truck's in the tokens file, and holds no run. Nothing changed. |
| `ERR down` | It may or may not have been saved. Send it again. |

A datagram with no valid token or number gets no reply, and nor does a request past a sender's 60 a minute, or while two of its others are in progress.

### Legs
`L18` means "turn left, and keep to the road until junction 18". The first leg starts with `N`, `E`, `S` or `W`. Later ones start with `L`, `R`, `A` (ahead, less than 45° to either side) or `U` (turn back). To keep to the road at a junction, take the only way that isn't back, or else the one ahead. Where two roads fit a leg's letter, it names the very next junction on the one to take. An answer has at most 16 legs. A closed road is still there to see, so it counts in all of this.

## The salt rate
The rate is 100 until the office sets it, and it outlasts restarts. A kilometer of lane takes that percentage of 60 kg on a main road, 45 on a secondary one and 30 on a local one. Each lane is then rounded up to a whole kilogram. Every new answer to a NEXT or a BLOCKED goes by that. The 200 kg below which a truck refills, and a lane's need, are the same at any rate.

**Answers already given stand.** A run keeps the rate that it was given out at, and a repeat gives that rate. So a driver should leave the spreader as it is until the next RUN, which may bring a new rate.

## Closed roads
A closure outlasts restarts, and only OPEN ends it. A closed lane keeps gathering snow and neglect, but isn't waiting.

No new answer drives or plows a closed lane. Every distance, and the nearest depot, goes by open roads. A lane is within a truck's reach if, by open roads, the truck can get to it, drive it and go on to a depot. Only waiting lanes within reach count toward its answer, so it may be told to WAIT while STATUS shows lanes waiting.

**Answers already given stand.** A closure takes back no run and changes no repeat, so a truck that was already sent over the road finds out when it gets there. If it finishes its run, all of the lanes are cleared, since it may have got through first.

**Any truck can close any road,** since the server doesn't know where trucks are. The office should look at CLOSED from time to time.

## The map
See sample/county.map. A `#` starts a comment, and a junction has to come before the lines that use it.

    junction ID EAST NORTH             # ID is 1 to 99999, and the place is in meters
    depot ID
    road FROM TO PRIORITY METERS       # a lane each way; main, secondary or local; up to 100000 m
    oneway FROM TO PRIORITY METERS

Turns are worked out from the junctions' places, so put a junction at a sharp bend. Only one lane can run from one junction to another, and at most 16 can leave one. The server won't start if a truck could be stranded with every road open.

Nor will it start if a road, one-way or not, is less than half as long as the straight line between its junctions. It gives the line's number, and exits with code 2. **Smaller slips get through,** and can leave a truck short of salt. If your map has such a road, end any run on it before upgrading from a version that allowed it: the old map will be refused, and the run won't fit the corrected one.

### Editing it
The server won't start on a map that no longer fits a held run. A run fits if its legs, DRIVE and PLOW, can still be followed from the junction that the truck reported, and plow exactly its lanes, for the salt that it states, at its own rate. Otherwise the server names each such truck and run on standard error, changes nothing that's saved, and exits with code 2. A DRIVE or a REFILL holds nothing, so it never stops a start, and a repeat gets its old legs. A held run over a closed road still fits.

Nor will it start if no lane joins a closed road's junctions any more. It names each such road, as in `2-3`, and exits in the same way.

**Keep the old map.** If the new one is refused, start on the old one, and end or RELEASE those runs, and OPEN those roads. A truck should end its run with PARK, since a NEXT may get it another on the same road.

**A junction is known only by its number.** If you give a held run's numbers to other places, and its legs and salt still work out, the server takes that for the same road. A second truck can then be given the real one.

## How a run is chosen
A lane's need is its priority (main 9, secondary 3, local 1) times the snow since its last pass, and up to twice that as it's neglected. A lane that has never been plowed, such as one that's new to the map, counts the snow that has ever been reported, but at most 200 mm. It counts double, and waits until it's plowed. A lane that has been plowed counts all of its snow.

The server looks for the unbroken stretch that clears the most need for each meter driven, counting the empty drive to it. It finds a good one, and not always the best. That takes about 30 ms on a map of 40,000 lanes, and about a second and 300 MB on the largest that's allowed.

## When a truck refills
Here, only the waiting lanes within the truck's reach count. Unless it's stranded, a truck is sent to its nearest depot if it has under 200 kg, even when there's no snow, or if lanes are waiting and it can salt none of them.

It's also sent there if some waiting lane that it can't salt is nearer, going by way of that depot, than every waiting lane that it can salt, going direct. Distances are by road, to a lane's start, and a tie isn't nearer. Nor is a lane that can't be reached from the depot. The load is the least salt that any such nearer lane takes. Two trucks are exempt from this:
- one whose last answer was REFILL and that now asks at a depot, since it may hold no more;
- one that's being kept on its way after a DRIVE.

**The server doesn't know how much a truck holds.** So a full truck may be told to load more, and may be called back between runs for as long as that lane waits. It should go to the depot, load what it can and ask again. It's then given any work within reach of the depot that its salt covers, however far off, so it pays to fill up at every REFILL. The rule goes by distance alone, and not by how badly either lane needs plowing.

## What's proved
These hold for every map and every request.

**Requests**
- A repeat of a sender's latest request gets the same answer and changes nothing. An older or reused number is refused.
- A request is carried out only in its sender's name, and only if its role allows it. Such a request with a new number is refused only if it names a junction, a road or a run that isn't there, or is a STATUS for a name that isn't a truck's and holds no run. Those are always refused. A refusal changes nothing.
- Nobody else's request changes a sender's answer, except a RELEASE of that very run, which turns it into CANCELED.
- A PARK, SNOW, RELEASE, CLOSE, OPEN or `RATE PERCENT` that's carried out is answered OK.
- STATUS shows the run that the named truck holds, or with no name, the one that's been out longest. It shows none only if there's none. A run that's held can be seen and taken back whether or not its truck is in the tokens file.
- A SNOW adds its depth once, and nothing else changes the total. The store also checks on every change that it never goes down.
- The rate begins at 100. A new `RATE PERCENT` replaces it, and nothing else changes it. A new `RATE` is told what it is.

**Runs**
- No lane is ever held by two trucks. The store also checks this on every change.
- A new run has the rate that was last set. At that rate, its lanes never take more salt than the truck reported, and the run states just what they take. A lane's salt is rounded up once, after the rate is applied.
- A run is one unbroken stretch of the map that starts where its drive ends. It has at least one lane, none twice, and only lanes with snow on them.
- A driver who follows a run's legs from the reported junction, by the rules under Legs, plows exactly its lanes. The legs fit no other route.
- The check at startup finds exactly the held runs that don't fit the map, and nothing is served unless it found none. No request leaves a truck with a run that doesn't fit.
- When a truck reports that it has finished the run that it holds, exactly that run's lanes are recorded as plowed, each in its own direction, as of when the run was given out. When it's blocked on a lane of that run, just the lanes before the run's first lane from that junction are. No other request records a pass.
- Whichever time a truck is at a junction as it plows its run, a BLOCKED there clears no lane that's still ahead of it.

**Closed roads**
- A new CLOSE or BLOCKED closes its road, and a new OPEN opens it. Nothing else changes what's closed, so a repeat doesn't.
- A driver who follows a new answer's legs on the whole map takes no closed lane, and ends where a depot can be reached by open roads. For a BLOCKED, that's with its own road closed.
- A truck is told that it's STRANDED just if it can reach no depot.
- The check at startup finds exactly the closed roads that the map doesn't have, and nothing is served unless it found none.

**Getting work,** by a NEXT or a BLOCKED. Distances are by open roads, and salt is at the rate that was last set.
- A lane is waiting for a truck if it's open, has snow, is within that truck's reach, and no other truck holds it. A run has only such lanes, and a truck is told to WAIT only if there's none.
- A truck with at least 200 kg that can salt a waiting lane gets a REFILL just when the rule above says so, and for just that load. Otherwise it gets a RUN or a DRIVE.
- A truck that's sent to a depot and can load no more is still given work, if it has 200 kg and can salt a waiting lane within reach of that depot.
- The legs of a DRIVE can be followed, and end nearer by road to a lane that's waiting and that the truck can salt. A truck that asks again there with at least 200 kg gets a run, or is brought nearer to the same lane. So it isn't sent around in circles. But it may be turned back if that lane is taken, closed or cut off meanwhile, or if its salt no longer covers the lane, as after a RATE.
- A REFILL names the nearest depot by road. Its legs end there, or else fill the message and end nearer to a depot than the truck was. Its load is more than the truck has, and enough for one of the lanes that are waiting, if any are.
- The reply to a NEXT, a BLOCKED or a PARK that's carried out has at most 160 bytes.

### Where the proofs stop
- They begin with the map, the names' roles, the request and its sender once those have been read, and end with the answer that's saved. Of the reply's text, only its size is proved.
- Apart from a held run's fit, what's said of an answer is about the map, the closures and the rate as they were when the answer was given.
- A truck is a name in the tokens file, and a lane is a pair of junctions. Two trucks that share a token, or a junction's number that's given to another place, can put two trucks on one road.
- They take a truck's word for where it is, how much salt it has and what it has plowed. A BLOCKED that names a run is taken to mean that its DRIVE is over, and plowing has begun.
- They don't promise that a REFILL leads to work. Its load may be more than the truck holds, and closures may leave no way from the depot to the lane that it's for.
- They don't promise an answer. A request gets no reply if it's past a sender's limits, panics or never ends. One that gets `ERR down` isn't refused, and may have been carried out.
- They rely on the libraries for the store and for searching the roads.

## What's only tested
- Which of the waiting lanes make up a run, its limits in length, the preference for main roads and neglected ones, the 200 mm for a lane that has never been plowed, and that a fresh search does at least as well as any single lane.
- That the way to a run or a depot is the shortest.
- That a truck with under 200 kg, or that can salt no waiting lane, is told to load no more than it needs.
- How much salt a kilometer of each kind of road takes, and which of two depots is chosen in a tie.
- That the rate outlasts a restart, and that a RUN's text gives it unless it's 100.
- That a lone truck that does as it's told, whatever it holds, clears every lane that it can salt. One that reports each blocked road it meets is never sent back to it, and ends by waiting or stranded.
- Reading requests, tokens and the map, the checks that no name is listed twice, no token is too long, no road is too short and no truck can be stranded while nothing is closed, the text of the replies, the counts and minutes in STATUS, the count and the list in CLOSED, and the size of those two replies or an ERR. A model that knows only the map and the replies' text follows series of requests on generated maps of 16 and 136 junctions.
- That an answer that was sent survives a crash, a power failure or a bad disk, that requests may come at the same time, and the limits on one sender's requests.
- That history, closures and held runs outlast an edit to the map, that the checks at startup are given the saved runs and closures, and that a refused start names them, exits with 2 and saves nothing.
