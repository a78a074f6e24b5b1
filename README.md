# Next Road to Plow
This UDP server tells a county's snowplows where to plow next, over radios that manage only a few short messages a minute. A truck reports what it has finished, where it is and how much salt it has. One message comes back, with the turns to take, or the way to the nearest depot to refill. The office reports snow, closes roads and sets how heavily salt is spread.

- A **lane** is one direction of a road, between two numbered junctions. It's **waiting** if it's open, has snow on it and isn't held by a truck.
- A **run** is an unbroken stretch of lanes that one truck is given to plow. The truck **holds** it until its next request, or until the office takes it back. It never expires, since a truck that's out of radio range may still be plowing.
- A **leg** is one step of the directions. `L18` means "turn left, and keep to the road until junction 18".

## Running it
Build the server, make a token for a truck and one for the office, and start it on the sample map. In bash:

    stet build
    truck=$(od -An -N16 -tx1 /dev/urandom | tr -d ' ')
    office=$(od -An -N16 -tx1 /dev/urandom | tr -d ' ')
    printf 'plow7 0 %s\ndesk 1 %s\n' $truck $office > tmp/tokens
    tmp/main --listen 127.0.0.1:7569 --map sample/county.map --tokens tmp/tokens --data data &

Once it says that it's listening, report 40 mm of snow, and ask for work from junction 1 with 700 kg of salt. Each comment shows the reply.

    exec 3<> /dev/udp/127.0.0.1/7569
    ask() { echo "$*" >&3; timeout 5 dd bs=200 count=1 status=none <&3; }
    ask $office 1 SNOW 40         # 1 OK
    ask $truck 1 NEXT - 1 700     # 1 RUN 698kg PLOW N6 U5 L2 U8
    ask $truck 2 NEXT 1 8 2       # 2 REFILL 9 200kg DRIVE E9
    ask $office 2 STATUS          # 2 LANES 18 waiting 0 held
    kill $!                       # SIGTERM stops the server.

The map and the tokens are read at startup. If it refuses either, the server says why and exits with code 2.

### Tokens
Each line of the tokens file has a name of up to 32 bytes, a role (0 for a truck, 1 for the office) and a token of up to 95 bytes. A name may be on only one line.
- **Give each truck its own random token,** as above. Nothing slows down guesses, and two trucks that share one can be put on the same road.
- **Tokens and replies aren't encrypted or signed,** so run the server on the radio's private network.
- A line may have `sha256:` and the token's hash in hex in place of the token. **A hashed token's length can't be checked,** so keep to 95 bytes yourself.
- **If a line has its name and token swapped, the error may show that token.** Replace it.

### Saved data
The data folder keeps the answers, the snow, what's been plowed, the closures and the rate across restarts. A second server on the same folder exits with code 3.
- **After the first start, set `DATA_THERE=1`.** The server then won't start if its data is missing.
- **Call the trucks in before restoring a backup, or when the log tells of a torn write.** The server may have forgotten a run, and can give its lanes to another truck.
- **A build from before the salt rate refuses data that has had a rate.**

## The protocol
A request is one datagram, `TOKEN NUMBER COMMAND`, and its reply is `NUMBER ANSWER`. Neither is over 160 bytes. Each sender numbers its requests upward, from 1 to 9999999999, and may skip. If no reply comes, send the very same request again. Ignore a reply with any other number.

A datagram with no valid token or number gets no reply. Nor does a request past a sender's 60 a minute, or while two of its others are in progress.

| From | Command | Meaning |
|-|-|-|
| Truck | `NEXT FINISHED JUNCTION SALT` | I'm at this junction with this many kilograms (up to 99999). What next? |
| Truck | `BLOCKED RUN A B SALT` | I'm at junction A, and can't get through to B. Close that road, and answer as for `NEXT - A SALT`. |
| Truck | `PARK FINISHED` | I want no more runs for now. |
| Office | `SNOW MM` | Another 1 to 1000 millimeters have fallen. |
| Office | `STATUS [TRUCK]` | How many lanes are left, and what run has this truck, or the one that's been out longest? |
| Office | `RELEASE TRUCK RUN` | Take back this run. **Make sure first that the driver has stopped.** |
| Office | `CLOSE A B`, `OPEN A B` | Close or open the lanes, either way, that directly join these junctions. It's OK if they already are. |
| Office | `CLOSED [SKIP]` | Which roads are closed? Leave out the first SKIP (up to 999999). |
| Office | `RATE [PERCENT]` | Set the salt rate, from 25 to 300, or ask what it is. |

A run goes by the number of the request that got it. FINISHED is that number, or `-` if there's no finished run to report. **A new request ends the truck's run either way,** and an unfinished one is given out again.

| Answer | Meaning |
|-|-|
| `RUN 720kg [150%] [DRIVE legs] PLOW legs` | Drive there with the blade up, and then plow. It takes this much salt at this rate, or at 100 if none is given. |
| `DRIVE legs` | The work is too many turns away. Go this far, and ask again. |
| `REFILL 9 200kg [DRIVE legs]` | Load at least this much at the depot at junction 9. If the legs end short of it, ask again there. |
| `WAIT` | No lane needs you. Ask again later. |
| `STRANDED` | No depot can be reached from here by open roads. |
| `CANCELED` | The office took back the run that this request got. |
| `OK` | It's done. |
| `LANES 12 waiting 4 held [2 closed] [RUN plow7 1 35min]` | This answers STATUS. A lane may be both held and closed. |
| `CLOSED 2 1-2 2-3` | This many roads are closed. Up to ten are listed, in order of their junctions' numbers. |
| `RATE 150` | This is the salt rate. |
| `ERR stale 7`, `ERR reused` | Your latest number is 7, or this one was used for something else. Use a higher one. |
| `ERR syntax`, `ERR denied` | The command is malformed, or is for the other role. |
| `ERR junction`, `ERR road`, `ERR unheld` | There's no such junction, no such road, or the truck doesn't hold that run. |
| `ERR truck` | The name in a STATUS isn't a truck's in the tokens file, and holds no run. |
| `ERR down` | The request may or may not have been saved. Send it again. |

**Answers already given stand.** A closure or a new rate takes back no run and changes no repeat.

### Following the legs
An answer has at most 16 legs. The first starts with `N`, `E`, `S` or `W`. Later ones start with `L`, `R`, `A` (ahead, less than 45° to either side) or `U` (turn back). To keep to the road at a junction, take the only way that isn't back, or else the one ahead. Where two roads fit a leg's letter, it names the very next junction on the one to take. A closed road is still there to see, so it counts in all of this.

## How work is chosen
Only the waiting lanes within a truck's **reach** count for it, which are those that it can get to, drive and leave for a depot. Reach and distances go by open roads, so a truck may be told to WAIT while STATUS shows lanes waiting.

A lane's need is its priority (main 9, secondary 3, local 1) times the snow since it was plowed, and up to twice that as it's neglected. One that has never been plowed, such as one that's new to the map, counts double, on at most 200 mm of all the snow ever reported. The server looks for the stretch that clears the most need for each meter driven, counting the drive to it. It finds a good one, and not always the best. That takes about 30 ms on 40,000 lanes, and about a second and 300 MB on the largest map that's allowed.

### Salt
The rate is 100 until the office sets it. A kilometer of lane takes that percentage of 60 kg on a main road, 45 on a secondary one and 30 on a local one. Each lane is then rounded up to a whole kilogram. **A driver should leave the spreader at a run's rate until the next RUN.**

A truck is sent to its nearest depot if it has under 200 kg, whatever the rate or the snow, or if lanes are waiting and it can salt none of them.

It's also sent there if a lane that it can't salt is nearer, by way of that depot, than every lane that it can salt is direct. Distances are to a lane's start, a tie isn't nearer, and need doesn't count. The load is the least that any such lane takes. A truck is exempt from this, even after a RATE, if it's kept on its way after a DRIVE, or if its last answer was REFILL and it now asks at a depot.
- **The server doesn't know how much a truck holds.** A full truck may be called back between runs, and should load what it can and ask again. It's then given any work that its salt covers, however far off, so fill up at every REFILL.
- **A lane that no truck can salt stays waiting, and the office isn't told why.** Split it, or lower the rate.

### Closed roads
A road stays closed until an OPEN, and keeps gathering snow and neglect. A truck that was already sent over it finds out when it gets there. If that truck reports its run as finished, every lane is cleared, since it may have got through first.

In a BLOCKED, RUN is the run's number. **A driver who hasn't begun to plow has to send `-`,** or unplowed lanes may be cleared. If the truck holds that run and it plows the lane from A to B, the lanes before its first lane that leaves A are cleared, whatever salt is reported. So **a driver who had come back to A has some lanes plowed again.**

**Any truck can close any road,** since the server doesn't know where trucks are. The office should look at CLOSED from time to time.

## The map
sample/county.map is an example. A `#` starts a comment, and a junction has to come before the lines that use it.

    junction ID EAST NORTH             # ID is 1 to 99999, and the place is in meters
    depot ID
    road FROM TO PRIORITY METERS       # a lane each way; main, secondary or local; up to 100000 m
    oneway FROM TO PRIORITY METERS

Turns are worked out from the junctions' places, so put a junction at a sharp bend. Only one lane can run from one junction to another, and at most 16 can leave one. A map is refused if a truck could be stranded with every road open, or if a road is under half as long as the straight line between its junctions. **Smaller slips get through,** and can leave a truck short of salt. Older builds allowed such short roads, so **end any run on one before upgrading,** since it won't fit the corrected map.

An edited map has to fit what's saved. Each held run's legs must still lead from the junction that its truck reported over exactly its lanes, for the salt that it states, at its own rate. Each closed road must still have a lane. Otherwise the server names each such run and road, changes nothing that's saved, and won't start.
- **Keep the old map.** If the new one is refused, start on the old one, end or RELEASE those runs, and OPEN those roads. A truck should end its run with PARK, since a NEXT may get it another on the same road.
- **A junction is known only by its number,** and a lane's history goes by its two junctions. If you give a held run's numbers to other places, and it still fits, a second truck can be given the real road.

## What's proved
These hold for every map and every request.

**Requests**
- A repeat of a sender's latest request gets the same answer and changes nothing. Nobody else can change that answer, except by a RELEASE of that very run.
- A request is carried out only in its sender's name, and only if its role allows it. It's then refused just if its number is old or reused, or it names a junction, a road, a run or a truck that isn't there. A refusal changes nothing.
- A new SNOW, RATE, CLOSE, OPEN or BLOCKED changes the snow, the rate or its road as described, and nothing else does. A request that asks for nothing back is answered OK, and a question about the rate is answered truly.
- STATUS shows the named truck's run, or else the oldest. A held run can always be seen and taken back, even if its truck has left the tokens file.
- The reply to a truck's request that's carried out fits in 160 bytes.

**Runs**
- No lane is ever held by two trucks.
- A new run has the latest rate, states just the salt that its lanes take, and takes no more than the truck reported.
- A run is an unbroken stretch of waiting lanes within reach, with none twice. A driver who follows its legs plows exactly those lanes, and the legs fit no other route.
- Only a truck's report of the run that it holds clears lanes, each in its own direction. A finished run clears exactly its lanes, and a BLOCKED those described above, which are never ahead of the truck.
- Nothing is served unless the checks at startup pass. They find exactly the held runs and closed roads that don't fit the map, and no request leaves a truck with such a run.

**Where trucks are sent**
- No new answer leads over a closed road, or to where no depot can be reached. A truck is told that it's STRANDED just if it's already in such a place, and to WAIT only if no lane is waiting within its reach.
- A truck with 200 kg that can salt such a lane gets a REFILL just when the rule under Salt says so, and for just that load. Otherwise it gets a RUN or a DRIVE.
- A REFILL names the nearest depot. Its legs end there, or fill the message and end nearer to a depot. Its load is more than the truck has, and enough for a waiting lane if any is within reach.
- A DRIVE ends nearer to a waiting lane that the truck can salt. A truck that asks again there with 200 kg gets a run or is brought nearer to the same lane, unless it can no longer have or salt that lane. So it isn't sent around in circles.

### Where the proofs stop
- They begin once the map, the tokens and the request have been read, and end with the answer that's saved. They rely on the libraries for the store and for searching the roads.
- They take a truck's word for its place, its salt and what it has plowed, and take a BLOCKED that names a run to mean that plowing has begun. To them a truck is a name, and a lane is a pair of junctions.
- Apart from a held run's fit, they speak of the map, the closures and the rate as they were when an answer was given.
- They don't promise that a REFILL leads to work, or that a request is answered at all.

## What's only tested
- The choice of lanes for a run is only tested, including their needs and the limits on its length. So are the salt for a kilometer, that each drive is the shortest, and the choice between depots that tie.
- Tests show that a truck that can't work is told to load no more than it needs, and that a lone truck that does as it's told clears every lane that it can reach and salt.
- Reading and checking requests, tokens and the map is only tested. So are the text of replies, the counts and minutes in STATUS, the list in CLOSED, and the size of those two replies and of an ERR.
- Simulations test crashes, power failures, bad disks, requests that come at once and the limits on a sender. They also test that what's saved outlasts restarts and edits to the map, and is given to the checks at startup.

`stet prove --thorough` checks the proofs, and `stet test --thorough --scripts` runs the tests. Those include a slow model that knows only the map and the replies, and follows generated requests on maps of 16 and 136 junctions.
