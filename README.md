# Next Road to Plow
A UDP server that gives a snowplow its next run of road. A truck reports the run that it finished, where it is and how much salt it has. One short message comes back, with the turns to take, or the way to the nearest depot.

## Running it
In bash:

    stet build
    truck=$(od -An -N16 -tx1 /dev/urandom | tr -d ' ')
    office=$(od -An -N16 -tx1 /dev/urandom | tr -d ' ')
    printf 'plow7 0 %s\ndesk 1 %s\n' $truck $office > tmp/tokens
    tmp/main --listen 127.0.0.1:7569 --map sample/county.map --tokens tmp/tokens --data data &

Once it says that it's listening:

    exec 3<> /dev/udp/127.0.0.1/7569
    ask() { echo "$*" >&3; timeout 5 dd bs=200 count=1 status=none <&3; }
    ask $office 1 SNOW 40         # 1 OK
    ask $truck 1 NEXT - 1 700     # 1 RUN 698kg PLOW N6 U5 L2 U8
    ask $truck 2 NEXT 1 8 2       # 2 REFILL 9 200kg DRIVE E9
    ask $office 2 STATUS          # 2 LANES 18 waiting 0 held

Each line of the tokens file has a name (up to 32 bytes), a role (0 for a truck, 1 for the office) and a random token. **Tokens and replies aren't encrypted or signed,** so run it on the radio's private network. The map and the tokens are read at startup. SIGTERM stops it.

## The protocol
A request is one datagram, `TOKEN NUMBER COMMAND`, and its reply is one datagram, `NUMBER ANSWER`. Neither is over 160 bytes. Each sender numbers its requests upward, from 1 to 9999999999, and may skip. If no reply comes, send the very same request again. Ignore a reply with any other number.

| From | Command | Meaning |
|-|-|-|
| Truck | `NEXT FINISHED JUNCTION SALT` | I'm at this junction with this many kilograms (up to 99999). What next? |
| Truck | `PARK FINISHED` | I want no more runs for now. |
| Office | `SNOW MM` | Another 1 to 1000 millimeters have fallen. |
| Office | `STATUS [TRUCK]` | How many lanes are left, and what run has this truck, or the one that's been out longest? |
| Office | `RELEASE TRUCK RUN` | Take back this run, as after a breakdown. Make sure first that the driver has stopped. |

A run goes by the number of the request that got it. FINISHED is that number, or `-` if there's no finished run to report. **A new request ends the truck's run either way,** and an unfinished one is given out again.

| Answer | Meaning |
|-|-|
| `RUN 480kg [DRIVE legs] PLOW legs` | Drive there with the blade up, and then plow. It takes this much salt. |
| `DRIVE legs` | The work is too many turns away. Go this far, and ask again. |
| `REFILL 9 200kg [DRIVE legs]` | Load at least this much at the depot at junction 9. If the legs end short of it, ask again there. |
| `WAIT` | No lane needs you. Ask again later. |
| `CANCELED` | The office took back the run that this request got. |
| `OK` | Done. |
| `LANES 12 waiting 4 held [RUN plow7 1 35min]` | The answer to STATUS. |
| `ERR stale 7`, `ERR reused` | Your latest number is 7, or this number was used for something else. Use a higher one. |
| `ERR syntax`, `denied`, `junction`, `unheld` | A bad command, the wrong role, no such junction, or the truck doesn't hold that run. Nothing changed. |
| `ERR down` | It may or may not have been saved. Send it again. |

A datagram with no valid token or number gets no reply, and nor do a sender's requests past 60 a minute.

### Legs
`L18` means "turn left, and keep to the road until junction 18". The first leg starts with `N`, `E`, `S` or `W`. Later ones start with `L`, `R`, `A` (ahead, less than 45° to either side) or `U` (turn back). To keep to the road at a junction, take the only way that isn't back, or else the one ahead. Where two roads fit a leg's letter, it names the very next junction on the right one. An answer has at most 16 legs.

## The map
See sample/county.map. A `#` starts a comment, and a junction has to come before the lines that use it.

    junction ID EAST NORTH             # ID is 1 to 99999, and the place is in meters
    depot ID
    road FROM TO PRIORITY METERS       # a lane each way; main, secondary or local; up to 100000 m
    oneway FROM TO PRIORITY METERS

Turns are worked out from the junctions' places, so put a junction at a sharp bend. Only one lane can run from one junction to another, and at most 16 can leave one. The server won't start if a truck could be stranded.

## How a run is chosen
A lane's need is its priority (main 9, secondary 3, local 1) times the snow since its last pass, and up to twice that as it's neglected. The server looks for the unbroken stretch that clears the most need for each meter driven, counting the empty drive to it. It finds a good one, and not always the best. That takes about 30 ms on a map of 40,000 lanes, and about a second and 250 MB on the largest that's allowed.

## What's proved
These are about the answers that the server works out and saves. They rely on the store's library.
- A repeat of a sender's latest request gets the same answer and changes nothing. Nobody else's request changes that answer, except a RELEASE. An older or reused number is refused.
- No lane is ever held by two trucks. The store also checks this on every change.
- A run's lanes never take more salt than the truck reported, and the run states just what they take.
- When a truck finishes the run that it holds, exactly that run's lanes are recorded as plowed, each in its own direction. No other request records a pass.
- A truck with at least 200 kg gets a run, or is sent toward one, if its salt covers any of the waiting lanes that were found. Finding them is only tested.

## What's only tested
- That a run is connected, and that its legs lead a driver over exactly its lanes. A simulated driver follows them on generated maps.
- The choice of run and of depot, the text of the messages and their size, the map's checks, tokens and roles.
- That an answer that was sent survives a crash, a power failure or a bad disk, and that trucks may ask at the same time.
