# Fleet maintenance work queue

This is a TCP server for a data center team that has thousands of reboots and repairs to get through without taking a service down. Operators load a map of the machines and the services that they host, say how many healthy copies each service needs, and queue orders. An agent on each machine calls in. Once every service on that machine can spare it, the server *releases* all of its pending orders as one *bundle*, and the machine's *outage* begins. The agent confirms each order, and then reports that the machine is healthy, which ends the outage.

Machines take turns in one line, with urgent work first and then the oldest. A machine in line *holds* its copies for its own turn, so one behind it can go early only if that leaves enough for both. A machine that's already down doesn't wait: it gets its orders as soon as its own agent says that it's still broken. Everything is saved before it's acknowledged. NOTES.md has the exact rules.

## An example

Build the server and start it, with a token for the operator ann and one for each of two machines:

    stet build
    export OPERATOR_TOKENS=ann:ann-example-token-0001
    printf 'm1 0 m1-example-token-0001\nm2 0 m2-example-token-0001\n' > tmp/agents
    tmp/main --listen 127.0.0.1:7400 --data tmp/data --agents tmp/agents --silence-limit 1h

Then run this in bash, in another terminal. It takes both machines through their orders, one at a time, since db needs one of its two copies. The comments are the replies.

    as() { exec 3<>/dev/tcp/127.0.0.1/7400; printf '%s\n' "AUTH $1" "$2" >&3; timeout 1 cat <&3 | tail -n +2; }
    ann() { as 'OPERATOR ann-example-token-0001' "$*"; }
    m1() { as 'AGENT m1-example-token-0001' "$*"; }
    m2() { as 'AGENT m2-example-token-0001' "$*"; }

    ann SERVICE db 1             # OK
    ann MACHINE m1 rack-1 db     # OK
    ann MACHINE m2 rack-2 db     # OK
    m1 CALL                      # OK IDLE
    m2 CALL                      # OK IDLE

    ann ORDER m1 kernel reboot   # OK pending
    ann ORDER m1 disk repair     # OK pending
    ann ORDER m2 kernel reboot   # OK pending
    m1 CALL                      # OK OUTAGE 1 kernel:reboot disk:repair
    m2 CALL                      # OK WAIT db
    ann WHY m2                   # OK 1
                                 # db required=1 elsewhere=0 held=0 ahead= down=m1

    m1 CONFIRM kernel            # OK
    m1 CONFIRM disk              # OK
    m1 HEALTHY 1                 # OK
    m2 CALL                      # OK OUTAGE 2 kernel:reboot
    m2 CONFIRM kernel            # OK
    m2 HEALTHY 2                 # OK

The server remembers all of that, so to run the example again, stop it and remove tmp/data.

## What you can rely on

Stet's compiler proves claims about the code for every input, where a test tries only some. These things are proved:
- A release never takes a service below the healthy copies that it requires. Machines that were reported down, or have been quiet for too long, don't count as healthy.
- A machine that has taken an order counts as down until its own agent reports it healthy.
- A confirmed order is never sent again.
- When a machine that isn't in an outage calls with orders pending, it gets them exactly if no service blocks it. Otherwise it's told just the services that do.
- An agent's request acts only for the machine that its token was found to belong to, and only an operator's changes the map or queues an order.

These things are only tested: that nothing acknowledged is lost in a crash, that simultaneous requests act one after another, finding whose a token is, reading requests and noting when they came, wording replies, and the server's speed and use of memory. So is that no machine is starved of its turn, and that holds only while outages end on time.

The server has to take the map, the agents and the clock at their word. The last three sections of this page say exactly what's proved and what isn't.

## Running it for a real fleet

- `OPERATOR_TOKENS` is a list of `name:token`, with commas between them.
- The `--agents` file has a line for each machine: its name, a 0, and its token or `sha256:` and the token's hash in hex. To change it while the server runs, rename a new file over it. If the new one has a bad line, the server logs that and keeps all of the old tokens. To withdraw the last token, leave a blank line in the file and send SIGHUP.
- `--silence-limit` is how long a machine counts as healthy after the server reads its agent's last `CALL` or `HEALTHY`, however long the answer takes. The default is `2m`.
- `--outage-limit` is how long after its bundle's release a machine in maintenance becomes late. The default is `30m`. **Set it above the time that an outage usually takes.** A machine that waits for a late one holds nothing, so those behind it can pass it. If outages keep running late, even an urgent machine can wait forever.

Make each real token from 16 random bytes. Nothing is encrypted, so use a trusted network or a TLS proxy. After the first start, set `DATA_THERE=1`, so that the server refuses to start if its data is missing. Data from before there was a line is upgraded at the first start, and the earlier server can't open it after that, so take a backup.

**Agents that stay connected can shut operators out.** No connection is set aside for operators, so once the server is full, their sign-ins get `try_again` too. With a limit of 20,000 file descriptors, 9,936 agents filled it. The server needs two descriptors for each open connection, and 128 more. So a fleet of 20,000 agents that stay connected needs 40,128, and two more for each operator's connection. It's the hard limit that counts, which `ulimit -Hn` shows. Agents that close their connection after each reply need far fewer.

**New hardware under a retired name inherits the old machine's order ids.** If the old one had confirmed an order, `ORDER` with that id gets `OK confirmed` and queues nothing. Give the new machine a new name, or its orders new ids.

## The protocol

A request is a line of words. The first is `AUTH OPERATOR token` or `AUTH AGENT token`. A reply is `OK …` or `ERR reason`, and src/rejection.stet lists the reasons. A listing is `OK n` and then n lines. A name or an id is 1 to 128 letters, digits and `-_./`.

| An operator sends | To |
|-|-|
| `SERVICE name required` | add a service, or change how many healthy copies it needs |
| `MACHINE name rack service…` | add a machine, or replace its rack and replicas. Name a service once for each copy. The rack can't have the name of a service in the map, or the line gets `ERR rack_is_service`. That catches a line whose rack was left out |
| `DROP service`, `RETIRE machine` | remove a service that has no hosts, or a machine that has no open orders |
| `ORDER machine id reboot` or `… repair` | queue an order, unless the machine has had that id before. The reply has its status |
| `CANCEL machine id` | cancel an order that isn't confirmed |
| `REQUEUE machine id` | make a canceled or released order pending again, as if it were queued now. A pending one is left as it is, and a confirmed one gets `ERR confirmed` |
| `URGENT machine id` | mark a pending order as urgent |
| `DOWN MACHINE name`, `DOWN RACK name` | report an accident |
| `WHY machine` | list each service that blocks it, with the copies that are `required`, healthy `elsewhere` and `held` by machines ahead. `ahead` names the first five of those machines, and `down` the first five other hosts that aren't healthy |
| `QUEUE` | list the line in order. Each machine is `urgent` or `routine`, and then `ready` (healthy, and nothing blocks it), `waiting` (blocked, and holds its copies), `stuck` (healthy, but holds nothing) or `away` (not healthy) |
| `SERVICES` | list the services, with their required and healthy counts |
| `MACHINES`, `SHOW machine`, `RACK rack`, `HOSTS service` | list machines, each `healthy`, `silent`, in `maintenance`, `late` or `failed`. Only the first counts as healthy |
| `ORDERS machine` | list its orders, each `pending`, `released`, `confirmed` or `canceled`, and then `urgent` if it was marked |

| An agent sends | When | The reply |
|-|-|-|
| `CALL` | every 30 seconds or so | `OK IDLE`, `OK WAIT service…` or `OK OUTAGE n id:kind…` |
| `CONFIRM id` | it has done an order | `OK` |
| `HEALTHY n` | outage n has no orders left, and the machine is serving again | `OK` |
| `BROKEN n` | outage n has no orders left, and the machine is serving nothing | `OK OUTAGE n id:kind…`, with a new n and any orders that were pending |
| `DOWN` | its machine has stopped serving by accident | `OK` |

An accident starts a new outage, which has no orders but those that were still unconfirmed. During an outage, `CALL` repeats the orders that aren't confirmed yet, so an agent should note on its own disk that it has begun a reboot, and confirm it afterward. It should go by the order's id, since the outage's number may change. An order that's requeued comes again under the same id, so the agent should drop its note once a reply to `CALL` no longer lists that order, or `CONFIRM` is refused with `not_released` or `canceled`. It should check its health for `HEALTHY n` after it has been told n and has done the orders. After `ERR stale_outage`, it should call again and check its health afresh. Outside an outage, a `CALL` says that the machine is serving, so an agent that knows otherwise should send `DOWN` first.

The server closes the connection after `bad_token`, `unknown_command`, `line_too_long` and `try_again`. After `try_again` or no reply, a request may or may not have been saved, and it's safe to send it again. But look at `ORDERS` before repeating a `REQUEUE`: if the first was saved and the order has gone out since, the second takes it back.

## A long line

With 20,000 machines of 20 replicas in line, a call from each takes about 10 seconds when 50 call at a time, and about 25 when they connect strictly one after another. That's so even while a machine keeps failing and recovering. An accident takes milliseconds, and `QUEUE` a fraction of a second. After a restart, calls from the line wait about 2 seconds for the holds to be worked out, or a minute or two at the quotas, and other requests run meanwhile.

Some shapes of fleet are slower. What matters is how many hosts in line a machine's services have, added up over its different services:

| Machines in line | Hosts of one machine's services | A call, at worst | An `ORDER` that joins the line | An accident that stops or restarts the whole line |
|-|-|-|-|-|
| 20,000, with 256 copies of one service each | 20,000 | 0.5 ms | 0.2 ms | 0.01 s |
| 20,000, all with the same 20 services | 400,000 | 1.2 ms | 0.2 ms | 0.1 s |
| 50,000, each with 256 of 10,000 services | 380,000 | 3 ms | 2 ms | 4 s for a rack of 1,000 |
| 50,000, all with the same 256 services | 12,800,000 | 25 ms | 3 ms | 2.5 s |

Those run one at a time. So for the last two, raise `--silence-limit` until a call from every machine fits in it, or queue orders for part of the fleet at a time. And a machine that keeps failing and recovering takes that last column's time from everyone else, at each failure and each recovery. When many machines go quiet at once, every query and every report but `DOWN` waits until they're marked, which takes half a minute for a whole fleet at the quotas.

## Memory

Set the limit with `STET_MEMORY`, as in `STET_MEMORY=256M`. Allow roughly 8 MB, plus 1.5 KB for each machine, 30 bytes for each replica (80 on a machine that has over 50 or so), 700 bytes for each order that has ever been queued, and 40 KB for each open connection. Names of over 30 bytes or so take more. So 20,000 machines of 20 replicas, with an order each, need about 64 MB, and 50,000 of 256 about 1.2 GB. The server also takes no more than one connection for each 40 KB of the limit.

The server refuses new services, machines, replicas and orders with `try_again` while it still has the memory to record accidents, list the line, and release and finish the orders that it has. If you lower the limit, or an earlier server filled it, `QUEUE` and `MACHINES` may fail until it's raised.

## What's proved, in detail

The numbers are those of the rules in NOTES.md. A machine is *in service* if it isn't in an outage, so it's either healthy or silent. A *command* is an operator's request that changes something, and a *report* is any request from an agent. A report is *recent* if the server read it within the silence limit.

**Releases (1, 4)**
- A release to a machine that's in service leaves each of its services with its required healthy copies, whatever is urgent or late. It would still do so if every machine ahead that holds copies went too.
- A recent `CALL` from any machine in the map is accepted. If it's in service and has an order pending, it's released exactly if no service blocks it, and its bundle has every pending order.
- A machine that's in an outage gets pending orders only by its own agent's `BROKEN` for that outage, once no order is unconfirmed. Such a `BROKEN` gets all of them, whatever the line, and even if a service is short of copies. It changes no healthy count, since the machine already counts as down.
- The map changes only by a command, and just as that says. A service stays in it while it has a host, and a machine while it has an open order. No machine is loaded with a service's name for its rack.

**The line (4, 8)**
- A machine's place is that of its oldest urgent pending order, or else of its oldest pending one, and every urgent place is ahead of every routine one. A new or requeued order counts as the newest of all.
- A call is judged by just the copies that the machines ahead of it hold, by the rule for holding in NOTES.md.
- When every machine in maintenance is late, nothing blocks the first healthy machine in line that its services can spare. So its next call releases it.
- Whenever a report other than `DOWN` is answered, a machine is late exactly if the outage limit has passed since its release. No request renews that time but one that releases a new bundle.
- `QUEUE` has the machines that are in line, in the order of their places, and the word that it gives each, from `ready` to `away`, is the right one.
- Once the holds have been worked out after a start, every change leaves them right, so nothing makes a call wait for them again.

**Health (1, 2, 10)**
- `DOWN` is accepted for any machine in the map, or any rack that holds one, and never waits for the holds or for quiet machines to be marked. It puts each of those machines in an outage, and no other. That outage has a number that was never used, and no machine ever goes back to an earlier one. An accepted `BROKEN` gives a new number too, so a `HEALTHY` for an earlier outage can't undo either.
- A machine starts to count as healthy, or has its time renewed, only by its own agent's `CALL` or `HEALTHY`, and only from the time that it was read. Taking that time is only tested.
- Whenever a report other than `DOWN` is answered, no machine counts as healthy whose time is more than the silence limit ago. A machine is marked silent only if its time is, or if the clock was set back past its last call.
- No command but `DOWN` changes the health of a machine that stays in the map.
- A machine with an unconfirmed order counts as down. It stays in an outage until its own agent reports it healthy after that outage. If it's retired before then, it's in an outage when it's loaded again.
- A recent `HEALTHY` for the current outage, with no order unconfirmed, is accepted and makes the machine count as healthy. No `HEALTHY` is acknowledged that leaves the machine in an outage.

**Orders (3)**
- A `CONFIRM` of an order that's released or already confirmed is accepted, and leaves it confirmed. Nothing else confirms an order. If an order was requeued and released again, a delayed `CONFIRM` from its first release counts for the second.
- `URGENT` is accepted for just the orders that are pending, and leaves the order marked for good.
- An accepted `ORDER` leaves the machine with that order, and an accepted `CANCEL` leaves it canceled. An order is never lost, and never changes its kind. Only `REQUEUE` takes one back to an earlier status, and never a confirmed one.
- A bundle has each of its machine's released orders once, and no other, so never a confirmed or canceled one. A `CALL` during an outage gets that outage and that bundle again.

**Requeuing (3, 9)**
- `REQUEUE` is accepted exactly if the machine is in the map and the order is pending, or is released or canceled and fits the quota. The count of pending orders for that quota is only tested.
- It leaves the order pending, with its kind, its urgent mark and the record of when it was first given. One that was already pending is left as it was. It changes no other order and no machine's health, and a refused one changes nothing.
- Every machine that was ahead of the order's machine stays ahead of it, except that an urgent order passes routine ones. What's proved of releases covers requeued orders too.

**Blockers (5)**
- `WAIT` names exactly the services that block the machine, and there's at least one. For a machine in service, `WHY` has a line for each of those and no other, taking a silent machine to be healthy.

**Roles (7)**
- A command or a query runs only if the connection's token was last found to be an operator's, and a report only for the machine that it was last found to belong to.
- A report can't change the map or another machine's orders. All that it can do to another machine is to mark it silent when that's due, or correct its mark of lateness.

### Where the proofs stop
- They start from a parsed request and the times that it's given, and end at the answer, before that's put into words. For `WHY`, they end at which services get a line. For `WHY` and `QUEUE`, working out who holds copies is proved, and so is judging by that, but passing the one to the other is only tested.
- They rest on the store working as documented: its tables, running one change at a time, and discarding one that's rejected.
- "Accepted" means that no rule refuses the request. They don't cover running out of memory or disk, when any request can still get `try_again`, or lose its connection with no reply. That includes `DOWN`, and until that's saved, releases go on as if the machine were healthy.
- Some proofs rest on facts that are proved of a new server and kept by every change, such as that the saved counts are right. Those aren't checked when data is loaded.
- They cover the requests that finish, and don't rule out a panic, which would save nothing and end that connection.
- They don't say how soon a request is answered, or how much memory it takes.
- The server has to take the map, the agents and the clock at their word. How long a machine has been quiet or in maintenance is measured by that clock, so setting it back can make a dead machine count as healthy for longer.

## What's also checked at run time

`State.rules` checks these on every change, and saves nothing if one is broken. All three are proved as well.
- A machine that goes from service into maintenance leaves each of its services with its required copies. This check uses the saved counts.
- A machine with an unconfirmed order is in maintenance.
- A confirmed order isn't changed or removed.

## What's only tested
- That nothing acknowledged is lost in a crash (6), and that simultaneous requests act one after another.
- Finding whose a token is, doing so again at each request, and keeping tokens out of replies, logs and saved data.
- That a report is given the time at which the server read it, whatever it then waits for (10). The server can't tell how long a line lay unread, in the network or behind a request that was still being answered on the same connection, so an agent should wait for each reply.
- Parsing requests, wording replies, the order of a bundle, the numbers and names in `WHY`, which of `QUEUE`'s machines are urgent, and the other listings.
- That accidents are saved in seconds, and that the work already accepted goes on when new orders are refused for lack of memory.
- That quiet and late machines are marked before a query is answered.
- That every order and bundle in data from before the line is given its place or its time, and that no machine is starved by orders that keep arriving, so long as outages end on time.
- That valid commands other than `DOWN`, `URGENT` and `REQUEUE` are accepted, the reason that each refusal gives, which commands are refused first when room is short, the quotas, and the limits on connections.

Every kind of request is compared with a plain model, both directly and through the whole server with power failures between requests. src/harm.tests checks on the same runs, from the replies alone, that only `HEALTHY` brings a machine back, and that no confirmed order is sent again.

The scripts run the built server. The gate runs those in test/, and those in slow/ are run by hand.
- test/readme.py runs the example above.
- test/rollout.py takes 2,000 machines through 4,000 orders, and kills the server halfway.
- test/long_line.py times a line of 20,000 machines, and test/dense_fleet.py and test/flapping.py time accidents in one.
- test/short_memory.py fills the server's memory. test/accidents.py does that and times accidents, with smaller fleets of several shapes.
- test/connections.py checks that one agent can't take every connection.
- test/old_data.py starts on data that earlier servers saved, both before and after there was a line.
- slow/largest.py runs the largest fleet, all of it in line, and is the only test of the quotas on services and machines.
- slow/silence.py lets a machine in a long line go silent in real time.
