# Reviews

## 2027-01-07, at fd5c5a9

Three bugs were seen. The first two need a long line and a service with just one copy to spare.

Both use **the large fleet** that NOTES.md promises to serve. Send `SERVICE all 19999`, and add 2,000 services that require 0. Machines m0 to m19999 each host `all` and 19 of the others, and each has called once. Send `ORDER m0 k reboot`, and then the same for the rest. m9000's `CALL` gets `OK WAIT all`.

### 1. When memory is short, one machine's accident isn't recorded, and its silence then stops the server
**Input.** Start with `STET_MEMORY=256M` and the default limits, and load the large fleet. Queue more orders until one gets `ERR try_again`, which took about 344,000 with 100-byte ids. Send `DOWN MACHINE m5`, and have m5's agent send `DOWN`. Then m0 calls. The others keep calling every 25 seconds, and m5 never does.

**The right answer.** Both reports get `OK`, m5 is `failed`, and m0 gets `OK WAIT all` (rule 1). NOTES.md says that when memory is short, a large `DOWN RACK` may fail, and that its machines are then reported one at a time.

**What it did.**
- Both connections were reset with no reply, and `SHOW m5` still said `healthy`. m0 got `OK OUTAGE 1 k:reboot …`, which leaves `all` with 19,998 real copies. In another run, sending the `DOWN` again ended the same way.
- Two minutes after m5's last call, every report and query that was tried failed, by `ERR try_again` or a reset: `CALL`, `CONFIRM`, `DOWN`, `SHOW`, `SERVICES` and `WHY`. So m0 couldn't finish its outage. It was still so a minute later, and a restart cleared it.

With `SERVICE all 19000`, the same `DOWN MACHINE` got `OK`. With `STET_MEMORY=1G`, it got `try_again` once and then `OK`.

A related case: with `STET_MEMORY=64M`, queue orders until one is refused, before any machine in line has called. The server has then accepted orders that it can't release. Every `CALL` from a machine in line, and every `WHY` and `QUEUE`, got a reset or `try_again`, also after a restart.

### 2. One machine that keeps failing and recovering holds up the calls of the whole line
**Input.** Load the large fleet, with no order for m19999, no memory limit and `--silence-limit 1h`. m19999's agent repeats `DOWN`, `CALL`, a pause, `HEALTHY n` and a pause, as it would for a service that crashes whenever it starts. Meanwhile m100 to m19998 each call once, 50 at a time. In a second run, add a machine x that hosts only a service of its own, which requires 0. Give x an urgent repair, and have it call.

**The right answer.** The calls fit in 30 seconds, as NOTES.md says they do "even when one service is on every machine". x is first in line and nothing blocks it, so it's released within the 2 seconds or so that README.md gives for such a wait.

**What it did.** With m19999 steady, all 19,899 calls took 5 seconds. Otherwise:

| Pause | Calls answered in 70 s | x's one `CALL` took |
|-|-|-|
| 1 s | 7,218 | not tried |
| 0.5 s | 456 | 40 s |
| 0.1 s | 95 | 100 s, until m19999 stopped |

README.md's "other requests can add to that work" names this gap, but not that one agent can stop the releases of machines that share no service with it.

### 3. A small step back of the clock doesn't make a machine silent, as NOTES.md says it does
This one is minor, and may be best mended in NOTES.md. It was seen with the real `main` on a simulated clock.

**Input.** a calls. A second later, set the clock back 30 seconds. Send `SHOW a` at once, and again 140 seconds later.

**The right answer.** `health=silent` both times: "If the clock is set back past a machine's last call, it counts as silent until it calls again."

**What it did.** It said `health=healthy` both times, the second after 141 seconds of silence with a limit of 120. After a step of 90 seconds, a was `silent`.

### For the owner to decide
Each of these was tried. They look deliberate, but could hurt.
- **A confirmed order can't be requeued.** It gets `ERR confirmed`, though the ticket says "whatever became of it". This is the open question in NOTES.md, and SPEC.md supports the refusal.
- **`CONFIRM` doesn't say which release it's for.** Release k, requeue it, and release it again. A delayed `CONFIRM k` from the first release then confirms the second, and can't be taken back.
- **`REQUEUE` doesn't hold a repair until its part arrives.** It went out again at the agent's next `BROKEN`, and at its next `CALL` after `HEALTHY`. A `REQUEUE` that's sent again after that takes the order back a second time.
- **An agent can skip the line and the counts.** One that was told `WAIT db` got its routine reboot by `DOWN`, `CALL` and `BROKEN n`, leaving db with 1 of its 2 required copies. That's safe only if the machine really was down.
- **With a full disk, operators can't look.** Once a machine is due to go silent, even `SHOW` gets `try_again`.
- **Agents that stay connected can shut operators out.** With 20,000 file descriptors, 9,936 agents filled the listener, and an operator's sign-in got `try_again`. README.md doesn't say how many descriptors a fleet needs.
- **At the quotas, waits come near the default silence limit.** A `CALL` waited 60 to 95 seconds, and `QUEUE` took 40. `WHY` for a silent machine took 70, which README.md doesn't mention.

### What was tried, and found right
- 144,000 random requests to the built server, with 880 kills, against a model written for this review.
- 40 agents racing an operator's `CANCEL`, `REQUEUE` and `URGENT`. No service went short, and no confirmed order came again.
- `REQUEUE` on data saved by two earlier builds, one from before the line, and `REQUEUE` with memory short.
- Strangers, the wrong role's token, withdrawn and repeated tokens, odd names and numbers, CR LF, the longest line, and a thousand requests sent at once.
- Each data file cut short, and a second server on the same data through a link.
- slow/largest.py, and 50,000 machines that all host the same 256 services, with 128-byte names.

## 2027-01-07, a second look, at b093655

Two more bugs were seen, and both ended in a release below the required count. Neither needs memory to be short. The code hasn't changed since the review above, so its three bugs still stand.

### 4. Where machines host many copies of one service, one dead machine stops the whole server
**Input.** Send `SERVICE db 5119744`, so that db can spare one machine. Machines m0 to m19999 each name `db` 256 times, which the quotas allow. Add a machine x that hosts only a service of its own, which requires 0. Each calls once. Send `ORDER m0 k reboot`, and then the same for the rest but x. m9's `CALL` gets `OK WAIT db`. Then do one of these:
- **Silence,** with the default limits. m0 calls and is released. m5 stops calling, and the others call every 30 seconds, 50 at a time.
- **A report,** with `--silence-limit 1h`. Send `DOWN MACHINE m5`. A second later, x calls, and an operator sends `DOWN MACHINE x`. Once all are answered, m0 calls.

**The right answer.** m5 becomes `silent` or `failed` within seconds, and other requests go on. README.md allows "a minute or two at the quotas" for working out the holds, but says that "other requests run meanwhile". After the report, m0 gets `OK WAIT db` (rule 1).

**What it did.**
- **Silence.** Until m5 was due, each round of calls fitted in its 30 seconds. In the 12 minutes after that, no request succeeded. Two calls got `ERR try_again`, and the rest had no reply. Nor did `SHOW m5`, m0's `CONFIRM k`, `DOWN MACHINE x` or `SERVICE`. It was still so when the run ended, and a restart cleared it.
- **A report.** x's two requests waited 119 seconds. `DOWN MACHINE m5` got `ERR try_again` after 156 seconds, and `SHOW m5` still said `healthy`. m0 then got `OK OUTAGE 2 k:reboot`, which leaves db 256 real copies short.

In smaller fleets of this shape the `DOWN` was saved, but slowly. In the one of 4,000, with agents calling, it took 30 seconds, and only 139 calls were answered in that half minute, where 3,999 usually were. The table is for a server with nothing else to save:

| Machines | Copies on each | `DOWN MACHINE m5` took |
|-|-|-|
| 20,000 | 1 | 0.02 s |
| 20,000 | 20 | 0.7 s |
| 20,000 | 64 | 8 s |
| 20,000 | 100 | 17 s |
| 1,000 | 256 | 4 s |
| 4,000 | 256 | 21 s |

### 5. A machine that dies while its `CALL` is waiting counts as healthy past the silence limit
**Input.** Load the large fleet of the review above, with the default limits and no order for m19999. Add `SERVICE pair 1`, and machines x and g that host only `pair`. Both call, and then x and g are given a reboot each, ahead of the rest. m19999 fails and recovers for 90 seconds, with pauses of 0.1 s, which keeps calls waiting as in bug 2. A second into that, g's agent sends one `CALL`, closes its connection half a second later, and is never heard from again. Once m19999 is steady, m1 to m19999 go on calling. x calls 200 seconds after g's last call.

**The right answer.** g is `silent` 120 seconds after its call, and x gets `OK WAIT pair`. README.md says that the silence limit is "how long a machine counts as healthy after its agent's last call", and calls it proved that "no machine counts as healthy that has been quiet for longer than the silence limit". It allows that a call may wait, but not that the wait counts as hearing from the machine.

**What it did.** `SHOW g` said `healthy` 125, 160 and 200 seconds after g's last call. x got `OK OUTAGE 365 k:reboot`, which leaves `pair` with no real copy. g was `silent` at 215 seconds, so the extra time was about as long as its call had waited. Calls can wait without bug 2 as well: in the fleet of bug 4, the first call after the orders took 20 seconds.

### For the owner to decide
Each of these was tried. They follow README.md and NOTES.md, but could hurt.
- **Slow outages can starve an urgent machine.** db requires 3. a hosts two copies, and b, c and d one each. With `--outage-limit 1s` and outages of 1.5 s, b went out, and then a was given an urgent repair. b, c and d each got a new routine reboot after their last. They were released 39 times in 40 seconds, and a never was, since it holds nothing while another is late. README.md lists "no machine is starved by orders that keep arriving" as tested, but that test has no late machine.
- **A `MACHINE` line that leaves out the rack loses a replica.** a hosted the only copy of db, and got `OK WAIT db`. `MACHINE a db web` got `OK`, taking `db` as the rack, and a's next `CALL` was released. No listing shows one machine's replicas.
- **New hardware under an old name skips the old one's orders.** a confirmed k, and was retired and loaded again. `ORDER a k reboot` got `OK confirmed`, and a got `OK IDLE`.
- **One bad line in the agents file keeps a withdrawn token working.** a's line was removed in the same edit that added a line with no 0. a could still sign in and call.

### What was tried, and found right
- Data from the first build (ae509f2), with 150,000 orders, bundles out and an accident. The server was stopped nine times before it was ready, at different moments of the upgrade. The listings that were compared were unchanged, the line was in order of name, and `REQUEUE` worked.
- Writes that fail and later work again, and the data folder swapped for a copy while in use. Each write meanwhile got `try_again`, and none showed up afterward.
- The agents file with a hash, CR LF, a byte order mark, two tokens for one machine, and the last token withdrawn by SIGHUP.
- Names such as `HTTP/1.1`, `RACK` and `MACHINE`, counts near the largest, and time limits from `1ms` to `1000000d`.
- 3,000 requests followed by a half close, a `DOWN` whose sender hangs up at once, and a last line with no line break.
- On the large fleet: 500,000 calls with no growth in memory or on disk, and then, in under 5 seconds each, new replicas for every machine, `WHY` for every machine, and `DOWN RACK` for every rack.
