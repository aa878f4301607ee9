# Notes

## Open questions
- **May a broken machine be repaired while its service is already short of copies?** SPEC.md says that orders go out "only while every service they host can spare them", and also that no release "takes a service below" its count. A machine that's already down takes nothing from a service, and holding its repair back would keep the service short for good. So it gets its orders, but only when it already counts as down and its own agent then says that it's still broken. An operator's report isn't enough, since the machine may have recovered.
- **How does the server learn of an accident?** SPEC.md doesn't say. An operator or the machine's agent can report one, and a machine whose agent has stopped calling counts as down too. So an accident that nobody reports is missed until the silence limit has passed.
- **Does a `CALL` mean that the machine is serving?** Outside an outage it does, even a first call or one after a long silence. So an agent that starts before its services has to send `DOWN` first, and a `BROKEN` that names no current outage is refused and changes nothing. The alternative is to ask for a `HEALTHY` after every silence.
- **Should silence be measured by a steady clock?** It's measured by the date, so that it carries over a restart. If the clock is set back, but not past a dead machine's last call, that machine counts as healthy for that much longer. With a steady clock, every machine would have to count as silent after a restart until it called.
- **Do queries have to work while nothing can be saved?** A query first saves which machines have gone silent. So with a full disk, every query gets `try_again` once any machine is overdue. The alternative is to work that out afresh for each query, which is slow in a large fleet.
- **Do racks limit releases?** SPEC.md gives no such rule, so they don't. They group machines for listings, and for reporting that a whole rack is down.

## Rules that must always hold
1. No release takes a service below its required healthy count, and machines that are down by accident don't count toward it.
2. A machine that has taken an order counts as down until it reports healthy, however long it stays silent.
3. A confirmed order is never in a later bundle.
4. When every service on a machine can spare it, its next call gets all of its pending orders, as one outage.
5. The services that an operator is told are blocking a machine are just the ones that are.
6. Nothing that the server has acknowledged or released is forgotten in a crash.
7. An agent can speak only for its own machine, and only an operator can change the map or the orders.

## Other rules
- A new machine counts as down until its agent first calls. A silent machine that calls again counts as healthy at once, and its orders need the usual check.
- If the clock is set back past a machine's last call, it counts as silent until it calls again.
- Whichever machine calls first gets the spare copy. Nothing is reserved for one that has waited longer.
- A bundle lists its orders oldest first. Orders that are queued during an outage wait for the next one.
- `HEALTHY` is refused while an order is unconfirmed. If a machine can't do an order, an operator cancels it, which doesn't end the outage.
- `DOWN` and `BROKEN` give a machine a new outage number, so that an earlier health check can't undo them. A monitor should send `DOWN` once for each accident. Only the machine's agent can end that outage.
- `WHY` answers whether or not the machine has orders. It lists nothing for a machine that's in an outage.
- Edits to the map describe the data center, so they're accepted even if they leave a service short. They don't take back a bundle that has gone out.
- The map is loaded a line at a time, services first. A machine's line has to name all of its replicas.
- A machine that's retired during an outage comes back as `failed`, in a new outage, if its name is ever loaded again.
- Retiring a machine doesn't forget its orders. Finished orders are kept for good, in memory.
- The quotas are 10,000 services, 50,000 machines, 1,000 machines in a rack, and 256 replicas and 1,000 pending orders on a machine. A line may have 40,000 bytes.
- A machine's agent may have 32 connections open. One more gets `try_again` when it signs in. Operators have no such limit.
- When memory or disk is short, `SERVICE`, `MACHINE` and `ORDER` are the first to get `try_again`. A `DOWN RACK` for a very large rack may then fail too, and its machines have to be reported one at a time.
- A client has 10 seconds to sign in, and may then be idle for 5 minutes. An agent's withdrawn token stops working on open connections too.
