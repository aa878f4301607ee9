# Notes

## Open questions
None.

## Rules that must always hold
1. No release takes a service below its required healthy count, and machines that are down by accident don't count toward it.
2. A machine that has taken an order counts as down until it reports healthy, however long it stays silent.
3. A confirmed order is never in a later bundle.
4. A `CALL` from a machine in service gets all of its pending orders, as one outage, exactly when no service blocks it. A service blocks a machine when its copies healthy elsewhere, less those held by machines ahead in line, are fewer than it requires.
5. The services that an operator is told are blocking a machine are just the ones that are.
6. Nothing that the server has acknowledged or released is forgotten in a crash. That includes the line, the urgent marks and the release times.
7. An agent can speak only for its own machine, and only an operator can change the map or the orders.
8. A release by `CALL` leaves each service on that machine with its required copies, even if every machine ahead that holds copies then goes too.
9. The line never jams: when every machine in maintenance is late, or there is none, the first healthy machine in line that its services can spare is released at its next call.
10. Neither urgency nor lateness lets a release take a service below its required count.
11. A requeued order waits its turn, and is released only as any other pending order would be.
12. `REQUEUE` changes no order but the one that it names, and a refused one changes nothing.
13. Time that a request spends waiting never counts as hearing from its machine.
14. A machine that's reported down, or quiet past the silence limit, stops counting as healthy, however long the line is.

## Other rules
- A broken machine is repaired even while its service is short of copies, and whatever the line. It gets its orders only when it already counts as down and its own agent then says that it's still broken. An operator's report isn't enough.
- The server learns of an accident from an operator, from the machine's agent, or from that agent's silence. One that nobody reports is missed until the silence limit has passed.
- Outside an outage, a `CALL` means that the machine is serving, even a first call or one after a long silence. A `BROKEN` that names no current outage is refused and changes nothing.
- Silence counts from when the server read the machine's last `CALL` or `HEALTHY`, however long that then waited. Requests that arrive together are read together. One of those two that has waited past the silence limit gets `try_again`.
- Silence is measured by the date, so it carries over a restart. If the clock is set back, but not past a dead machine's last call, that machine counts as healthy for that much longer.
- A query first saves which machines have gone silent or become late. So with a full disk, every query gets `try_again` once any machine is due.
- Racks don't limit releases. They group machines for listings, and for reporting that a whole rack is down.
- A new machine counts as down until its agent first calls. A silent machine that calls again counts as healthy at once, and its orders need the usual check.
- If the clock is set back past a machine's last call, it counts as silent until it calls again. But a running server waits out a step of up to a minute, so machines count as healthy for that much longer.
- Every machine with a pending order stands in one line. Those with an urgent pending order come first, by when their oldest such order was queued, and not by when it was marked. The rest follow by their oldest pending order.
- A machine in line holds its copies if it's healthy, and each of its services could spare it, ignoring the line, were every machine in maintenance that isn't late healthy again. Otherwise it keeps its position but holds nothing.
- An order keeps its urgent mark once it's released, confirmed or canceled, but only a pending one moves its machine up. `URGENT` for a machine that isn't in the map gets `no_such_order`, as `CANCEL` does.
- A machine in maintenance is late from the moment that the outage limit has passed since its bundle was released. Only a new bundle renews that time. A late machine still counts as down. The limit has to be positive.
- Lateness goes by the date and the limit now in force. So a machine stops being late if the clock is set back, or the server is started with a longer limit.
- In data from before the line, pending orders count as queued before any new ones, by machine name, and bundles as released when this server first starts. That start has to be able to save.
- `ORDERS` and bundles list orders by when they were first given. Orders that are queued or requeued during an outage wait for the next one.
- `REQUEUE` makes a canceled or released order pending, with its kind and any urgent mark. For the line, it counts as queued now. One that's already pending keeps its place, and gets `OK` even at the quota.
- A released order that's requeued leaves its bundle. Its `CONFIRM` gets `not_released` until it's released again.
- `REQUEUE` is refused with the first of these that applies: `no_such_machine`, `no_such_order`, `confirmed` and `over_quota`. Doing a confirmed job again takes a new id.
- `HEALTHY` is refused while an order is unconfirmed. If a machine can't do an order, an operator cancels or requeues it, which doesn't end the outage.
- `DOWN` and `BROKEN` give a machine a new outage number, so that an earlier health check can't undo them. A monitor should send `DOWN` once for each accident. Only the machine's agent can end that outage.
- `WHY` judges a machine without pending orders as if last in line, and a silent one as if it were healthy again, which may let machines ahead of it hold their copies. It lists nothing for a machine that's in an outage.
- With 20,000 machines of 20 replicas all in line, one call from each fits in 30 seconds, even when one service is on every machine and a machine keeps failing and recovering. `QUEUE` takes a few seconds at most.
- One machine's accident is saved within 5 seconds, whether it's reported or found by silence. README.md has the shapes of fleet that come near that.
- Edits to the map describe the data center, so they're accepted even if they leave a service short. They don't take back a bundle that has gone out.
- The map is loaded a line at a time, services first. A machine's line has to name all of its replicas.
- An operator's `MACHINE` gets `rack_is_service` before any refusal but `bad_arguments`. A service may still be given a rack's name. That rack keeps its machines, and can be listed and reported down, but a machine that's loaded again needs another rack.
- A machine that's retired during an outage comes back as `failed`, in a new outage, if its name is ever loaded again.
- Retiring a machine doesn't forget its orders. Finished orders are kept for good, in memory.
- The quotas are 10,000 services, 50,000 machines, 1,000 machines in a rack, and 256 replicas and 1,000 pending orders on a machine. A line may have 40,000 bytes.
- A machine's agent may have 32 connections open. One more gets `try_again` when it signs in. Operators have no such limit.
- When memory or disk is short, `SERVICE`, `MACHINE`, `ORDER` and `REQUEUE` are the first to get `try_again`. Short memory refuses only those that would add something, and only if there's no other reason to. Accidents, silence, releases and the ends of outages then go on. A `DOWN RACK` for a very large rack may fail too, and its machines have to be reported one at a time.
- A client has 10 seconds to sign in, and may then be idle for 5 minutes. An agent's withdrawn token stops working on open connections too.
