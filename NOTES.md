# Notes

## Open questions
None.

## Rules that must always hold
1. No release takes a service below its required healthy count, whatever is urgent or late, and machines that are down by accident don't count toward it. A release by `CALL` leaves those copies even if every machine ahead that holds copies then goes too.
2. A machine that has taken an order counts as down until it reports healthy, however long it stays silent, and even once it's late.
3. A confirmed order is never in a later bundle.
4. A `CALL` from a machine in service gets all of its pending orders, as one outage, exactly when no service blocks it. A service blocks a machine when its copies healthy elsewhere, less those held by machines ahead in line, are fewer than it requires.
5. The services that an operator is told are blocking a machine are just the ones that are.
6. Nothing that the server has acknowledged or released is forgotten in a crash. That includes the line, the urgent marks and the release times.
7. An agent can speak only for its own machine, and only an operator can change the map or the orders.
8. The line never jams: when every machine in maintenance is late, or there is none, the first healthy machine in line that its services can spare is released at its next call.
9. A requeued order waits its turn like any other pending order. `REQUEUE` changes no other order, and a refused one changes nothing.
10. A machine that's reported down, or quiet past the silence limit, stops counting as healthy, however long the line is. Time that a request spends waiting never counts as hearing from its machine.

## Other rules

**The line**
- A machine in line holds its copies if it's healthy, and each of its services could spare it, ignoring the line, were every machine in maintenance that isn't late healthy again. Otherwise it keeps its position but holds nothing.
- An urgent order's turn goes by when it was queued, and not by when it was marked.
- Racks don't limit releases.
- `WHY` judges a machine without pending orders as if last in line, and a silent one as if it were healthy again, which may let machines ahead of it hold their copies. It lists nothing for a machine that's in an outage.
- In data from before the line, pending orders count as queued before any new ones, by machine name, and bundles as released when the data is upgraded. That start has to be able to save.

**Orders and outages**
- `ORDERS` and bundles list orders by when they were first given. Orders that are queued or requeued during an outage wait for the next one.
- `HEALTHY` is refused while an order is unconfirmed. If a machine can't do an order, an operator cancels or requeues it, which takes it out of the bundle and doesn't end the outage. A requeued order's `CONFIRM` gets `not_released` until it's released again.
- `REQUEUE` is refused with the first of these that applies: `no_such_machine`, `no_such_order`, `confirmed` and `over_quota`. Doing a confirmed job again takes a new id.
- Every `DOWN` gives its machines a new outage number, so a monitor should send it once for each accident. A `BROKEN` that names no current outage is refused and changes nothing.

**Silence and the clock**
- A new machine counts as down until its agent first calls. A silent machine that calls again counts as healthy at once, and its orders need the usual check. An accident that nobody reports is missed until the silence limit has passed.
- Requests that arrive together count as read together. A `CALL` or a `HEALTHY` that has waited past the silence limit since it was read gets `try_again`.
- Silence and lateness go by the date and the limits now in force, which have to be positive. So they carry over a restart, and a machine stops being late if the clock is set back or the limit is raised. Setting the clock back keeps a dead machine healthy for that much longer, unless it goes past the machine's last call, which makes it silent until it calls again. A running server waits out a step of up to a minute, so such a step makes no machine silent.

**The map**
- The map is loaded a line at a time, services first. Edits to it describe the data center, so they're accepted even if they leave a service short. They don't take back a bundle that has gone out.
- An operator's `MACHINE` gets `rack_is_service` before any refusal but `bad_arguments`. A service may be given a rack's name. That rack keeps its machines, and can be listed and reported down, but a machine that's loaded again needs another rack.
- A machine that's retired during an outage comes back as `failed`, in a new outage, if its name is ever loaded again.
- Finished orders are kept for good, in memory, even once their machine is retired. `URGENT` and `CANCEL` look only for the order, so they answer for a retired machine's orders as usual, and give `no_such_order` for an id that the name never had. `ORDER`, `ORDERS` and `REQUEUE` give `no_such_machine` for any machine that isn't in the map.

**Limits**
- The quotas are 10,000 services, 50,000 machines, 1,000 machines in a rack, and 256 replicas and 1,000 pending orders on a machine. A line may have 40,000 bytes.
- A machine's agent may have 32 connections open. One more gets `try_again` when it signs in. Operators have no such limit.
- A client has 10 seconds to sign in, and may then be idle for 5 minutes. An agent's withdrawn token stops working on open connections too.
- When memory or disk is short, `SERVICE`, `MACHINE`, `ORDER` and `REQUEUE` are the first to get `try_again`. Short memory refuses only those that would add something, and only if there's no other reason to. Accidents, silence, releases and the ends of outages then go on. A `DOWN RACK` for a very large rack may fail too, and its machines have to be reported one at a time.
- A query first saves which machines have gone silent or become late. So with a full disk, every query gets `try_again` once any machine is due.
- With 20,000 machines of 20 replicas all in line, one call from each fits in 30 seconds, even when one service is on every machine and a machine keeps failing and recovering. `QUEUE` takes a few seconds at most.
- One machine's accident is saved within 5 seconds, whether it's reported or found by silence. README.md has the shapes of fleet that come near that.
