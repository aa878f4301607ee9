# Notes

## Open questions
- **May a broken machine be repaired while its service is already short of copies?** SPEC.md says that orders go out "only while every service they host can spare them", and also that no release "takes a service below" its count. A machine that's already down takes nothing from a service, and holding its repair back would keep the service short for good. So it gets its orders, but only when it already counts as down and its own agent then says that it's still broken. An operator's report isn't enough, since the machine may have recovered.
- **How does the server learn of an accident?** SPEC.md doesn't say. An operator or the machine's agent can report one, and a machine whose agent has stopped calling counts as down too. So an accident that nobody reports is missed until the silence limit has passed.
- **Do racks limit releases?** SPEC.md gives no such rule, so they don't. They group machines for listings, and for reporting that a whole rack is down.

## Rules that must always hold
1. No release takes a service below its required healthy count, and machines that are down by accident don't count toward it.
2. A machine that has taken an order counts as down until it reports healthy, however long it stays silent.
3. A confirmed order is never in a later bundle.
4. When every service on a machine can spare it, its next call gets all of its pending orders, as one outage.
5. The services that an operator is told are blocking a machine are just the ones that are.
6. Nothing that the server has acknowledged or released is forgotten in a crash.
7. An agent can speak only for its own machine, and only an operator can change the map or the orders.
