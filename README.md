# Fleet maintenance work queue

A TCP server that releases reboot and repair orders to machines only while every service they host can spare them. Operators load a map and queue orders. Each machine's agent calls in, and gets all of its pending orders as one outage when that's safe. Everything is saved before it's acknowledged.

## Running it

    stet build
    export OPERATOR_TOKENS=ann:ann-example-token-0001
    printf 'm1 0 m1-example-token-0001\nm2 0 m2-example-token-0001\n' > tmp/agents
    tmp/main --listen 127.0.0.1:7400 --data data --agents tmp/agents

- `OPERATOR_TOKENS` is a list of `name:token`, with commas between them.
- The `--agents` file has a line for each machine: its name, a 0, and its token or `sha256:` and the token's hash. To change it while the server runs, rename a new file over it.
- `--silence-limit` is how long a machine counts as healthy after its agent's last call. The default is `2m`.

Make each real token from 16 random bytes. Nothing is encrypted, so use a trusted network or a TLS proxy. After the first start, set `DATA_THERE=1`, so that the server refuses to start if its data is missing.

Then, in bash in another terminal:

    as() { exec 3<>/dev/tcp/127.0.0.1/7400; printf '%s\n' "AUTH $1" "${@:2}" >&3; timeout 1 cat <&3 | tail -n +2; }
    ann() { as 'OPERATOR ann-example-token-0001' "$@"; }
    m1() { as 'AGENT m1-example-token-0001' "$@"; }
    m2() { as 'AGENT m2-example-token-0001' "$@"; }

    ann 'SERVICE db 1' 'MACHINE m1 rack-1 db' 'MACHINE m2 rack-2 db'
    ann 'ORDER m1 kernel reboot' 'ORDER m1 disk repair' 'ORDER m2 kernel reboot'
    m1 CALL        # OK WAIT db, since m2 has yet to call
    m2 CALL        # OK OUTAGE 1 kernel:reboot
    ann 'WHY m1'   # OK 1, and then: db required=1 elsewhere=0
    m2 'CONFIRM kernel' 'HEALTHY 1'
    m1 CALL        # OK OUTAGE 2 kernel:reboot disk:repair

## The protocol

A request is a line of words. The first is `AUTH OPERATOR token` or `AUTH AGENT token`. A reply is `OK …` or `ERR reason`, and src/rejection.stet lists the reasons. A listing is `OK n` and then n lines. A name or an id is 1 to 128 letters, digits and `-_./`.

| An operator sends | To |
|-|-|
| `SERVICE name required` | add a service, or change how many healthy copies it needs |
| `MACHINE name rack service…` | add a machine, or replace its rack and replicas. Name a service once for each copy |
| `DROP service`, `RETIRE machine` | remove a service that has no hosts, or a machine that has no open orders |
| `ORDER machine id reboot` or `… repair` | queue an order, unless the machine has had that id before. The reply has its status |
| `CANCEL machine id` | cancel an order that isn't confirmed |
| `DOWN MACHINE name`, `DOWN RACK name` | report an accident |
| `WHY machine` | list each service that can't spare it, with the copies that it requires and that are healthy elsewhere |
| `SERVICES` | list the services, with their required and healthy counts |
| `MACHINES`, `SHOW machine`, `RACK rack`, `HOSTS service` | list machines, each `healthy`, `silent`, in `maintenance` or `failed`. Only the first counts as healthy |
| `ORDERS machine` | list its orders, each `pending`, `released`, `confirmed` or `canceled` |

| An agent sends | When | The reply |
|-|-|-|
| `CALL` | every 30 seconds or so | `OK IDLE`, `OK WAIT service…` or `OK OUTAGE n id:kind…` |
| `CONFIRM id` | it has done an order | `OK` |
| `HEALTHY n` | outage n has no orders left, and the machine is serving again | `OK` |
| `BROKEN n` | outage n has no orders left, and the machine is serving nothing | `OK OUTAGE n id:kind…`, with a new n if it had orders pending |
| `DOWN` | its machine has stopped serving by accident | `OK` |

An accident is an outage with no orders. During an outage, `CALL` repeats the orders that aren't confirmed yet, so an agent should note on its own disk that it has begun a reboot, and confirm it afterward. After `ERR stale_outage`, it should call again and check its health afresh.

The server closes the connection after `bad_token`, `unknown_command`, `line_too_long` and `try_again`. After `try_again` or no reply, a request may or may not have been saved, and it's safe to send it again.

## What's proved

These rest on the store's tables working as documented.
- A release to a machine that's in service leaves each of its services with its required healthy copies, counted from the machines themselves. A release to a machine that's already in an outage changes no count.
- Whenever an agent's report is accepted, no machine counts as healthy that has been quiet for longer than the silence limit.
- A machine with an unconfirmed order counts as down. It stays in an outage until its own agent reports it healthy after that outage, or an operator retires it.
- A confirmed order stays confirmed, and a bundle holds only its machine's pending and released orders.
- When a machine that's in service calls with an order pending, it's released exactly if all of its services can spare it, and its bundle has every pending order.
- The blockers that are found for a machine in service are exactly the services that can't spare it.

The rest is only tested: parsing requests and wording replies, that a reported accident marks the right machines, sign-in and roles, quotas, simultaneous calls, and that nothing acknowledged is lost in a crash. Replies are compared with a plain model. test/rollout.py takes 2,000 machines through 4,000 orders and kills the server halfway, and slow/largest.py runs the largest fleet.

The server has to take the map and the agents at their word.
