# Reviews

## 2027-01-07, at 496edd8
One small bug, in how long a failover can take. I found no lost write, wrong choice or panic.
Scenarios are written on one line here, with `;` for a line break.

### What I tried
- 40,000 random scenarios with 2 to 7 servers, 1 to 7 monitors, every action, `prefer` and `auto-rebuild`.
  A separate script checked what's printed: acknowledged writes, quarantines, each choice and its reason,
  the stall warning, and that the cluster settles once the faults end.
- 12,000 with lasting cuts and delays of up to 1s, in which one monitor could finish. All promoted a server.
- 1,000 `chaos` scenarios piped into `run`, 200 actions at tied times, and runs of up to 24h.
- Odd input: a byte order mark, CRLF, bad UTF-8, an empty file, extreme times and seeds, each mistake on
  the `prefer` line, a folder, a full disk, and the program's own report.

### Bugs
**1. One monitor that can't reach the servers holds up a failover for much longer than README.md says.**

    servers a b c; monitors m1 m2 m3 m4 m5; at 0s crash m1; at 0s crash m2
    at 10s cut m3 b; at 10s cut m3 c; at 10s crash a; end 90s

- *Right answer:* b is promoted by about 14.6s. It's promoted at 12.1s without the two cuts, and Limits
  says that each such monitor "can hold up a failover by about 2.5s on a quick network, and 15s at the limit".
- *What it did:* m3 leads epochs 1, 2 and 3 in a row and gives each up, while m4 and m5 wait. b is promoted
  at 18.5s, which is 6.4s late, on each of 50 seeds.
- With `at 0s delay 1s 1s` added, the cuts move the promotion from 34.8s to 59.8s, which is 25s late.
- With three monitors it's 4.1s late: `servers a b c; monitors x y z; at 1s crash x; at 1s cut y b;
  at 1s cut y c; at 1s crash a`.

### For the owner to decide
README.md or NOTES.md names each of these gaps, and each could hurt a user. All begin with
`servers a b c; monitors x y z`.

1. **Should `prefer` be able to turn a short outage into a lasting stall?** Add `acks 2; prefer c;
   at 0s lose 10%; at 1s isolate a; at 2.2s heal; end 30s`. On 42 of 100 seeds a server is set aside and
   writes stall, against 1 without `prefer`. Limits mentions uneven delays, but not lost messages. With
   `delay 1ms 80ms` in place of the loss it's 42 against 0. With `auto-rebuild`, none stall.
2. **Should a successor that's voted down be chosen again and again?** Add `prefer c; at 1s crash a;
   at 1s cut c y; at 1s cut c z; end 60s`. c is promoted 10 times, and 393 writes are acknowledged out of
   some 1,200, though every monitor reaches b. Without `prefer`, there's one promotion. It needs no
   preference if the cuts are to b, which wins the tie.
3. **Is it acceptable that a long run of that takes minutes?** With `end 1h` it takes 3.5s, with `end 2h`
   21s, and with `end 4h` nearly 3 minutes, printing 156 MB. A quiet 24h takes 6s.
4. **Should a server that was set aside be promoted with the writes that were left behind?** Add `acks 2;
   at 1s isolate a; at 4s heal; at 5s crash b; at 5s crash c; end 9s`. a is set aside at 4.0s for e0:20-80.
   At 6.5s it's called fit, and promoted with them. No acknowledged write is lost, but the reasons don't
   say that those writes have come back.
5. **Should an operator have a way out when no server is fit?** Add `never-promote c; at 1s isolate a;
   at 4s heal; at 5s crash b; at 6s rebuild a; end 60s`. c holds every acknowledged write, but a can only
   be rebuilt from a primary, so there's none for as long as b is down.

The open question in NOTES.md costs little on a quick network: with `prefer c b; never-promote c;
at 1s crash a`, b is chosen 200ms later than with `prefer b`.

## 2027-01-07, a second review, at 6d47568
Three small bugs: two wrong reasons, and an exit code. I found no lost write, wrong choice or panic.
The code is as the first review saw it, so that review's bug still stands.

### What I tried
- 6,000 random scenarios without `prefer`, and 500 seeds of `chaos`, against the build from before the
  ticket (b3d13f4). All print the same.
- 12,000 random scenarios, each with its lines shuffled and commented, and each stopped just after up to
  three of its events. A separate script checked the reason for an unfinished failover against the timeline.
- 5,000 with lasting cuts and 3 to 13 monitors, of which one could finish. All promoted a server.
- 4,000 whose only fault is a changing delay of up to 1s.
- 24h with loss, repeats or no primary, 1,000 servers, 201 monitors and 100,000 actions. The slowest took 22s.
- Odd times and numbers, an escape in a name, a link, a pipe, a name that isn't UTF-8, and closed streams.

### Bugs
**1. The report explains an outage by a failover from an earlier one, which ended long before.**

    servers a b c; monitors x y z; at 1s isolate x y z; at 4.15s crash y; at 4.15s heal
    at 10m crash x; at 10m crash a

- *Right answer:* only that a is down and 1 of 3 monitors is running. Epoch 1 barred nobody and was given up
  at 4.1s, and a then served for ten minutes. With `end 10m` in place of the second line, the report rightly
  has no unfinished failover.
- *What it did:* on each of 100 seeds, it first says "The failover of epoch 1 is unfinished: with 0 barred
  and 2 needed, it can't rule out a write that the rest acknowledged." That points an operator at b and c,
  which are running and reachable, and which no monitor has tried to bar since a crashed.

**2. A leader is said to be waiting for slow servers when every server has answered.**

    servers a b c; monitors x y z; at 1s isolate x y z; at 4s heal; end 8s

- *Right answer:* x gives up because its turn ran out before it chose. The timeline shows that it had
  barred all three servers by 4.013s, so none was slow.
- *What it did:* on each of 100 seeds, "4.100s x gives up epoch 1: it's waiting a moment for slow servers".
  With `end 4.05s`, the report gives the same reason, beneath three rows that all say barred.

**3. Lost help text has the wrong exit code.** `tmp/main --help > /dev/full` exits with 101. README.md says
3 if output was lost, which is what `tmp/main chaos > /dev/full` gives.

### For the owner to decide
README.md or NOTES.md names the rule behind each of these, and each could hurt a user.

1. **Should a failover that can't finish be able to stop a working cluster?** `servers a b c d e;
   monitors x y z; at 0s crash d; at 0s crash e; at 1s isolate x y z; at 2.2s heal; end 60s`. a and two
   replicas are serving, and only the monitors are cut off, for 1.2s. On each of 100 seeds a leader then bars
   all three, needs four, and nothing is acknowledged for as long as d and e are down. Without the
   `isolate`, writes never stop.
2. **Should one monitor depose a healthy primary because the network is slow?** `servers a b; monitors m;
   at 0s delay 400ms 800ms; end 60s` has no other fault. Servers are barred on 98 of 100 seeds, and on 45
   one is set aside and writes stall to the end. With three monitors, none is barred. Limits warns of
   barring a healthy primary only beyond 1s each way, but here `delay 500ms 500ms` is enough for that.
3. **Should a successor that no replica can reach stay the primary?** `servers a b c d; monitors x y z;
   at 1s cut b c; at 1s cut b d; at 1s crash a; end 60s`. b is promoted and never gets a write
   acknowledged, though c and d are fit and reach each other. The report says that writes are stalled,
   but no line lets an operator ask for another failover, short of faulting b.
4. **Should the quarantine say which of its writes are live again?** `servers a b c d; monitors x y z;
   acks 3; auto-rebuild; at 1s isolate a d; at 4s crash d; at 4s heal; at 5s crash a; at 5s crash b;
   at 5s crash c; at 5s restart d; at 8s restart a; at 8s restart b; at 8s restart c; end 12s`. It lists
   e0:20-80 for a, while every server holds e0:20-79. Someone who replayed the list would make 60 writes twice.
