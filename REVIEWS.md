# Reviews

## 2027-01-07, at 496edd8
One small bug, in how long a failover can take. I found no lost write, wrong choice or panic.
Scenarios are written on one line here, with `;` for a line break.

### What I tried
- 40,000 random scenarios with 2 to 7 servers, 1 to 7 monitors, every action, `prefer` and `auto-rebuild`.
  A separate script checked what's printed: acknowledged writes, quarantines, each choice and its reason,
  the stall warning, and that the cluster settles once the faults end.
- 12,000 with lasting cuts and delays of up to 1s, in which one monitor could finish. All promoted a server.
- 1,000 `chaos` scenarios piped into `run`, 200 actions at tied times, and runs of up to 24h.
- Odd input: a byte order mark, CRLF, bad UTF-8, an empty file, extreme times and seeds, each mistake on
  the `prefer` line, a folder, a full disk, and the program's own report.

### Bugs
**1. One monitor that can't reach the servers holds up a failover for much longer than README.md says.**

    servers a b c; monitors m1 m2 m3 m4 m5; at 0s crash m1; at 0s crash m2
    at 10s cut m3 b; at 10s cut m3 c; at 10s crash a; end 90s

- *Right answer:* b is promoted by about 14.6s. It's promoted at 12.1s without the two cuts, and Limits
  says that each such monitor "can hold up a failover by about 2.5s on a quick network, and 15s at the limit".
- *What it did:* m3 leads epochs 1, 2 and 3 in a row and gives each up, while m4 and m5 wait. b is promoted
  at 18.5s, which is 6.4s late, on each of 50 seeds.
- With `at 0s delay 1s 1s` added, the cuts move the promotion from 34.8s to 59.8s, which is 25s late.
- With three monitors it's 4.1s late: `servers a b c; monitors x y z; at 1s crash x; at 1s cut y b;
  at 1s cut y c; at 1s crash a`.

### For the owner to decide
README.md or NOTES.md names each of these gaps, and each could hurt a user. All begin with
`servers a b c; monitors x y z`.

1. **Should `prefer` be able to turn a short outage into a lasting stall?** Add `acks 2; prefer c;
   at 0s lose 10%; at 1s isolate a; at 2.2s heal; end 30s`. On 42 of 100 seeds a server is set aside and
   writes stall, against 1 without `prefer`. Limits mentions uneven delays, but not lost messages. With
   `delay 1ms 80ms` in place of the loss it's 42 against 0. With `auto-rebuild`, none stall.
2. **Should a successor that's voted down be chosen again and again?** Add `prefer c; at 1s crash a;
   at 1s cut c y; at 1s cut c z; end 60s`. c is promoted 10 times, and 393 writes are acknowledged out of
   some 1,200, though every monitor reaches b. Without `prefer`, there's one promotion. It needs no
   preference if the cuts are to b, which wins the tie.
3. **Is it acceptable that a long run of that takes minutes?** With `end 1h` it takes 3.5s, with `end 2h`
   21s, and with `end 4h` nearly 3 minutes, printing 156 MB. A quiet 24h takes 6s.
4. **Should a server that was set aside be promoted with the writes that were left behind?** Add `acks 2;
   at 1s isolate a; at 4s heal; at 5s crash b; at 5s crash c; end 9s`. a is set aside at 4.0s for e0:20-80.
   At 6.5s it's called fit, and promoted with them. No acknowledged write is lost, but the reasons don't
   say that those writes have come back.
5. **Should an operator have a way out when no server is fit?** Add `never-promote c; at 1s isolate a;
   at 4s heal; at 5s crash b; at 6s rebuild a; end 60s`. c holds every acknowledged write, but a can only
   be rebuilt from a primary, so there's none for as long as b is down.

The open question in NOTES.md costs little on a quick network: with `prefer c b; never-promote c;
at 1s crash a`, b is chosen 200ms later than with `prefer b`.
