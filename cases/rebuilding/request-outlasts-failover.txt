# A request for a rebuild outlasts a crash and a failover.
servers a b c
monitors x y z
at 0s delay 5ms 5ms
at 1s isolate a
at 4s heal
at 5s crash b
at 5.2s rebuild a
at 5.4s stray a
at 5.6s crash a
at 5.8s restart a
end 8s
