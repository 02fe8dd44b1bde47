# The report doesn't blame a failover from an earlier outage.
servers a b c
monitors x y z
at 0s delay 5ms 5ms
at 1s isolate a
at 2.15s heal
at 2.15s isolate x
at 9s crash x
at 9s crash y
at 9s crash a
end 12s
