# The run ends after every server has answered the leader, and before its next tick.
servers a b c
monitors x y z
at 0s delay 5ms 5ms
at 1s isolate a
at 2.15s heal
end 2.25s
