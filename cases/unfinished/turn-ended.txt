# A leader whose turn ends just as the servers answer says so.
servers a b c
monitors x y z
at 0s delay 5ms 5ms
at 1s isolate a
at 2.15s isolate x
at 4s heal
end 4.15s
