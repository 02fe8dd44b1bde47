# Monitors that reach too few servers leave a working cluster alone.
servers a b c d e
monitors x y z
at 0s delay 5ms 5ms
at 0s crash d
at 0s crash e
at 1s isolate x y z
at 2.2s heal
end 8s
