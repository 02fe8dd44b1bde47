# A monitor that can't reach the servers doesn't take a turn.
servers a b c
monitors x y z
at 0s delay 5ms 5ms
at 1s crash x
at 1s cut y b
at 1s cut y c
at 1s crash a
end 5s
