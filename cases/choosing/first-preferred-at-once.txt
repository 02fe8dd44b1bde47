# The first preferred server is chosen at the tick after it answers.
servers a b c
monitors x y z
prefer c b
at 0s delay 5ms 5ms
at 1s crash a
end 3s
