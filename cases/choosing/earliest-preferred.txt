# The earliest preferred server that answers is chosen.
servers a b c d e
monitors x y z
acks 2
prefer e d c
at 0s delay 5ms 5ms
at 500ms crash e
at 1s crash a
end 3s
