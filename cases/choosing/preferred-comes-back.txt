# A preferred server that comes back is a replica like any other.
servers a b c d e
monitors x y z
acks 2
prefer e
at 0s delay 5ms 5ms
at 500ms crash e
at 1s crash a
at 3s restart e
end 6s
