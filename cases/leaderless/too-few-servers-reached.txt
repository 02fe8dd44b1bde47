# The report says that the monitors reach too few servers.
servers a b c
monitors x y z
at 0s delay 5ms 5ms
at 1s isolate a b
end 5s
