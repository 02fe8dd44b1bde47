# The report says that too few monitors run to replace a primary that's cut off.
servers a b c
monitors x y z
at 0s delay 5ms 5ms
at 1s isolate a
at 1s crash x
at 1s crash y
end 5s
