# A candidate drops its bid when the primary answers again.
servers a b c
monitors x y z
at 0s delay 5ms 5ms
at 1s cut a x
at 1s cut a y
at 2.05s mend a x
end 3s
