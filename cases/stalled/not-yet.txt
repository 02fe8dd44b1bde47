# Writes aren't called stalled a moment short of 1s after the last acknowledgment.
servers a b c
monitors x y z
at 0s delay 5ms 5ms
at 1s lose 100%
end 1959ms
