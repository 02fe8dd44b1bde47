# The primary is cut off with a replica, which is all that it needs to go on acknowledging writes.
# So the monitors have to wait, however sure they are that it's down.
servers db1 db2 db3
monitors m1 m2 m3
acks 1

at 1s isolate db1 db2
end 7s
