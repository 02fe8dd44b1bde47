# The primary is alive, but cut off with one replica and one monitor. It keeps taking writes, and
# can't get any of them acknowledged.
servers db1 db2 db3 db4 db5
monitors m1 m2 m3
acks 2

at 1s isolate db1 db2 m1
at 4s heal
end 6s
