# The primary dies. The most current replica may never be promoted, another has a stray write, and
# the other two each missed something.
servers db1 db2 db3 db4 db5
monitors m1 m2 m3
never-promote db5
acks 1

at 500ms stray db4
at 1s    cut db1 db2
at 1.1s  cut db1 db3
at 1.2s  mend db1 db3
at 1.4s  crash db1
end 5s
