# Renewals sleep for weeks, and keep the builds that started them alive.
routers 3
machines 6
build v1

workflow invoice: work, sleep 2d
workflow renewal: work, sleep 3w, child invoice

at 0d faults delay 20s, lose 5%, repeat 2%, stall 1% for 6h, crash every 12h for 20m
at 0d start 40 renewal over 36h
at 1d deploy v2
at 2d deploy v3 continues v2
at 3d deploy v4
at 10d report
at 12d declare v4 continues v2
at 13d crash router 2 for 3h
end 26d
