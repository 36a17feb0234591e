 1d 00:00  v2 is deployed
 2d 00:00  v3 is deployed, and continues v2
 2d 00:09  v2 is removable
 3d 00:00  v4 is deployed

Report at 10d 00:00. The census of 9d 23:43 to 9d 23:48 found 40 workflows.
build  status   machines  asleep  due  starting
v1     needed          0      27    0         0
v3     needed          0      13    0         0
v4     current         6       0    0         0
Removable: v2
v1 is kept by 27 workflows:
  renewal 27, started by v1, sleeps until 21d 23:26
  renewal 26, started by v1, sleeps until 21d 22:33
  renewal 25, started by v1, sleeps until 21d 21:38
  and 24 more
v3 is kept by 13 workflows:
  renewal 40, started by v2, sleeps until 22d 11:08
  renewal 39, started by v2, sleeps until 22d 10:14
  renewal 38, started by v2, sleeps until 22d 09:20
  and 10 more

12d 00:00  v4 is declared to continue v2
12d 00:13  v3 is removable
13d 00:00  router 2 crashes
13d 03:00  router 2 is back
24d 00:43  v1 is removable

Report at 26d 00:00. The census of 25d 23:03 found 0 workflows.
build  status   machines  asleep  due  starting
v4     current         6       0    0         0
Removable: v1, v2, v3

requests made             40
requests unanswered        0
requests refused           0
workflows starting         0
workflows finished        80
workflows live             0
messages sent        339,695
messages lost         16,991
messages repeated      6,514
crashes                   48
