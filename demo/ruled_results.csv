bib,status,chip_time,gun_time,qualification,reasons,evidence
101,valid,3:20:19.6,3:20:27.8,meets,,
102,valid,3:21:45.2,3:21:56.9,does_not_meet,,
103,valid,3:23:10.7,3:23:31.1,meets,,missed 10K: mat read 5 of 5 nearby runners
104,valid,3:24:36.2,3:25:01.3,does_not_meet,,
105,incomplete,2:46:37.7,2:46:52.6,does_not_meet,shortened_course fast_pace,"missed Turnaround: mat read 5 of 5 nearby runners; Bridge out to Bridge back at 0:25/km is impossibly fast"
106,disqualified,2:53:12.4,2:53:43.7,does_not_meet,disqualified fast_pace,"Bridge back to 35K at 1:57/km is impossibly fast; ruling: disqualified (seen on a tram at 28K)"
201,valid,4:41:35.8,4:41:51.4,does_not_meet,,missed 35K: mat known to be down (flat battery)
202,incomplete,,,does_not_meet,dropped_out no_finish,"last seen at Turnaround; ruling: dropped_out (signed in at the medical tent)"
203,valid,3:22:09.3,3:22:18.4,meets,,ruling: time for Finish of 2027-04-11T10:42:18.400Z (finish video)
204,valid,3:21:10.4,3:19:02.8,meets,,"crossed Start 2:07.6 before their wave's gun; ruling: accept early_start (a marshal opened the pen too soon)"
