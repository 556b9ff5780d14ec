bib,status,chip_time,gun_time,qualification,reasons,evidence
101,valid,3:20:20,3:20:28,meets,,
102,valid,3:21:46,3:21:57,does_not_meet,,
103,valid,3:23:11,3:23:32,meets,,missed 10K: mat read 5 of 5 nearby runners
104,valid,3:24:37,3:25:02,does_not_meet,,
105,incomplete,2:46:38,2:46:53,does_not_meet,shortened_course fast_pace,"missed Turnaround: mat read 5 of 5 nearby runners; Bridge out to Bridge back at 0:25/km is impossibly fast"
106,disqualified,2:53:13,2:53:44,does_not_meet,disqualified fast_pace,"Bridge back to 35K at 1:57/km is impossibly fast; ruling: disqualified (seen on a tram at 28K)"
201,valid,4:41:36,4:41:52,does_not_meet,,missed 35K: mat known to be down (flat battery)
202,incomplete,,,does_not_meet,dropped_out no_finish,"last seen at Turnaround; ruling: dropped_out (signed in at the medical tent)"
203,valid,3:22:10,3:22:19,meets,,ruling: time for Finish of 2027-04-11T10:42:18.400Z (finish video)
204,valid,3:21:11,3:19:03,meets,,"crossed Start 2:07.6 before their wave's gun; ruling: accept early_start (a marshal opened the pen too soon)"
