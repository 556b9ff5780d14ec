bib,ruling,subject,time,note
106,disqualified,,,seen on a tram at 28K
202,dropped_out,,,signed in at the medical tent
203,time,Finish,2027-04-11T12:42:18.4+02:00,finish video
204,accept,early_start,,a marshal opened the pen too soon
