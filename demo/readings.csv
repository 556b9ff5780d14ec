bib,mat,time
101,line,2027-04-11T08:46:00.0+02:00
101,line,2027-04-11T09:00:08.2+02:00
102,line,2027-04-11T09:00:11.7+02:00
105,line,2027-04-11T09:00:14.9+02:00
103,line,2027-04-11T09:00:20.4+02:00
104,line,2027-04-11T09:00:25.1+02:00
106,line,2027-04-11T09:00:31.3+02:00
204,line,2027-04-11T09:17:52.4+02:00
203,line,2027-04-11T09:20:09.1+02:00
201,line,2027-04-11T09:20:15.6+02:00
202,line,2027-04-11T09:20:22.8+02:00
101,park,2027-04-11T09:47:09.4+02:00
102,park,2027-04-11T09:47:33.0+02:00
106,park,2027-04-11T09:47:42.6+02:00
105,park,2027-04-11T09:47:46.3+02:00
104,park,2027-04-11T09:48:26.6+02:00
204,park,2027-04-11T10:05:10.7+02:00
203,park,2027-04-11T10:07:41.6+02:00
202,park,2027-04-11T10:18:56.8+02:00
101,bridge,2027-04-11T10:20:12.1+02:00
101,bridge,2027-04-11T10:20:12.7+02:00
102,bridge,2027-04-11T10:20:49.8+02:00
106,bridge,2027-04-11T10:20:52.4+02:00
105,bridge,2027-04-11T10:21:10.2+02:00
105,bridge,2027-04-11T10:21:10.8+02:00
103,bridge,2027-04-11T10:21:32.8+02:00
104,bridge,2027-04-11T10:22:11.7+02:00
105,bridge,2027-04-11T10:24:40.2+02:00
201,park,2027-04-11T10:26:21.4+02:00
204,bridge,2027-04-11T10:38:24.0+02:00
101,turn,2027-04-11T10:39:37.5+02:00
106,turn,2027-04-11T10:40:21.9+02:00
102,turn,2027-04-11T10:40:23.5+02:00
203,bridge,2027-04-11T10:41:02.3+02:00
103,turn,2027-04-11T10:41:14.7+02:00
104,turn,2027-04-11T10:42:01.9+02:00
204,turn,2027-04-11T10:57:55.2+02:00
101,bridge,2027-04-11T10:59:07.5+02:00
106,bridge,2027-04-11T10:59:56.0+02:00
102,bridge,2027-04-11T11:00:01.8+02:00
202,bridge,2027-04-11T11:00:06.4+02:00
203,turn,2027-04-11T11:00:39.8+02:00
103,bridge,2027-04-11T11:01:01.3+02:00
104,bridge,2027-04-11T11:01:56.8+02:00
105,mill,2027-04-11T11:12:00.2+02:00
201,bridge,2027-04-11T11:12:48.5+02:00
204,bridge,2027-04-11T11:17:31.9+02:00
106,mill,2027-04-11T11:19:06.0+02:00
203,bridge,2027-04-11T11:20:21.5+02:00
202,turn,2027-04-11T11:24:17.9+02:00
201,turn,2027-04-11T11:40:06.6+02:00
101,mill,2027-04-11T11:45:57.5+02:00
105,line,2027-04-11T11:46:52.6+02:00
105,line,2027-04-11T11:46:53.2+02:00
102,mill,2027-04-11T11:47:11.8+02:00
103,mill,2027-04-11T11:48:31.3+02:00
104,mill,2027-04-11T11:49:46.8+02:00
106,line,2027-04-11T11:53:43.7+02:00
204,mill,2027-04-11T12:04:26.3+02:00
201,bridge,2027-04-11T12:07:31.2+02:00
203,mill,2027-04-11T12:07:35.9+02:00
101,line,2027-04-11T12:20:27.8+02:00
101,line,2027-04-11T12:20:28.4+02:00
102,line,2027-04-11T12:21:56.9+02:00
103,line,2027-04-11T12:23:31.1+02:00
104,line,2027-04-11T12:25:01.3+02:00
204,line,2027-04-11T12:39:02.8+02:00
201,line,2027-04-11T14:01:51.4+02:00
