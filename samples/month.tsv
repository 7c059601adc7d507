05:17	12:18	15:03	17:42	19:04
05:14	12:18	15:04	17:44	19:06
05:12	12:18	15:05	17:45	19:07
05:10	12:18	15:07	17:47	19:09
05:08	12:18	15:08	17:49	19:11
05:06	12:17	15:09	17:51	19:13
05:04	12:17	15:10	17:52	19:14
05:01	12:17	15:11	17:54	19:16
04:59	12:17	15:13	17:56	19:18
04:57	12:16	15:14	17:58	19:20
04:54	12:16	15:15	17:59	19:21
04:52	12:16	15:16	18:01	19:23
04:50	12:16	15:17	18:03	19:25
04:47	12:15	15:18	18:05	19:27
04:45	12:15	15:19	18:06	19:29
04:43	12:15	15:21	18:08	19:30
04:40	12:15	15:22	18:10	19:32
04:38	12:14	15:23	18:11	19:34
04:35	12:14	15:24	18:13	19:36
04:33	12:14	15:25	18:15	19:38
04:30	12:13	15:26	18:16	19:40
04:28	12:13	15:27	18:18	19:41
04:25	12:13	15:28	18:20	19:43
04:23	12:12	15:29	18:21	19:45
04:20	12:12	15:30	18:23	19:47
04:18	12:12	15:31	18:25	19:49
04:15	12:11	15:32	18:26	19:51
04:13	12:11	15:33	18:28	19:53
04:10	12:11	15:34	18:30	19:55
04:07	12:11	15:34	18:31	19:57
04:05	12:10	15:35	18:33	19:58
