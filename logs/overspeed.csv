time,ride,speed,wind
08:00:00,calm,0,4
08:00:01,calm,39,
08:00:02,calm,76,
08:00:03,calm,120,
08:00:04,calm,164,
08:00:05,calm,194,
08:00:06,calm,235,
08:00:07,calm,282,
08:00:08,calm,315,
08:00:09,calm,359,
08:00:10,calm,403,
08:00:11,calm,434,
08:00:12,calm,482,
08:00:13,calm,517,
08:00:14,calm,514,
08:00:15,calm,515,
08:00:16,calm,520,
08:00:17,calm,520,
08:00:18,calm,515,
08:00:19,calm,517,
08:00:20,calm,515,5
08:00:21,calm,522,
08:00:22,calm,520,
08:00:23,calm,514,
08:00:24,calm,523,
08:00:25,calm,515,
08:00:26,calm,517,
08:00:27,calm,524,
08:00:28,calm,524,
08:00:29,calm,523,
08:00:30,calm,514,
08:00:31,calm,523,
08:00:32,calm,523,
08:00:33,calm,520,
08:00:34,calm,514,
08:00:35,calm,517,
08:00:36,calm,514,
08:00:37,calm,522,
08:00:38,calm,516,
08:00:39,calm,518,
08:00:40,calm,520,6
08:00:41,calm,516,
08:00:42,calm,522,
08:00:43,calm,515,
08:00:44,calm,523,
08:00:45,calm,518,
08:00:46,calm,522,
08:00:47,calm,484,
08:00:48,calm,436,
08:00:49,calm,395,
08:00:50,calm,363,
08:00:51,calm,323,
08:00:52,calm,284,
08:00:53,calm,237,
08:00:54,calm,199,
08:00:55,calm,155,
08:00:56,calm,122,
08:00:57,calm,85,
08:00:58,calm,35,
08:00:59,calm,0,
11:30:00,gale,0,14
11:30:01,gale,43,
11:30:02,gale,74,
11:30:03,gale,123,
11:30:04,gale,157,
11:30:05,gale,201,16
11:30:06,gale,244,
11:30:07,gale,282,
11:30:08,gale,320,
11:30:09,gale,366,
11:30:10,gale,399,17
11:30:11,gale,441,
11:30:12,gale,483,
11:30:13,gale,521,
11:30:14,gale,519,
11:30:15,gale,518,19
11:30:16,gale,517,
11:30:17,gale,526,
11:30:18,gale,516,
11:30:19,gale,525,
11:30:20,gale,526,22
11:30:21,gale,517,
11:30:22,gale,515,
11:30:23,gale,523,
11:30:24,gale,518,
11:30:25,gale,522,24
11:30:26,gale,521,
11:30:27,gale,519,
11:30:28,gale,525,
11:30:29,gale,521,
11:30:30,gale,518,21
11:30:31,gale,523,
11:30:32,gale,515,
11:30:33,gale,515,
11:30:34,gale,522,
11:30:35,gale,520,18
11:30:36,gale,516,
11:30:37,gale,526,
11:30:38,gale,519,
11:30:39,gale,516,
11:30:40,gale,521,20
11:30:41,gale,520,
11:30:42,gale,514,
11:30:43,gale,524,
11:30:44,gale,515,
11:30:45,gale,526,17
11:30:46,gale,522,
11:30:47,gale,483,
11:30:48,gale,446,
11:30:49,gale,399,
11:30:50,gale,359,15
11:30:51,gale,325,
11:30:52,gale,279,
11:30:53,gale,243,
11:30:54,gale,201,
11:30:55,gale,163,14
11:30:56,gale,126,
11:30:57,gale,81,
11:30:58,gale,35,
11:30:59,gale,0,
15:10:00,runaway,0,7
15:10:01,runaway,39,
15:10:02,runaway,90,
15:10:03,runaway,133,
15:10:04,runaway,177,
15:10:05,runaway,220,
15:10:06,runaway,265,
15:10:07,runaway,315,
15:10:08,runaway,360,
15:10:09,runaway,400,
15:10:10,runaway,445,
15:10:11,runaway,493,
15:10:12,runaway,535,
15:10:13,runaway,581,
15:10:14,runaway,625,
15:10:15,runaway,669,
15:10:16,runaway,697,
15:10:17,runaway,698,
15:10:18,runaway,695,
15:10:19,runaway,697,
15:10:20,runaway,695,
15:10:21,runaway,698,
15:10:22,runaway,700,
15:10:23,runaway,697,
15:10:24,runaway,698,
15:10:25,runaway,699,8
15:10:26,runaway,696,
15:10:27,runaway,700,
15:10:28,runaway,697,
15:10:29,runaway,700,
15:10:30,runaway,699,
15:10:31,runaway,694,
15:10:32,runaway,698,
15:10:33,runaway,699,
15:10:34,runaway,695,
15:10:35,runaway,699,
15:10:36,runaway,697,
15:10:37,runaway,697,
15:10:38,runaway,694,
15:10:39,runaway,697,
15:10:40,runaway,700,
15:10:41,runaway,699,
15:10:42,runaway,697,
15:10:43,runaway,697,
15:10:44,runaway,696,
15:10:45,runaway,698,
15:10:46,runaway,699,
15:10:47,runaway,694,
15:10:48,runaway,697,
15:10:49,runaway,694,
