device,clip,start,frames,rate
Ana,A001.MP4,2026-06-20 11:30:40.023,71875,30000/1001
Ana,A002.MP4,2026-06-20 12:40:11.096,45426,30000/1001
Ana,A003.MP4,2026-06-20 13:55:13.834,98745,30000/1001
Ana,A004.MP4,2026-06-20 15:20:05.309,90072,30000/1001
Ana,A005.MP4,2026-06-20 18:00:46.374,80771,30000/1001
Ana,A006.MP4,2026-06-20 20:00:40.333,44945,30000/1001
Ana,A007.MP4,2026-06-20 22:20:09.672,27147,30000/1001
Ben,C0001.MP4,2026-06-20 10:33:18.643,26019,24000/1001
Ben,C0002.MP4,2026-06-20 11:06:30.102,64765,24000/1001
Ben,C0003.MP4,2026-06-20 12:50:51.944,94128,24000/1001
Ben,C0004.MP4,2026-06-20 14:11:21.377,42958,24000/1001
Ben,C0005.MP4,2026-06-20 17:02:57.072,55019,24000/1001
Ben,C0006.MP4,2026-06-20 18:58:52.914,75818,24000/1001
Ben,C0007.MP4,2026-06-20 21:23:32.051,16881,24000/1001
Recorder,ZOOM0001.WAV,2000-01-01 00:07:54.817,27380698,48000
Recorder,ZOOM0002.WAV,2000-01-01 02:17:08.260,231143881,48000
Recorder,ZOOM0003.WAV,2000-01-01 06:22:21.735,215184787,48000
Recorder,ZOOM0004.WAV,2000-01-01 08:31:59.867,101243919,48000
Drone,DJI_0001.MP4,2026-06-20 13:18:53.913,35155,60000/1001
Drone,DJI_0002.MP4,2026-06-20 16:33:48.318,44677,60000/1001
