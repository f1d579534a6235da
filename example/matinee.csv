line,start,end
lights-up,0:03.8,0:03.8
L1,0:10.3,0:12.5
L2,0:12.8,0:15.2
L3,0:18.5,0:22.2
L4,0:22.6,0:25.3
L5,0:25.6,0:29.2
L6,0:33.3,0:35.3
L7,0:35.5,0:36.8
L8,0:44.2,0:46.5
L9,0:47.0,0:49.7
L10,0:51.6,0:53.9
L11,0:54.5,0:57.8
L12,1:04.2,1:07.1
L13,1:09.5,1:12.2
L14,1:14.0,1:15.6
L15,1:15.9,1:17.4
L16,1:21.2,1:25.6
L17,1:27.4,1:29.8
L18,1:30.4,1:33.6
L20,1:38.8,1:41.5
L21,1:44.0,1:45.1
L22,1:45.3,1:49.6
L23,1:54.7,1:56.1
L24,1:58.1,2:00.2
L25,2:00.6,2:03.1
L26,2:08.5,2:10.6
L27,2:11.0,2:12.8
L28,2:20.5,2:23.9
L29,2:25.8,2:27.4
L30,2:28.5,2:31.7
L31,2:36.7,2:39.4
L32,2:40.1,2:42.1
L33,2:43.7,2:45.4
blackout,2:56.2,2:56.2
