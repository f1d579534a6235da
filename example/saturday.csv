line,start,end
lights-up,0:05.3,0:05.3
L1,0:11.4,0:13.8
L2,0:14.2,0:16.6
L3,0:19.9,0:23.5
L4,0:23.9,0:27.2
L5,0:27.9,0:31.4
L6,0:35.1,0:36.8
L7,0:37.2,0:38.9
L8,0:44.7,0:47.1
L9,0:48.0,0:50.7
L10,0:53.6,0:55.9
L11,0:56.3,0:58.9
L12,1:05.7,1:08.8
L13,1:11.9,1:15.2
L14,1:16.8,1:18.4
L15,1:18.8,1:20.2
adlib,1:21.0,1:22.2
L16,1:23.6,1:27.4
L17,1:28.4,1:30.5
L18,1:30.9,1:33.8
L19,1:37.0,1:39.7
L20,1:40.5,1:43.4
L21,1:45.8,1:46.9
L22,1:47.5,1:52.3
L23,1:58.4,1:59.9
L24,2:01.8,2:03.7
L25,2:04.0,2:06.2
L26,2:09.3,2:11.0
L27,2:11.6,2:13.3
L28,2:21.7,2:25.7
L29,2:27.9,2:29.4
L30,2:30.2,2:33.2
L31,2:39.3,2:41.6
L32,2:42.3,2:44.4
L33,2:45.7,2:47.4
blackout,2:57.4,2:57.4
