line,start,end
lights-up,0:06.6,0:06.6
L1,0:12.3,0:14.7
L2,0:15.3,0:17.8
L3,0:20.9,0:24.4
L4,0:24.8,0:27.9
L5,0:28.2,0:31.9
L6,0:35.7,0:37.4
L7,0:37.5,0:39.1
L8,0:44.9,0:47.0
L9,0:47.7,0:50.5
L10,0:52.6,0:54.8
L11,0:55.3,0:58.6
L12,1:05.2,1:08.4
L13,1:10.5,1:13.4
L14,1:14.9,1:16.5
L15,1:16.9,1:18.3
L16,1:22.1,1:25.9
L17,1:26.8,1:29.0
L18,1:29.5,1:32.3
L19,1:34.5,1:37.4
L20,1:38.0,1:41.0
L21,1:43.8,1:45.0
L22,1:45.5,1:50.4
L23,1:56.2,1:57.6
L24,1:59.8,2:01.8
L25,2:02.3,2:04.7
L26,2:08.4,2:10.2
L27,2:10.6,2:12.5
L28,2:19.7,2:23.0
L29,2:24.9,2:26.3
L30,2:27.0,2:29.7
L31,2:32.9,2:35.3
L32,2:35.7,2:37.9
L33,2:39.1,2:40.8
blackout,2:51.1,2:51.1
