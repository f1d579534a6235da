line,start,end,speaker,text
lights-up,0:04.3,0:04.3,,Lights up
L1,0:10.2,0:12.6,MARA,You're letting the weather in.
L2,0:12.8,0:15.1,TOM,The weather was here first.
L3,0:17.5,0:20.8,MARA,"Eleven years, and you still don't wipe your feet."
L4,0:21.2,0:23.9,TOM,I came as soon as I heard.
L5,0:24.4,0:27.8,MARA,You came as soon as there was a will.
L6,0:31.4,0:33.2,TOM,Is that his chair?
L7,0:33.7,0:35.1,MARA,It's a chair.
L8,0:41.0,0:43.3,TOM,It's smaller than I remember.
L9,0:44.2,0:46.9,MARA,I'll make tea. Don't touch anything.
L10,0:49.9,0:52.5,TOM,"Milk, if there is any."
L11,0:52.8,0:56.0,MARA,There hasn't been a boat since Tuesday.
L12,1:02.0,1:04.7,TOM,"Did he say anything, at the end?"
L13,1:06.0,1:08.9,MARA,He asked who was minding the light.
L14,1:10.7,1:12.1,TOM,And who was?
L15,1:12.5,1:14.0,MARA,Who always was?
L16,1:18.0,1:22.2,EDIE,"Hello? The door was open, so I brought the ham."
L17,1:22.9,1:24.9,MARA,"Edie, you remember my brother."
L18,1:25.2,1:28.3,EDIE,I remember he owes me a bicycle.
L19,1:31.5,1:34.4,TOM,It went into the harbor by itself.
L20,1:35.0,1:38.0,EDIE,Has she told you about the letter?
L21,1:40.2,1:41.4,MARA,What letter?
L22,1:41.9,1:46.4,EDIE,The one he had me witness. He kept it by the clock.
L23,1:52.0,1:53.6,MARA,There's nothing here.
L24,1:55.7,1:57.7,TOM,Perhaps he posted it.
L25,1:58.1,2:00.6,MARA,"Turn out your pockets, Tom."
L26,2:03.5,2:05.4,TOM,I haven't read it.
L27,2:06.0,2:07.7,MARA,Then read it now.
L28,2:16.2,2:19.5,TOM,"""To my daughter, who stayed, I leave the boat."""
L29,2:21.9,2:23.5,EDIE,And the lighthouse?
L30,2:24.3,2:27.6,TOM,"""To my son, who didn't, the stairs."""
L31,2:31.9,2:34.7,MARA,A hundred and twelve of them.
L32,2:35.3,2:37.6,TOM,When does it need lighting?
L33,2:39.1,2:40.7,MARA,Ten minutes ago.
blackout,2:52.1,2:52.1,,Blackout
