short,full
M,Mara
T,her brother
