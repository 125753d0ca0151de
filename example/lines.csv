crew,date,from,to,bearing,chains,links
Hale,1887-06-14,Stone,Oak,N 42°15' E,20,0
Hale,1887-06-14,Oak,Pipe,S 47°45' E,12,34
Hale,1887-06-14,Pipe,Post,S 42°15' W,20,3
Hale,1887-06-14,Post,Stone,N 47°45' W,12,34
Ward,1902-09-03,Oak,Axle,N 10°30' W,15,50
Ward,1902-09-03,Axle,Pipe,S 26°25' E,26,54
Ward,1902-09-03,Axle,Cairn,N 79°30' E,8,25
