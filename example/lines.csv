crew,date,from,to,bearing,chains,links
Hale,1887-06-14,Stone,Oak,N 42°15' E,20,0
Hale,1887-06-14,Oak,Pipe,S 47°45' E,12,34
Hale,1887-06-14,Pipe,Post,S 42°15' W,20,3
Hale,1887-06-14,Post,Stone,N 47°45' W,12,34
