P5
24 24
255
/.5;;3-0555651-19>@@>;9474586.+07:8640-/7<>=<;;;B>:72++.29<;6347889:98<?EC@<621.,299537==876228<<==>><83//11016>DB;3,*064479:99<:40/158<FI>3,).45331./8AB=979;99AD<65577961+(,6=@A?<;<97:<98=A@<<93.,/35:@@:8;<74568>BB?;<;952138?@97<>80,1:???@6:AB;438=?>;;?@9/*/<A==@04<>724;@>;>BEA8203;=;<?/3:92048<<;?CC=54579988=4:=:334459:;;9558745754<7=>:68954775545;@904;86?6:;::>?;9975899?C:28@=:A778;>AB@?=99=<9<A;48><9;9537;<<>?=;=>816?=64764464/0324:=>?A=3,3==6210/07:620/15:?BB<2,289741,+.<CB<620/3;@A=4/048::71+,;CFB;5/,.6?A>7/.3;?A@91/49>?<72018AC?7/-2:@CB=64336:<:876;CD@93015<BB=86