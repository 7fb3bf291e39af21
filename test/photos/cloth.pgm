P5
118 118
255
(-$,''0)(+-(*$'&#"!'''(#()+%& &",+)'<<887>6298>7=5A08;;996,:99896C5;584=?95=''%%&%&")(#(,%&&+$,',('"%'+)%*,'&&+*$;8=77:;=;7;76<D:1>:29>78?6>7<=2?:B8<=@::+)'-$*((*)))0',*'+%-%&)+,,'$*)$,)$*#$*4:7;><>8:>6395<:<;B;63:9:8=;:=:68=>9844;-,,&"*)+*-'+$&.!,%&()$)*+%.02#)!**#")=77;51;=?38>@>576<>99@<9;364@96:89>B<967'*.+(#($(,)'%(($&,!&#.***))")*"++"&'&*59:9>932=6A:69?;16;5:<6A=6:6=7;;<>5=:696&&+((&%))*&)*(*,)($)('%*2*(*&(%%))(%)$=9<560<:?<>9;:<9==<9=68;:<96:99854?6><89()+-'()2)-"+"$%')))&2*+0,*)/$$) %,&)+#;8:8?<76>::<B269>9C:;<499>:79;708<599>9=+,&'+))$/')(()%)-*+*(/%*,)$$.$(*(! (%':;>8<5;<69;68>>258817=884?C7:<!=;39:: =;9: -/-3%#))(&+/)'-'')0(*)*#/*)5#+("0")()6?5;;8;8<=>9B;
86698>7>?4!:<7? 6;?:><A=8<3='-%*#!&'),&'+*()&"',!,&'&+% )'+*#)(((;86:8;><
;:@536?=592<@97B77>57;<A=8?;;9;='*),%''%%#+.$+#%'(* #('1'%-!3&('$'#,+=66<;<7BB9@:5;687@;>><;<=69=>9<9;=91:77@'-".(#&$)%#'')+-*/(,#')"&*'.1(#(&"&&'>><:.>:::;<:;6;>;>58;:79749;A?8;0E7:?:@4&,'+,,1-2+)*(#)#''&$((-*,&'#%+''&.(-(,65;=57<;>7@<:7<??>6:65@5>?25>8<6=9 8>A>=9'+#'$+&/.%)'(+.1/#&'')+&&1+1&-/-%*%$(*9:<=693;8:6;7=694; @?:<?39;:3>6;;99?;84:9+'&'*$"',-* '+,/$*"'&+)!().%%&,'(*%,"/7677;8;99758=D9@>:;7689;69;;:@:79=89B=85'*+.-,!-(")'(,#+-#.%%,(!%+&&((%$*-*,$@4@/<@37?75<B9<@;@68<:76;589A76=;3?:3>;71-+)(& &%&(!#%&,3'+()/)*(&,'.$*/&).*%';85A:@A=9;<:?485=<?9;B??5=4=D<>18A99=;7.+"&*+,*.&-#&*+'%# /!"!''&#'").$)&&#((?D78?:95C?8:827=:5?<5;@7>9987?6676<@:F99*%0$++,.)).-(,#* -&,*&+/%0*%'*+%'*)0+,77=A:C55<: <4::>;8A	?4859<CA9<9C<>699=3><:!+'+(&.),++,+$'.('(,%(&%+&(***+%,/'(,7::A5;<6:66;:A<6>;986>5=78?<:A9?9=?= <9@?! "&#"*%)-%&-"&#'&)&-%(+$%'&+%"*%%',+);87>7@8?6>:7:=??;78::;A:==A:>8=::<25B>::%%(%'+'$*+$&"$#"%0-&*(( '#&(*-+#&*'=75?@:=;<?=78;69?<>::=<5=3?88798A6<::6:9& *#+$+*+' )%"#)*)+,&(''')&(,'*$$/'- :9<7:78488=9675:6;
=9<;6:@:9<9;>438383?<<#*#,*%(!$%"%'%$# *&-#&*-,+"*/)1#)0*(+9=69>89687<273;==6>@9<:@<>53:45>8:;2 ?C9</&$-&+"+&-"%$)$&(&()!,#%/%'+%'''#,(*(%>77::<269@:?98><:79:8;<=16?>4:@>;:6>:/5<&%*)!- ))+(+)$%- +%!$*,-&&(+$&)")(+#(;:9::7:;;4=957?::A@:>9;8@@7=3>:87>8=>:5>(&%+/)'/'%&,()%)(/($/)(*((-,%'*0))&&&:6?==;3=3=:8478:688<;@37;:>:8<:7;D>82>=>)%+&*,, %'%'((1)(%''+#'$!+')/.()&'"+(,A7?9BB5;?>669=8>==;@:;9A6?7@=;B;:5>34:A>,"+%3-%0$*#')#*,/,*+%&.$&,(#&%#&+&)%'+<994:8<:8==;==9;=?3D<>9507<3:6=;::6C@A;:$)',#+%*).*')"(*)&))*$+(#'-.'%'+-)'.*%9>7<864@:59<:<9B<C=8:<7C95A26=69>:38>9<:()%+%)&+*,(+0$$+)(',*('%&(!-#-+%'),$*=986<<=5::/;548<8;:6A@=:;;;AD59862877A6A&',*'&&,&'()#3+.#"('$/#"/*",%&'(/%%#($:@;8278;!?7;:?9;:<<??9@<7==69=7:595A=:377(+%--'((&#)$%$)$,!#''#1&"(/-''0()#&*)99?49;7<5?;8!6;5?7<8;8@;586?8=5>45D<6;>38&$+'&-%,**,)(/(+'%+$,-+(#&3$,))$#()(+&5<?=<67286@9:94:4;A:B59;387B=<?:1;8A ;;96&+())-%&%&(') #%*(,+'#$( *-*.,'/&-'#)7:<<25:76<:>78A>B:49:?<=;67:8?3=9?9:<@5=!- (&/,(+$'1((%(,'+)+'*$1+#1%))&,)(&!9A86:98=#6<?B5<;AA9@>A<>1@62><:96<=;9:88;+)+')'()'#)!(&'()$ *-("-*&+1'&(*&%&*%4?<;>7:A>= =?89><:?9>:8:<3/:?9;;=	88:>?B?8$!&!%&+ (*+()**+-1)(+&($)()'%)&%)%%&B=9749;8=AD3@>7<5=2:<9<@:<:784@99>46B>>=637>8=;8><@:728=4?7?3>9?3;;9:?>9><26:;;=868<8:=659:69=:;<886:?>97=?;7;:=86:@61=@::6?>DA77<<79:36>997698965=24>C:A<9@9<:>9?<84<74;8C6;;<93=A@A>@8?@::3?6:8:5489<?;:497<>;83:;7=6;>;6=898@8>@981@96=9786;::5=668:<;<7:A<
88;<<99<8.126=4?;=;;6<8C<=9989=21@=?<8<D<5>F;4A7:6=99649?52<84:7;B;9>;5:#;<<88::>	679B5=<9!47<<:7;99:D>969?7:656;3773<5#7?278>;2!=;=9:7=74>=@?859?<:C7:69$?977><>;=:;=;=6=;7@74@==B;9:@98?499>=;;?8;;78A7871786<4:>42;:5:6;/9?=8;>4<A638@<8:7<<<197=1:9>7C467;;997=6@6;><<=>?978:>A::>6:6> >::?A666;7>:A8:::;2=8;@:;79D@:8BA8>8;;7<5<;>A87=?:?8=869B;546:9=6F<76@4::78:67A5>8=<677782@8;@9;:5=:8=;58>70:9<>=<!:?9:>;:722>89::89?34?7;?<:6978<?66?738<;9?8@59>65<25:3?886:1:4;7:>@8>=5=4:=<4?:758?E:<:<:79<>88B;<69B=66!@A:9=< 33;904>< :<<<;5<78;?8=68C4D2>964:147:=859>36<9:@9?<C=@3>::7><9=8699:;7C66;;38699<>9;>:;C>5A>:29898;:?==8;<A=A77@<=C9<8<:?>:::A?7=C;=6698969>=:9>7=;=:;8:>:9>;E8?;83=?<B;>
84669;<77:;9>4=;4;8C8759:776:83<88;F?3=<8=:>;;<;6? 97:<2>>56456?;67:9/B:9<>6879588=6663:?0;=>=494;=:@<8:69::;96:2;97C><=;6>=9<>36:568;>><:; 7A>899;?>D?29:F:;9<=98::9?78<@7?<9>;9;18:C<99<7?=6<<9:5<;:A?C5=;998><:A79949;?4;;>8:<8<3?:7;===><>7:?=9<<=>67?9<<;5=<>2:2B:9758<<681AA;9B;61194?/:=<=7E<>>4>:7<@9:6=6;A;=A351@74<><>3>78<B7:6<86;B3>38:6;?=07;7=78"<38@56;5901>6=@5<89@A0?>:4<594<<:;?<4A<68?:B99A>64?3B853:795<8;8=::8=2:A=3=9<;?::==9:4667A;38?=7A3?266<4 8758?;6:<47>7<B;6==;79D73=A;;<;<48::A35?76:9<94<=<57>:87=.28<9;77:9895;971<<686<;8B1549:6;543105@8<;50:9797>:98>;;:?4=4649B343:5<?;6@7>88<9>?<;<3><7<::98:6=48?;=?806:G89=864A><7?9>"5?<8:;96;9?59<9:=2=;=>A9922A?<96<=:98; 8<8>>?988>:9;87:6<739<>:<=9=:2797767<>;97B9;;=89<:=966"<:<>C99:<?5@6:9?:8:>?525;5A6==3<<3:==87@7544858C73A43;73D=99?838=97@<@0:9>:;A:0;=A64;98>56;8=C6;8<13>4<A7<::19?<>=96<<B;:9?68=:986834>77>>@>@<<=@8>===9=58!><;5>;3:@>876;;9>B8A:88<44?1>4=:B8;;<79>:5>>79
8=:5=?5?;756<<A7:C89<>B8897;<:<6:56==>?:6;#68:;+B=<98968:76:@:=:9<>9974=9<2<9;5C:899A5;:89<=9@887>>5=7=?9=@4>975/9:;=8=>:8><71>;909:>@;<5E6/:=;888:7D8??8:>;:476><>:93<989><6855?=5783<>6<?:38:;:7;@77?!=;<7=:7@6<<9D:=;<<97>874A@3=:= 7;8=8489:8B?5<;87476<9999:74?:4978:9>78<=:;<>??68<7=9=88?A;<<8>B;?4E 7<7<9C=96484 <<?8<<8:;;;5>8:88?9;:>7<88<98:7956C:>4>797>47>918797@:<279:;557@>9853<<:48:;<:5=<:94965=9@>:<<;?66?::2<;C9>=?666C@9:==>=9293;A87:9>;ACA::7"4@6::66D@96;=898:;?9E8;<;66<;8:97:?;4A<9<:=E6==7:?;<<:=>!89:8<7:83@E<?8><6A7;7=<>9==?.78==<9=@;98?7897=<>>8><<;8:9;:><9<3=>>9::89:98E78==A49<7<;; :>999= ;;:4;93=:;:;8:7>>3:?4>?<!;:::7E@4=7;5=<76<978>6:?<976<?8<B597?378<@97>=1C?;:6=:8=79:AA<97@9@86?94?:886:396?69;81@57=9@97647;6>799:1>78:;59@@;667?;7==:6:>8>?7:::;87::9::=;7@<::A6=6985=4A>@:783;;965@;8===<B:;9@55B87>799A5=6">=67?7:3
9955B<40.;;6;6:;38879;3<;;9428=:3?8=4>:7<7;66=8?6>;6<<772;46=:<:::9:;=?:4:28<5==9:::5B94>=?@879896=3E;@5@=95@:A<96<<<:;;8;7<7>?>=:;<<;:598;?:<::89:>8?7@38:46>8:!<@:B??=8<87==C<7<:><97568?9A0;:88;<=65958@591<:;9>::;>A28B2><>34=588:;4;<>@:>?A;@6;7<6=84;D94388?@:>9:68A::;4;76996:;;62	76<77<7389=8=A4;8769585:3<?:8B;767B<:<@B?:7:937>?8;><7?9A67C72A@D:=;D?895886?>85<59557=3><:;;9987?9<:>60?87=9:975<=4=975;?A<::?:88?89@:1>>?990B87@4B;6>3B<;838C62A9;9<:@?99AD9@:::;8:1=;.;;87?3==78=94<=4;B<:?9:>;;9;09<6?9=7:<;=5=7=@=5<9@485:37=97=282=;E6=;69E:;<=?74:3;>@>;5288B@99<>6;9:8;=8<9;:9=76;8779<<6:/0:98><>8<58=87:=7>?>:;:845:>>9<:@6B99;<966;:;<:<1;;5@958>?8@@8<9;>=>7438A!88??>;<<>9=@8B:;;@;?>?;9:>8;3<;===?4>>5:8>8:@;>5>C?>28;8;8:9:;8<6@:98>977:7A?<7@<6:5=88@<=<<;8@7@16398:;<8?F?68@A58:68>9=C<A9;5B
7?::728<599<7>:8:;;:;7957=8968><;3<89;=<?=<8 79=7:3=>=:<:=9>:!:8?=9?38:<?<36<@@>5>:897845@A<B=;97@89<8=>=8;=:7:7<A;66EE=>7?996@:58@7608;3A69847;;<58;;9884;95897:56777A6<:<5:>=7A48<6=879:==?82<947959@<@;>7?;6;;5=4:@9<::
49<<369<7>5=:5<<35;85::69B=6=>;671@=2;:58C3<<89?;B=@<@:959<=47;8;285;;9=37@=9;870498<8999<:;65=><@?8>< 8<95A<>9744;<87978<8;79:7;28@=8@=@:49=@78>=3<8=;285@;>9;=::6::2924;<=8721:=;3=8=@063=:2;<7:?6?147?:D;76>?8557;49284=@52><87@20>73;=;47<?6?5?85:77<=5A>;9=<?;=559=>>=3;5466=7;=53>587;AD4A6C<57;8?6>6;;6><=777=:;6=;@B<@:4<.=:@;:;8=<:7>268<886998=;<5?::5:!5797:6;>6:8A6@::9:9:6>:798=@:69=5;:6=9;<?A6978:::9>8 ?=9: 5758=;?:%9B:8=65<3=<A==??79>8=>=;396:6855:8<:4::A<=:@98<9;74=287<4:<9@9=89:@=8<989:57599;:876<;=:<7;<70@=::B;:9<<5;5;6A75:>>A9@495;;<;>97:9<;;95;8988><5786;5::;:AD48!8?:74<29<7:@9984:=:B:4<B738?78;=9>>;485-<:;/98=>?8EB::985@69>;;7@88:<:=2>66:89;<08?6>:>=<:2:88:55758?=::8A:>9@:07B;:>@;>@<8:>? 6@;7=;5=:?;;;;2:29>D34=7@78A5@ :AF8<7;;?4<<:.>686=9:;><@=5H<@:478>;9876@<==?166;87:::::>>67:<?;
;6;9924>6B84<<:87;::?8<@917<:285<7 >;;66;<7:7@6<9B:<;7:7>:9<<>9<?2;5@?>38@:;:82:E>:8<99034:@<;;99=;62=<@:>;8995997>;296:?=6<5/==34>?9;>99:<?:3<;9;><842278:@5@2;:9=@=8>3<:;996379@:;56<92<=:767>1;7<9C@<6?;:3:;4>=4?9;8