P6
118 118
255
(-d,'g0)h+-h*$g&#b!'g'(c()k%&`&b,k)'j*,g&&d(%l!$d 0^'&o ,e'%k#(i/n,&i&/i''g'$p h')g')l&'p*$q+&c)%d#&l&"k(+m''h5=?;99;:51:>9>:947988=<6:<7:=3<<;78= C21>=9:;78:9A;<=763;8<3844=;9?;;B9><;=>>96<56<4:><3>>863<495<;<8B;:9;5:8:=:@:6>9:884-,l&"j)+j-'k$f.!l%&h)$i*+e.0r#)a**c")k%'^%)i.#_*&i+*n-!h0&l(&n,'l#%l($j)-l'&g'.n-*g,'i!&n$"g/.g&(d('b&'e$,p'&j'%n67769<:>;97:5@<<<;=4898<=2>95856A:867716<9186A98=1=7:5855=8>7>88=:8;<:<>7<D<:<:7;6=960::<:>9=2;:==7?<98;;5:<:93;98?68=><()k-'h)2i-"k"$e')i)&r*+p,*i/$d) e,&i+#i&$g(&e,-j($e$)l,(f)(j.%p !b$'p%,g)$q(&q)*g%"g.*g,$m(%k*'i,.e0g&*f,#g#.g,-c9=:9=>A9;::;:A7<>;:32:7952<56<7>;6<999587:B488<98>:<:E=5::8D;D?A?E=A;9?9;<5A<;#4;:;6?;825;8>9;9B;
69=>8>?47E:< 6;28?:A=2B8<'-e*#a&'i,&g+*h)f"'l!,f'&k% i'+j#)h((i&'l$(d$&i.'l*(\)(d).c&,a$)l-+q*#g+)`*%g.'e(%p+,e%)_,#h)%i+0j/*g+&i*-i"-i'%j;=9@9<75=@6=5:9C97!9695>=46;<:5:7@::6>=7@<>;?;<18<9>97;A991?>=?9?4@599;=?9;48<94889>>.>88::<:;6;6;>=<5879:574A?578;!7:>8?:&,g+,l1-r+)j(#i#'g&$h(-j,&g#%k''f.(m(,d#,g)+k)#e(+j)%h,%f,.j($h%)k*-d#-l$)d()l$#j'.c%l-*g #f0,f**j$&l+'r)&l+(o,(k=9=89=@7;9:=9;=88C7<76:<=<698=>A6;296:4;>D38?3;:@:>6A><@?;=9<?=989<29=>A;3:;@77>4A76;8;7;958=:=D>:9:;79;6969:@99:7894=B='*k.-l!-h")g(,c+-c.%e,(a%+f&(h%$j-j,$n",n.h$*n*/a%&k-%d,#j%(p'(e*.k#)n$'d&$c*(_$%d)'i#%f&'e(/e!)d+,o)!n,-h'(a,&f;7=8C?78:357!;A;<:88;@<798::@9B=?<:<29:=<8:=9??@5B?D<;A@?99=9
54=48<58<=9739985985::?D?:;7958:;B82:58A?<@7::>97?A866<@;::F*%p$+k,.i).m(,c* m&,j&+o%0j%'j+%g*)p+,e%$h+/l%(q)*c#&g*(a2*b/,h(*_,)k&&o-m"'e&#c)'j+&q/"h'*d/'q%0j,*j$'e''k)'a,%g<::;3=>==>=67:87=81>A9:>775;:9>;6;>==<>;B5?;5=<67::A8<5:?=6D@6324878?485:=67989>=;;87@B:8?:7:0:=;7;58:A:?6==>8=;=:25=;B>%%h%'k'$j+$f"$c"%p-&j((`'#f(^*-k#&j'k%(a#-f*.h('k)*n*-d'+e"(f).f$'f&-j)'l(/h(+q!*c!&k!&o-&k(&e-%g&"g/$h-*h*)h$&a:97382=92;748:999;6A9?20<<:7<849=9<>;>6;<.C>6:A?9<9;B<8?38::995<5>479765<?>=4<B<:=9=>87496<2<:73=6=0>@:@88<>:49<5>;2D=?C/&d-&k"+f-"e$)d&(f()a,#e/%g+%g''c,(j(%l%,e%(q,(j-&`$(e'.g%(m/+g&#e,*i$(e.(g((h&)h+*k&(_$&^-,i1"h(&n,*d)(j"$l((h.b5<??87;=:=;66</>?84;:=5::=:7=:9:=9:<:8:A9831;8<<4<3>?3<A8=;8A4:87=8>:;7;:<:1:?;888:6=;8/3=:85;47687=8<37:;;:8<>7:7 >8>82>)%k&*l, e'%g((q)(e''k#'d!+g)/n()f'"k(,o%)g-'o10p*(c)"d-,d1$d./g+"k&,f&+k'"i.+c()n''o#%d-%k%.j%+i($p)'i(#l",a#-b()mA><?>4!6<59;578@68>=8;79===:8??28=;5=;:=?;? ;495>89>:67>8?6C=9846;9><9;4:<=:59?@9@<79>86@=4@9<?;:<<C45=87C>:956=;=6938?8>9()e+%i&+j,(k0$d+)h'l*(g%&h!-c-+e')l$*k')f&$d+*j&)k#$d((o,i&,c"$j&*o#&i+%h$.k/.j++h''i)-h)/f$2c&.g&(g$ d#&e+*e/0a6A;:8989:;5E6A54A<A775:69=2766!97;:=:<=<<99=:<7886?=78@<7A=46;<:=7?;676;6C84:A?8<1;999;:>7<;8E@6;7<<:8;;5;886=5<C>4 <6B=;>&$k'&m%,j*,i(/h+'e+$l-+h#&s$,i)$c()h+&c*(`-+m(*d#.e %g&$j(.g/)h'*h"(d("i0&o($i0#f/'i )a&,b%0l*+j.#m(&h)d/&o,2i)"e96978=78:9;2956:2<8?095;8225;B97:><>88B:A;?9<=4>>98?:<9?9:7A<:3?2:69C::79<6C=5;:839A:9>;8=#?B=B5<A9=A@>>129@6<:>896;937:8+)k')g()g#)a(&g()d *m("m*&_+1g&(j&%f*%b-&Z*)f$,e,)h/+a,+l2+m'%f'+i,*d (m'%g,*e(&g+(j",a'k(-m-'i$(i+![&&k)(l%)m0.f?8:663:<=:;<=8:6;:;7/708:849;;8<D35C865=9;=9<@=73;84=9=346=7:96:638=;?;8@:@7724?9?7?9?>A3;:?7>>92626:;86788<=6@9599=?8:;'-f$!l(-m(,g($e++f-)c%%i'%h++i&$e)(n*'d f+.j*(h($d-(p,2k%/e+'e*#j*%e''h#'a$%h,'j,'e(*d')f&'i*$c!+k %e",g+1h$"o*%f9@@7?;1:9?65=874@<<>;;<C=<A@;63:?@8>976:759:89;<8=499>;>83>68=;=6;6=;5898>8<@9@9==6=86>9;:=66<68;<5A7:
88<:;<9<8<8.6=844?+-i)&c$*d)&q-*j+*i''c+&g%*k "d.f +m%#j&,k*2l&*c,%l4(j)"j&/e('h$*k+'`*'d%,b'&f-#f( j(+f"*e(%n*)p&+i',g,)j*#h-5i*(h<8@;9<-:679>8A<9E@4@:7??8<D>?A>>7:=9:9376;=G7?@<97;2E<16:71<=;9:=@595:?<7:7;69$773:><=:5?;=6=9?;74@;>==9:<4@949;@9>;?5;8;"f/(h%&o+%_++e&+k$*d*"h(-l"*_ )i$(c&'h$$j)l$'m%%k&f),p#"j&'o$*g!&m".j'*f('l%*c(*j()_'(p%+i$h,*g,"f%1o&"d-*e)&d;9:?;<88@6<589=>3<=7:>;9946:8; 9?:?B<;6;7<:9;:::6;=8;?:9B9D;:8B1:A8;;::7<;>=1A8?:@<?869>:B;6:9;9="<7?<6@:7A78:A586>867B977+*n&*k).f#'i$0h#%f+(h)&k%*i#,e&,g&%^'"h'$g*,n*+j3/h-+h'(l$,i++h%*d  k.,f)/g(*g(&c)'m+(a"-o-%k))m+1j(*d$'e,%f),j-"f66;>@>5:<;277=5956?=25=;>48698?@;7899=>=6><?=<6<9@58;8!=4:<:755>>>8;<=66966E8@A=<D933043:>< <<8>;58;<7?88C;94D96774:7:=:=8)&l!+c$*h+'h.(n'*i-*h$1k(&n!&m,(k1(e(&l*,`'+d)&d(+g')j()b'%q&,d$)h))k*!f+$d')k'*f&,g(%i,f()o,1l,0c/$i,(_+ g#*f'#e8;<>>9=;8;??<;77<8;79<<:97>:16887=<<4;69:897>=5=78=;9<<::>9<::7;E883?8=?;>.8849;=9<7;982>44;7<8C59;>:7:8>B3<;F=;?38=6::>'"j),f$-j2'e(#h*+l ,e,,c#!d"'f#$f$-i+ d%(k('e)p.+h')k*,l$f%&e'$h#&e%&k'(d$*p$!_,(m%'^)/i+,g#+b+(g"'h)+b'(n&%j&(e:66A5?6896B;897C>79:6>9A3736:83>;>::8D7A997<;?>5 @09:?7"6<<=:867169?<@?=7?>;=:9;:C>:<97?;?=69:165<A?68C599>;8>A73<99;?5;4;((f(%d*&g.*a/$m($`%)j)+k-.k,'k*,i#%h%/m+)c'*f#*k)'l$+q%-f('j&j)#j#+j(*l$#`(0g 0b%(g/(e#%l&*e**d,-f(h//f$)g)&p)(h61>6>4=</:/96;E<34?7:7577@6=9::9=A8=7674B<963>664<7:7<:A;B?9:39B:6=0<07;789F<356;8;51>686=<88>9@?>>;:4944=<<?<7=4A8?8@:B )o,%i$"d)-a,,p&/p#!^1(e'(g#'m*&e))f.'k(&j(&n,+`&&h/)k+!h++g# j)%g-(n%(k$'k''k("f'$d)%e/1i)!e)&m./k%+a/!p(-`'&d$(j<4<=4D79?;<B837>8B=?6=:@<:D76?2A;<67<?::<;7776<9974<1@7;>:7=
;=<>28;7387:95=:;9<<9<68;8<9B19:626;318805<;=45079>97>8>A?;;)b+'g"$m%"g-"p!!n"!f#(c&j-$d)$k).e-'l&"e&*k,'l-#m*%h)*i!l')j%%k*(l+(g(f(%n$+g1"f'-m)%h+-e!&^((d($e5&h$'k*,f$$h4A9;67359>@FC;:;>>@>?5C::9=2==;5A9=829?<71=::9:< ;<8>?=>68>/?6C>67:73=>9<<=>=9=79??77<>73;99;5=;=<:A<=9"<:69<>9:83<?6:>49?$(h, h-#b& c*!i#$j/$l0+k)(a*)j*!o&(k&.k&/h%.b.%c%&b"*n&#e+&q)*e!+i/"f$!i-'e!*d2+b+'g,)m&*e!&g,+g*+e.#k*.k&h*)g,'h:;7<5=B7=A488A8>A86==C;99<139:=:7<;;;7?<>:8=<<:>82?6?76@867:C;A977@>=6@<@86:>=9=<458!;55?>;@>2987;9>:>B:8;98<?1;2>4B879;;.'g,'j(#e-,l, e'(\&+j+(c)+k-*j#-k%)e(,c$(e**k,/e)#h1 ^&'k/*l$)p&0o&'j%%i%(j(%k*$g%(c."d+%_+,i&-h''d)*u$&l (i'+Y0,j=<=6<8588:2=;7:==98899;;?1<25=A8C:/7715;46:9=9<?9@>>;2;7?9:>::6=979:49;=>:688>1>5?;9:>B:@;E6>:/:886+8: 8?88?8;:<<47<>56:9,*g&$i',_&*d-%f#,f#-d(+c-*e&)h!*d),d%"j-*i(!j'&h-+i((e%)g-.e+*e-3b+)o%*e.)k((k%.d.$j#*j'(o2(l++i)+j*.h'%d/,f,+e",^A@5;584D7;5<8<89829;5<<9:7767=489:6?9<49=B:>>76<58;<>==>8<4B9B==88;<<8<8;?7:4E 7<989C64?984 ?8<;<<;;6>;5:87=8?:><;7<<9AB8:*%c$-d1(f$,b#-l%'j'%h*,b)+e,*i'm)&e)'g%%c.(g**`$'e'-d()j,#c%%e.(g,'h+&c*'a*&n*(g"f'0h).e*(_&#k'j('n'"m$'d%,c++l9@:964@6;?9=77:2;:;9>=@578C@88<@>=97>3;A7<@8>;8<<6:7>F=;:66: 687<6;9829:;E846;<6<87;87:B3?;<954<:!6=:8=7;<:6<:!894<:8:8::3@!(.m&"o,*k&$o$#e) d%+j&*l,%g+j+-p'e')f+*g+*_*'k(+n)'l'&i)-e'(f'._%+l/*l**l&*j,*g%*i/'f((h')c$(l)+j'/n*!l*+l-'l'%g::=;?8?98E5656A49<:>;;D8A79=D674;99:8<:;9=?A>3<=;6?<E;6=7E8=;><4;576<><9>6?;:?7645<?B5;B9778;?<@>=?B1C:669=:79<::A977:@9%)d-*a'"i)-h.f&(g$(i!g'(d-(h$'a$)f$,_.#n#%j%+g%)n'(b%$f'"e &i$(m,%l/'g-*h/e,%m$&h+i#$b'.f-.i+$d$(h%-e*)e1k+%i:68=5816?79==>87=674:=;7<9::=4;=98B<?@>@8;9:;;:A88;8767@B:>57:==5B>79799=65F>=?7;0:3
55:8B<.;6<;6:;7:389;753<946<283?<58=&'h%+h*%f,)d+%d+(e&-h$l)(i$(h**e-%e&"`))d"$d)+h(+j(+g((n"'h,-i+&`-(l&"h'$`&%h*#i-+k''g((f((e%#p.)g" h,+f-n*&f%,e98:=@7=7E;8;;?95;?:=96:;79;;9:8;7>8968;<4:7:989??:::5=8;8?A==58::48:?E<@??@@=87=:5=C<:4:><569=8?0;:::8<=;:658@6259:;:@9>'-i,%e/ m+&p.%`,*i*,f,!b+&k#(f&&n+(i-'b)*h*,j).h((l-%f/)i%.d-(i%"_*$j++f"#b)(i2'e("a%)f&#o-.h.(l'&g('e$&]#/h-#h),h4;=66>=:6:;5-@7638@373::8;=AC1:;6978@=3<95A7;79;8;:<8?>;7:<8<@><?8<736?97C8872D:4;=; 894=58?>?585959>57><><:;98867?:>9960-,e+"a'(b&'e'&c*&g+"i'+g(.e#!k)-f$/j&&h(+h-(k%&f.m&)f'.b%(_.'l,(g-'j,'^$-p&(k%.i%"p&%i$/g,!i)0j*,i&a!&_"1d((`/-g9;46;7<:?96; 58@:@4C9:188
:;;8?<?@=789:9<=5<5<:?3?<6;9@4:A6??99<7?<;=794=@<9=5@4:3?:7==24982E6:;=;E:;;;<7469:3@>6<;58B:;@9!)l$+d)'l.(f#%i+!m&*h0'i$,h'(i+%i($i/!f%1f%'o$*j($d(#fb'(g*&f,$h*,j'&j.(c&%a+&b.%h%(k%(a,-`#,h$%i(%l&"g0#h).l,'i9<767>7B997A:76;2@<5<197:495835<@@<?;>>==;9>8A7E2:>;==:;=@=>7==>;@>?:=;98;7?3<==;=?45:=:8>@;;=>5?>8;28;86::98<:66@8>2897&.e/)b-*g/%n"$j$%d(#o*+f$(f.+`*+j%*j+)i&#d.%d!._*(d!&f'&k"(i*%j&'c-4o'-d$-f.%e/#i.&h/&d&&h,'o&+q*'j/&m')p(#p)e-%b::<;:7A959<;>;:8:588;79A6<89=>56;3::=:=<;?;D795=?9=>=;<:=988!?:69?=3896:<3677<@5>=<:884;?5@B==B;9894?<8=8<@;=:795<A6E@2E=&+m''l'$j#.h$.c&*i.%n&$^"+f)%b!/i,$g!"f"f%)l*)j %c&(i))j%'f'$f")h)'l'#f,&g%$e(#i*$e(*e%)g/$b#*h+'j#'i(,o#+e*"o"&i8<85;9:;9:8:;>2<<<>>59=<;6>7::?9;5=:<59<;<
9<<<937B7>5:9=<<9B9@?95:9B7@=6;677712;7::53<@<<8;B;9=@:9=759478=;8859;;;37>9@="'f%&i"j$'f),j&%n''n"'j)+h)'k$#i)+l%(j.&l-&d-,j-2f*#d'#l,/j'"l''e%"l)"i,%j&+f%'h!%f''j&(g)%f1'h*&e) d &k!.k&+f.$b=@77>2>=@7@?9;<86<<95@>7@4=:>?8>29;<68=8:<;?=;9:9:@0>>952;?A3A@96?7?<>:D6>>2?87;8;494=@?@5<8677@>7563;476=<?5??A857<67=5+)i')d+*f(-i('k#-j#'j)+l%+l+,b!)m&#b-+d$"j+%g*)k'-c!&m,#k&e((i/*b2"j%/d&/q*(g#%b()f#"m$#k,$d$)i,#d,)g*+k%%e'$e+'g:;:A?;:;B<??;2.=7?;6;89<6>>27>>386;7;7;<=77>5:E:6=:65C@58A<<;8399:6>>;:7=@4=:65;6;:6;<47?A78<;::>8D8?= 577458?:2I9B=66=5<%%j/h++k*-m'$e'%d,&i*+l,'k)(k!'k+$h!d&n##m.(f$(j()g"(f%(o'%j++g(.b)'f**j'&h)%i+"k%/`&'d%*f""h,&j'!k.'i,+f ,g('i@==86;C89:<7>99;?:9:<;7;48;<:;6<::<755<<:9176A:7?>>A6?995;6?@0:797<;6:;989<>88578486::47;: 48E88?4<5:29:@:899:=90:B<B6473+&e&(i)+m&'l()l).k"&j1#[*,j((h)j''f!(k,(c-&h)3p(*h(,e'&i"#n+.d'!e,)g&)e-'n&$m&(d+*h*!k *h,$n+$h*&f'+i)*k&f/m$$k>:967<342:<7?;57<<?8::?2A69@663;;:=9;8@<@;D@6@:3875=9:>?;;557;9:>D=77A@75@4D:A"<7>2;;<<:<:.86;;=9><9<@=$<@?B:4>;<>98@<;<==;8>27:::78>>:<1:?;
;9;:926B>>84:8?@7;?89;<@7<<@:2<7D8>;6;?5B79=@621=;<;8996:9?858<?9?7:?><6<;;:7;!<A>:?88/03?765;;4?<85062@:::>;95:999;2:096=6;4<5=39<4>;><?99?:>93<;>74<827958:;:>89=8><=3<99:763@:@/;592A><=67=9>1<9<5C@?;9>:34>8;=4;8<=6288797>1>73>8<@=4A?;:A9?:9:.;<9=27;:5:6;79:99?>7@7<;<<;8;;97759>=<B?<:>5763:7;?";B:864B=7<?B3<>5;;;<8;9<8C85>>>67;>5 54:7:@>388<52>5E9;A?7<>@ 58>6><16=76>>5=:;D=6>:8:9:8<?;79<988:;9<8<399:76?86:?7;;9;7=#58C7:A39B768<7=?7@6>88B<=84:69	?;9=:6873:=87<<8:95:7=?;9?>5569855::	:6=;:5626D?8?7=9B65:4A:6A9:49=989?:=4=.9894:@A8?:7;B;5?45AC;9;:269<35;2:?;83>8<5AA8=
=3<86=4@598986=>6@:<669?29>>779B97:3 ;7?4>>;<<9=85=<3>49:26@8:8==9@36999<5:79>=?>7;2;=:8<87;;998:=>;957<;8??361C?6<;<=;B;<49:99;:=?57<97766:8:3:==79@7:6899=:68<<6<==B77:6:?;77=4<98968>9<?=<75?8<5877<A;8=7@>=9@C9<=7>7:=><,4=;::>;21<9;9=<;26;8;?98936150=8:2A736@651<39@<57>2:<4?99?E;?2?:988?9=4?48@1:<?A?E3;<9=99847?6:;<67><D98><>:>?:;<B96:49C66978<8:=754<:==6@7?<<9=;<49>:6>=<:>=>;A=A6:;?;0=9:;97:::97<=><78:>6>8==:861;5C3 =::;<>5<B4;7;6<?68955<<49463:<A:@;4>;;9=:76>=97;;;:;986;999;7:@;:><9:@:<;8:7;:8?35>844?:768?329>>5=5:=5D:<5<99134=C<73:985;7589D=9>6>>;5=A8:9<=;=;:<9: 5614:99<6785@9<=5A6?-<:::45=@8>9@@=><98=:;:75<60:<689<E:848:98899A!7?>6>79<<<<>8<>@9?B856<877;6::6:;=686=:;7>:8:563>8==3888=A31A;69G;><;;7959438>;>;>?59><7848=3:>7;<@45:<B4>;8:7;;<89;<8969;;=997A;=3=<=:4;A?4?A366:6:@??=06:2999=>793<>:;;F7A56:=8=;8#81;57973;=5@A7;6;=:967=<876C/=3:@=@=?:7<;>3@;6>67<7;;:;?::558998:;99<;9?=@<8:9:7:1=<;;5:976;C89?6487;=84;83==;6<=;@:>=78;959?<.8;@<:7;::59<<>5B88<99=;56<@8<:4=7>?96=;45;8@585>8892=??;98;>=3:6<8946:7;6<=:;?<:??:=9185839::<?9344:; ;5;;7@59:;34;=<=45@;C88;7<:9;43=59?4;1=>=A:7=7>8;69@98=;;637::86:?;?=5=:=:?8A8;<76;;;=>:F9<969=<?;>A8:$<@:9264;6<57!:><:9@::95<A2>:::??<?9?A:474=@:5<4A6<6:A829@A=6:;A4<9=99:4A>8;9:;?<4>7;@<29:>89969=/	9<5::8<48?;3<:=>F:;>6C9797A=54;8:6:@>89978 9A8<9:=@?7>A9;75?@7889?9>>:A?:<99?97<64;3;:93=6?:>5<98A:;8;:54;A;<7:8;@; 36<9=<A858:5939>966B86==<5>396?>5:98!277@<;9:6::69:F@<2933=?272765<9=:5797;:A?8<=365=>=:@7=24:739768<:3 5586985@:6<845:;::5?7D?;;9>;97:9;?;6964877 ??7>7::B><=5=7A7?5@9946<;=8B4:?846;>6<=C9>957@?8"<:3=</9;=><>99=?8==997=7B:<97:!;=7?7:56;:=688;4<:8<<67=:9>3<:=>;97:=88;2;<5:<;87<=>?8><5>?>	879?:?:?7<<::67797;;9<=82;5=3<::<5A9>?:6>8>=7::9<6=9><>8<@;?!56<=<<D5;69?2GB9?>A?686B=9=1:09441><95>:>:9:8:8759@4>7B?/8;B73B6=79;;9:/=<9;98;?36867?;:92>:6?=465:9;:;:7:<:424D4?48=<95576;9934<::>;79A=679138::A<9;84:4:?;:3>=679?80;66?<3657;>>:6::76A7;B8<89:9><B?9:9<;;897=:3?36<::8C6?<?<8<=;=56?>;A8;5<8;<577<::446?>:8?96:<:8<:9::==7::3<=<<@<><@789>7=97<;7=?<B79>5<A;6A:77<?9:=85878;A;?<8>;4>A::<8D:7@<?<;<<=;;>?>9429;=8878>@>>;=@:;@G?<:7;;7:69<<::7;=>97 @66?9169=:6A7A<D=;>>49>=8<54;3;82968AC656968;2:7:9;<>:=<D99<;<=:?>5:8:>?9>9=8<::;>657:B>9?;H?6;997=>;52:;:-4><<7=;3;;7>7<>68:=588CB778<1E:@;=9>865<:5C7=;1A;A@@;7=;@83577.90:><85;=;=8@77:7=@59>==6:3; 7?989=95A5=;<<9A796::=79975:?883:>?4:987:7;786:@::55=7?2:<=@5?95=6:><;?:7=:3>:;899875<@<5<=;<:<@/>>9A>;98<8;9;:;7===28F:<>95;9;;8:78689995898388==6=17:9@<C<;=77854885?86749>=<5A=;;4=:?89955:59;9<1:7"57:;87>5A;8:77?<666>;>A3=<9<6;?6?7<;7:7=;97846;98;5>5<3@26<=3<@>6:739;<= 7<<9D6@C:8>94833878<;=8<;8;<=37?=A?::<7=:<@;/7697>;:2A73C<C7B;::?77:=@2?>;984;<5=;5<=6;8>A-9943<D8<<;9<7A8?8@A;7<:668:<6@;555@;4579<=55;1B6:;9<9>7A61?:A:8>0<1.<9:737=5::=:=;=<=7944<8B2;>:7:A<:458B6:"9<==9::3<>8B97848;<96698:?97<8@;<=<66>;<>497>8:::><::=98>4:62><<>725:8=;!;7???4777:;74>:999;66<39!889@:8:16=:99>=@>7;;88<6686?:8A=6<8=898>B21=<<2=:>6<>;D=>=;6::8;>8;<;B9084?489?7;354;69=56 585;4;54>;8B7>589>C<2<<7;:85?9 8;7>>9<657=3@4:<78=74?48@7:9>;:=;75:976:::7596>85;86;86:@<;696>5776925:58;:=;:>=2A7<7:;9A68=<<:;49<9C98=8;9?95<<8?H@607==;;;>:8@:76<==;<8;:C7C6:85<=A=?A?;;62<6986.624B48;;<?:8:;6<75>7>:>@45;343:A?>16:;697989>A;;94=:5>;>88=>=842;;7>557!98;969=;>:==495782;9;566<A;;;4?7C4;:597;;:8?96;7856B7@::=49<58>4873?<6>@;8D7>:><9>7:98<;?5 55794>98864G>3=8;8B89968><=A;?B;>>07:>67>7@<774;:88=?:>7>7>>B5=?6<<3B:<?
<<@:<:8643:;:;48868;96=786=:9:89886?7;>:;<<=79=B6?<<@?" 70=;=;8=:94C3?97>:692<8:7958<11=:<:;@:90?6@43::A!7==8::@7;A6<89:6:=8<:8;8;78:98=7:91?7<=9?<=;===:<79@<6?>:=<598A?6<3994=48=<895;2=89>:;84=>6:<<8B6:7;82<;B=:@96>;:99>5;:<;>9888:B:7:<;69=9:8=;359:;83;;:4488469>3;:88<8?56BB8=>A7A9DE;:4::7@2<:@586?=7==5976>A>;>7=?>::<3?:=;94;3=;B6:;A;:;@CCB6<7;5;.;9:=?=@=;<C>=7<597=7<875:?76=5=08:8:5:>A=78<@5?<===88;87B7><8@>=<3:4:79>92946@555=<<6:?9A;=<:89A2;>7A;<A8:=4F4;;4;6<466=7@9;98<<?49<:9588><7;>9<;9==;;<9=5;90>9<5>:@2>:==:;;6;==7A9<=:8?94;4A9=98<852>?:>>:7968?74;=59=88 =;26<?9B36;?<87:88;;89:?;:7:==A:>:?73>89=>	<2=76?98::>.3?66=23B=;:;:9B:>75:9<6@8228:=D8:99:9<A:B>4<>=<697C8@8?5?79;B><686!7::D697=7?=;:<=6@9387?:9A=:9>9:9;=A?>91897!>>;76;@97:39>:5:;@<>A;A8E958=754@923<@964=>@=8;9<8<879;94;>6:>@37;=977387687697:;:6;;6:2564;?;;5976=?7=2399<:A@94;<3>:=0674>=>8=<::825@;:>;>46>3:3:68;765=814;<=:?<>8A<6=9?8;7689=:8;86>7;;7:7<;?:<89@9;7<AA8<6=46?:;;8:=>5<:=>8:7;36965586?B469:<9A87;;=8>888<7=3:5:;=<?>==><6;>53?!FA?37:?B9A9<44435>998;<8<46=@7A88:8=<85=98<47>:;B><;5?;:<:;@2=99@6=:;<=B8?5@D=9>8?7:9;:9A37?;88<
@9:97;98548B6;853@96=<:<766:;6;A44:@575B::75566<975<>A94B99<>8:=;<"A5A8>98<:>994;3@9><7:9?<<8=;=:;<?88<?@<:77 <98:;8>>>9;>?4<?6?873=<856;8=:<:5987<:86=7=6:A8:A78>155<<:66999>;9:<:;99;:67;<894C95
8?@84>;;>>3:=4;>:9>6=9;:976?579<8>999@F9?9D666979857<8<7C69=78:DA8<><:6>;:?48;=:4<:@;9;=77C7<.9<7<6596;;:<9:A=>@<;D;B9;<@759;@8?;7778>87;= A>89<8986?=:;688;@66=:437265>8=@5=:;6=888;<=:8<78?127;6;<7@57;:4;9>=?8<>::;>;>:7<::A<>686:
:<953:<;=74@:9A8>< 82=99@<:=6B;=66=:9 77::85;5<:?? 9>@==789<==B;8:8?;=>1>;3:?5A8?;:99:>>=48;9<73:>>=97A8:@38=;;;;7;7;:@687<@;=4:=<=;=7;983=5@?=<9:::;>@7=!<>;G>B=783<@ ?<=<69:=789=<5<<;<;<564=:89=4;>=7::?=A;7?>;5;4?63;@A9<A48?83:A;A9<==8=<977<;=>;B834?79<2:>:698:9<88;<5668=7748;9=<8<:>89:;9;<99;6>6=?4>77:@5;9?:<:>:8=27<74?;:A88=9:9:<:6@?6>:5:;=<79>=9B7<<9=>6=99794D>8?84=716996<@;86A>:B=><?A<@9:<33AB7<<6<>947:6<7:87:8;=<=A:9<59;93>?>;<576?666586>;:?98<;0=:7<@:;=;89?8>7:73=@=585;7A6=;?:8;;54?9@A?7?9>8A>55<=867569<>4;4=9>:.5; 7B6:<=169;<;?>C>27:944<7 :E:8;;8599>>37A;>?9A3;;4"C>D<9=3D@:8=5@A<<8<=<609!;<=8<:=:?A:9<?8>7>:7<<;::74CA5>:<;7:6C<:9;8=7:;:><82:@95<<:;:::8B76<5B5<>>27<;8@:;>39:><;5>386;2:>>=:>8:8<<8<9577<9<=885;1A.4=<77=652<9>5:984:9;@?=<?53<7C<49982<46:5<93D=9B=6889C56092:8<6:9<;9=3:;67:=?5898>=87?986>>?@@66;6<58;,=<4=A::8=6@9:-65<A8<725<76>>6=:7A3:/77<5;?<47;:88=4:4<4:5<:;7<9BC593=<<87><8<5B;958>?B:7>7>849=<<;=5@9=9;A=826=4>@9::A@4558;<;:>4559:<6;6:=9@465:768C?29<99=:878=?92;4@<:88;?979:<5;:8:;;<>978;C5<:6=;6 ::@/7<:6F8;6!8>;36<999593;9=;86?4/=@A?68<?8<6>89@5;<56?9279B7>48B6<=2<7995;97<9!=7><94?5=494A779::38<979<>3@:6@=<;@B5<7=<?57;66=>7<;;:7AE:;<B9?97785B?<586;?:5@D:=77?8:<7; ;=5;?39;?47;688=3776898/7=:@584:8;C1"<846@8>57<>C7675>9558567;>69<847:<;>8<4;F6<<<<8>@C7;>34=6=4227:51946:</?779A=7?<E9<@>:8?9>58:F7<><5<:8>:97>9743A7;=89465D597>; 5B77::7A@4=4=899B:<<897=9:A;:8965::<$:7:3:;;:>859:>9:;:7<4>BF8:3>?26<=7:5B;CF=A59>;67
2?6<9=8=9782453768::7<=7
<:7<>6;5<8:<76;7;97:9:<<#=8<=:8?<>34@385>>78>98>85;@6@A;<><99 :9>;6>2667C4C?8?7=8::9>869<9==;:>@;47:<?>:42:59?
9756B;:=9<<<@4@7==;<><:;>:98>=;A6<B>@387;:@3C1::?6=6:4E=?B;;>7=<=75?A60@::A5=><D??9.9@:8<?9779565:1?6;=37A<D;==<;<7:7>5=6=3@8;@<6A8::>@8;5<27?88>37=6;B4>>95<2?844>6;9<=F99B<6:<8;349>383>699<;1A2=878=:98=?78=I<8#"69:=<>773>32;<;7;;;49::7>7?4;>;68:<648<6<;1>@6;>;;<:>9?4@89>=;6;<9;:1>9386<;<58>:;:8:?:49:969789:94:6>>=<<86;5?658;87>9:;;B=?26:;89=@?=<<><=3<;;7:?98?
8:<9:99:<:<1:9;>=84<=6<89;>@7797<67:A6?=5769=895:9:5;775>69;17A<:;9;7?5<48:6>97;9?2:8<:<?94<F826?>9;87=::7<9:279=7;>5D;=;;=:@==9>968>9>;<584787<;7:<;;;876;78A>7<58;48;976@939$@96:3548C?4<<:<>=9<>65:59;>B=?<91<6::77?6=4A97769?B;<:7>99/:<C8;?;@?:77:1;=6;@9:8994:98:3A:>A>;598:@7477;:;:96:?=:866969=8>8488724987?:5<975<@>7B759<6<7?8>;;3A8<98B:7B8=A997>93<@67?B92>;7;6856867:A11?AB8:97A8>667:4/@	9@<9<;6>:8::8>407:<66<<6C77=7<5>65D=35=;36@89?=;<55?A;;<<;8:925@>=3<:;@<>::@7979;5958B<6;;<76=C41>5;:95:?<7>9=9?C:!	78<>6=89C?33=9?<767:7;:3248:?;=7;90;4==9;6===;7?1;=632@;<>997653997<35=43<:97<:?:<>;B7:<9;;I:1=><=A>=C88>6=696;5?B:869986;=2;9;8>5<@;/56::65>599<<<709<?9;=8B;:<BAA9;<5?=>896>:5;@<:B65<=A>89?28995;;?:=7;3;:?87:<>97:D<:9;;695;:>>57?9D7;<=@295;:@649=849==89<;59994D=048>9>?79?7?8?7<9?8F::>=A;>6@>496<9:;<96:68>;;A49@=?5;<=<=;B?;<6<59@38;>@;>4@265;>@>:>69=;9;<=635<@<8;88?4583=:6?5?>3>;D:<>9=<;B=>;A;5@:?;<;86;:9=>E;;1;>;A=7?=?@A=<57=A?;A<5@>4@:;6;?B;;99@<72=:96681;<B@=>9@==7;A;9/<6795<7A;@<948<6<9;;>;3>78;<=>8B8?7<587:6:595699866<2>49=;:8>9>6=8=97<:A89;<49??@9793=;D888:79>67=?:=7:>A4:;9<89;9??8@78>7=9=>4:9?591=7=2B46>;>33;?984;8;"D969;>=:?:B:;=526=;;;7A36=5<7?:225892<;7@9 A7263<@=6;@<=7A42;58>5>A7=D>8957585379=60329767=A>7;7;68;?;5>8>@8@B?8;>8C6=:;9 =;87=?4>:@5:5=::?::=<;;675<7>@8:=8;9:;:?817;<3;97=B8:6:9@988B5=C;A6:?64<??:9;4<=A87>>@989799;<9=<:?899=79::97;B:;8<=A9;=<>7:9:6:277;;?<A=;9A<6999@=:<9A777997>6398@7?87:><7787=>97A8;;:7?:<><=;32ABB-225539B7>:;:;6=B>5<<=58<<9;<;489:97.9=@2>>5?;=;>>::3?:A=868<=:<?9D?:=:=:: :9;=?> :=18<;8>:8>;;5=<:<><5278=A?D996:9>6:6=<87;68:??9D92649:69:99654:7;?<85=76:53:4898:5<9E154:7;7><9089?8:=789>97/==;<;=;:6:F:7975;<@54:>7C9?;;75?=<3;;6;<3>@9:669>?98::7=<::439:77<?8B@<A97999868=;7=5;>5:C;:7<;@>65@:=6;?=:;86<<882B853:9355>?53;9 445@;6:694:;48;=:4;?<99:;=97?7;;4?=6:89:6@6:9>5D?>5B9=2>684<><?=5<1;<9<66;A8=99?<48;=5=7::@7=F29=7?:@95>C:18 :8;>G5?7:<:>;3=C::287;658:7:B;9;:78:3@<;7;8878=:0<609C<;<A8@77;@6>;=78@93:8=38?<@9:9;657<4;>9:;96;9769@8;6:::9=78;89<5B?>;:><<;@;8692:5=75:=>:1>8>9=6>=7<785AB96869;9:866<;:@<3<B=79<7?;;88=8=;:A49983>>;7<8>@@55:<:C@;9>8@>868<85::=<>D575@44?:77=4:>!;<586</0;656 @8B3=@ =>;>95=<6;B:7==?639<:C=8:@:25;9D;=5>19<98>58927::?;:<=159<;;:@:<<45F<77;86:87<<4??<3:16559<5;:5=767>5=@8==7;:A:>684;=6759:19<9:9<?68@AC885699<78<DC:75B:56=<59=2=;4D44::@7696>F6=78;678>>>:7@56B=:18@?967=@9>7:::>?>68?5;9<=;;8:4;8:=97=:8?3BB8;79B756@A8?<6=<<:C=;:8>85<9;@:/;<:9;::<>;7=8;886<?=7:67	45<5?66>94=669<6?799:83=?85:;:D442;7:74=8897:>57=:7>623::5?8:5>?@14BB::C;?7:?:7:;;4;":7::=<<9<?=<>9=F8?39<:=871?998B;>05>??4;7=<:;>72?5<A<<::?;>;=>;536<19=<G5C:;@:!;::4;;<1;;4A<?2@<6<:9=><==.?;:79:949?<>8<7;56:89F:B<56:;874<5>85=689:A:;BC:5:8 61<=<88;9:5>:;<6<:=;9>?@;:39:<;B78:<@=:<3=;8@=;91A9=8C=7;3>::H56>6;9<0:;::=4;?1:=6;693><:;=4:8<A9;@=;;=;7;;7:9=9=@97A4:?0<;@8<8=8G8C>7:7@@4@7698/9C=6:8=;?;:<?<4>937>7=:42878C>;:6A>>8<D999B>9:?8C@<:8 ;9>?57=4:?:23;7=:?<?39:= <5?;1;8D9?5:?9::?=874:9??9<<;>::12:596?@>A:=584; 8>>7E8B><:.99?35B98?>5:6:99><=<<9:7@64=5=584788<<69=?<92C;6@9A8937;6:808;;69<6<8C;8;6<666;;?<61:A=9A<78;7948?5?;96;53<>=8:=?EA9<:<;056=69=?<87A=:7;977;69<685?;==:97<98=8:>4:5=B>87;75><D8<9;<8@::A=97;>@<,66@F>82;7:9=87688?=9<?>5?986;?3:=;3<=9;@39A89:<;57<:8936B:?8B<4<7;@:7<>@8@;=6?9:>9<9;>5;9?5:99=4?8?4>::<;>995<?:A<;979;;1>9=82>6849>A><984;576?:; ?99;=7=1@79:?>7;847=:;6<:<4;C5?A=<962<B8:9768>=;;:@79A5<555=;78:498:=;;<27;@=76597<6;:=;B76=<@==A9:<;28;5::70A83299728?68:2;495;8<<896=5;9?96<<53@/A>C:A:?6>7B8;6;<3=@@@A:>6;=<<<?8A;8:;4787=888:7>>=;<99>A6:7;;51;:=95=<>9>96A76<5=;==7;<<;8<5:6>?9@>398791;7=>69=6@=9=<=@<;074;=;A;8<>AA:46;>6:8==6<;9<<:-672>=?:2>?36>6;6@>9?9:976:=?4977>50?<>C7=978;=B7>715B8 ><=:<5<B;;:57>34645;6>>9<;;583B4>B=8EB?9>@7A?>86:>6?39>79>>66;=75>182<:99419;>5;79>:84<:=;7<4@86H;87<;;<1>5@6:30:@?9:::=8739>>57>8A=7:9>;59;8<<9:<988978>6469@5::</:>=<825<565A:078789;<<8=>=@@76<8<78?5;B;99>=?5937<@9B97;9:>=4;8=?784>5<5@;3:=?8:4>D=:=4@0<:6@<96>?@89=496?7;4<:@8:4458<	<73:?@7@>65:7458:;6;9?@36;96>:!598=4>:3?5:59:A:>=;9<<5=;6:9;??=;A0;69<8;>7;:8279<81=;<;99?;:;;C37:6;9;8;9<:8897A46>75:9B9:=58=?<4;;559:<:<2B;A?8:598?D<8;>899=;C=4869?:2E9>9@A;8;:>7>64136;6B3159>7>972<<>9?D597<;@;9>9?>87584<!;;64A572A<:7?9<57B6;?7792<55>D<64>9985<@56 ;7B=>A:75?;>==9:7<<5<7;5=16.4:8<89;B9>6=8=85@@:6?=@;2;;<7>57@8?6D2=;;<:> 94I79<5<?::A;9C58>;=<=5?2:?6@;?4<8?:>==:<;@?@679>;<9?>::7;@< :.6;:88:>=>;8::C649;86><>5E9;9=7<;>5=46<?A ;9=1C995599:=97<6=83?57<6B98::<=59A;8:<8=5?847>952C:8<?79<:::8;68=9;?,6;40=8<<7A8:8839<9:;=;>=89;6<873;C6;898:?6><856688;75:8=B8;>8:9;6>>88;=<:@@6?7:=?66846;0;;;9816?6=99A<=;<8C><86B84?4@;<.<=568;;;9C8567=6;::?8<;=6?>6<:@;<>:;678B??23>964B>?8;:7;G9;?61=<;784<:1994@94668A=4===
!2>B;B@9;:A6:;B6>97==9A665;3279;;7<<8:A@=06=7?<:<94?@<4>A>==897:57;697:>@<9;>:>"=4:<8=>98;>9:85:<@<=;:><B<<33<>9B797;49=A:>>4==>73;?67:79<28@?:9:5=@968?!<>8=;<:>>=837=:=69?9=6><6=69156<@8><9:==?@5<:<:74C7459><:78=?8:>;<7968>5;;=<9?28:88A90784;7:<B<;85<7=8;4<8989A658>69;27;<?>59=;;;@9E;5@8<@:-9:898?:96>876=@<:>9<6:=995=4;<6>47847999%?B9E2=6A;@>@5>66>:8<>;<:8<;7;;;<19?<99A=346;<78<8:6:8>;@:698:;8;??3556@;68:9?49::88:7:C?1;7C:B6<<69<9C89><>3:;9E7?::7;;<6<;7<7=<;=9<?97:8<88578<5=B>153;197;<9:7=9 =8=44:@?7C774?;?9:>89;8=#=68<?>5=?7FB::?<8=538:46;3749;9>;>;5;:98;9 4<94;>;@A@85!7;=;;=8:<<4:?35@<3589<;2768895;9:86A>:==7;69779?=*@6:<=:=67;=E=4=98=67<?::?;>:99?A<<=;:A;@98=67>:<9D>8<=B=;;89:68<:5<697=;6>83;A79=< <9B826 :;<<75=5B88:@8>7A9 $885498=>8=4<<45<B8990@9>1898=?398676@9487>6?<816::;<999<<=9??<=;7=?8<79?66<:>3:B9<5;;5>8:=788=44;6==6:5=36?=:;72A5A@:?96=8964B:739B?;6;=94;59@69;89:?@?7:7<<=88:;99;?:9@=<:8@939<:7>4>:59A8997:::4<=?@<799=><<884;996:8:85?B85=>9>39:;:5?;<6A5::=?>9<:;A:;7>;8>8A:>8<9?A8698;4"A778><=?6:::3358826946;298909?9<6>58<486<:7>:;5=7D=676?6;>AC>@;558;@;;?65?::75=1;@;.:<9;<B94?88827<;4=
:<64:<@78<:?@54>3=96:A28=:A67@8E<>895475:>:C95@9>:88?<;<:?65<=:=6<5:<;<7=867@>8955E=946<9>
7><1<3@97D9:A5956===5>B::8?8::9<:8;@8@::::9?693795=;9,9;B>68;<8C:@97748<;9=:7=47889>85:9:9C>;<5?8:>>?:4?7<;A38<:<=;8937;<@>>083898?9@;6@9<>?986>6;7:?<97<2<>92><>:?89A;35<<99?A>7>8=>6=<<=C8<<985?;9=657?89=9:61@>246@7;::774<3<746;@:><46:8@696=6;?:<=8>5978@978<=149A6::;6=8D7>;9@A=5>9@>D<>==07766?7;6:=9=@48759<:849;>?:<7>7>5986;<>B54;38?=9<><36??7;94 9797?<76=8<86A??E3:<18::9@7B@C	<B;<.=@<=113:447A2<B:>9; <7<;8:3=;;9978;856	;7>A:8896=;78:;4=7;6<<;8?<@:6@?B;:>A<:7=<<"<4:96669:?6?578<6;<6;;7244A:868:?<@99=4<?7<9A>269;<>=<<>>8?>:967<78@::<56:1=<99<;:9=3<86646:3<2=;:A1>6;;?;8:7985?2683:9:75656?5;?75A7:=5A68=57D951;C065=?:;7<?9A5.">55651=774A77<8A14B>?9@?68?>42>6;75:4;:466=;89:A;5?@;<?:A94?>E28;;;19<4=