P5
118 54
255
"%'(*+,,*(&#  "'-13442,&"#&)*)'')+-,)74QU>A]Z:8ST88SR8:WW;;WW<=YW99WZ?>WS3/IJ/1cfknnkhfgjlljgdaachmnmlkjiikmmjfb_]\]`!'*,,,---+($ #*/0121-'##$%&&'*-//-)7QR:?^^?<VT77SS68WX<;WW<>ZX97RT;=YW62JH,.Mdhknnligghijifcaadimnmmmllmopnje`\[[]b&,00/-++,+)$%*+-010+&#  "',021.*US7;\_C@ZX:8TU::WY=<WW<=YX:7PO47VX:7OL.-JMdgjlmmkifffgfebabeillkkllmprsoje`\[\`e+032/+('()(#!#%(-12/)#$+/11/-W98W\CC][=;UV<?\\?>XX<>ZY:8RO22PS::US52LK1cfhjklkheccddcbbdfhhgffhikorrojfa^]_dh.342.)%$%&&# $).21,%&+.010>;UW>A]\?=VU:?^_B@YX;<ZZ=;US53OP68UU98SP23dfghikjgdbabccbbcefecbbcehkmnlifb``cgk0331-($"#$$# !%*/1.)"!%).12@YW;=ZZ=<VS68Y^CAYW98UX>>YX;:TR67TS78VV86Qegghijigecbcddcbbdedb`_`bdfhhgfecbcfil011/,)&$$$%%$! #',/0-*&#  "&+/1\Y<<YX;:UR44RV>?YV87RR9;XY>@[Z;:UT76TW<:TSgijjjjjihffffecaadffc`__acdedcccccehjl/-+*)(''&&'))&"   "%).010/+(%#$&),-Z=<XX;:TS54OP58UT65PP46SU;>]_B?XV:9UV=>XU8hklmmmllkjjihfdbbehhfb__adeecbabcdfikl-*&$$&''(()+,)%"!    !%)-0232/,*((((();;WW:9TT76RP32OP43OP45QQ47W\CB[X;;XY?@\Y;:iloponmllllkigeddgjjgb``bdffecbbdfgikl,(" !#%%%&(*,+(%#"!  "%),/131.,,,,*(%$8UU87RR79UT63ML12OP57TS53PT=A][<;XZAC_]><Wjmpqpnljjjjjigeefhjifb`aceghgedeghiikk,(# !"#""$&)+,+)'%" !%)+-/0.+*+..,($!PQ65PO58VW:7QO22PQ79WX;8RQ8<[\?=WX?Ca`A>YYkmnonkigfghhhfedfhigcaabdehiigfhjkkkkj*(%#"#"  #&)+--,+)&!#'*,--+)(*-//+$M34QQ46UY><UT77TU:;XZ>>XV89X[@?YW<>]_C?YY>kkkjigeddefggeddfggdbabcdfhjjihjlnmlji('&$##"!"$(+-////.)#%)+,+*'&'+./-'!23RT87TW>?ZX<<YY>>YY==ZZ<;VX>>ZX::X[@?XW=>kifedbbbcdfgfedeggfcaacdfhjkkiikmnmkig&&%#"##$%'*,/01110+##(+,+)'&&),.-)$5RT;;VU;=[[>>[\@A[Y;:VW<<WW;<XW98TV<<WU:<Zjgda``abdeggfddfghfcbcefhknnljjlmmljig&%#!!#&''(*-02221/*""(+++)(((*+,,*(UU;;VT78WY>>ZZ?@\[<:TT9;WW::VU87RS89UT78WYjgda``bdfghgecdfhhgedeghknppnklmnlkjji(&" $''&&(,0331.+& #'*+*)+-..-+***W;;US44RT::VV;<Z[><VU89VV::UU86QQ57SS66TV<igdbbbdfhjjhfddghihgffgiknppmklnomkjkk,("!%'&$#&*.22/*%! #&(***-032.*(();;UR31MO67RR68WY?>YX;:VV99UU87RQ57TT76SU;<hfeddefgijkjhggijjihfefhjklljjknpnlklm-(# "%%#!!$(-/.*%!!#&)**,022/*'''9US40JJ13PO23SV>?ZY<<WV98TT87RR68VX<:UV;=Yhfedefgghjllkjjkllkhfdefggggfgjnpolklm-'"!"$#!!%)+,*&!!&))((*-.-+)'%SS63KH+-KM0/MQ:>[[>=XV99TT87RR67WZ@?YY=>ZYheddefgggiklkkkllllifeeeedcdefimpolklm,'"!#$""(,,*'#!&('#!#&)+,+)&S65OK+)FH//JL49Y[?>YW:9UU99TS77UY@A[Z>>ZY:edccdfggghiiiiijklljgffecbbdfgilnnllnn.($#%&""*00,'# "'(% !&*,-+)98RO/,EF,/ML03TX?@[Y;:VV::UU9:VX>?ZX;<YX:6bbbbdfhhgggfffgijkljhhgfdbcehiijkllmno0+('))%"*11-(%"! $'($ !&+--,*;VS41JH-0PR54RU=@\[=;WW;;WV:;XY==XV87TV97Oabbceghhhffeefhijkkjjjjifdehjjiijkllmn10--.-)#!#)-.,(%$$#"!!!#&((&#"#&*--+**XV85PN01QV=<WW<>\\><WW<=YY;;WX=<WU64PQ67QObcdefhihgfffghjkkkkkklllihhklkjijkkkkl122221.*'&&(('&&'((&%%%&(**((()+-.-*)*X:8RR54QV?C^\?>[[><VV:;XZ>=WU:;WU74NN34QQ5efghijihffghijkkkkkjkklkjikmmljjjkjiij.2567530-)%#"#$&),+)'%$&)++*)*,.//-*)*<:TS89UV=B``B?ZY<;VU98UV=>YU88VV97PN23OP67ghjklljgfghijkkkkkjjjiihggjmmljjjjihhh*.4787641,&! !$',.-)%!!$),+('(+-..-,++<WU9;XY=?]^@>XX;:UT98SS9;XV87UW<;TQ33OP57Thjmoonjhgghiiiijjjjjihgecdgklkjjihgfgg'*0577541,'#"#%)-0.("$(*(%$&*-....-,YX<<Z[?@\[=:TT9:US78TS78VV86SV>?YU54OP57TVilprrolhggghgghiijjjiigdaaeikjjhgeeeff&(,2431.+(&%%%'+/1.'  %((&##&*-.////.Z??\]AA\[<9RP68VU76RS67TU97RT<@\Z:7QQ56ST:jnqssplifffffghhhiijjkjgbadgiihgfeddeg''*.1/+&#"#%%%',01-'!!&)(%#%)-/0//00/?A_`ED^\>;TQ45UW:8QP44QS99TS8<[\?<VT76RS79jmprqoligeeefhiihhhikmnjebcfggfeeeeefg(((+.-(#!#$$'+..*&" "&**'&(-020../0/@]`FGa^@>XU65RU<<UQ20LO7:WV9:XZ??ZW98SR66Sgjmnnmkjhgfefhjjihhhjnpnhcbdffedeghggh*))*,,)$  !"#&)*)(&$""%**(')-120-,---Z[BEbaB?YW86QS:=YV50II27WY<<YY>>YX98SR65QQegjklkjjjigeegijjihgimpojdabddccfijjii,,++-.-($!  !"#%&&&((%#%(*(&'*.//-+)((W<>]_CAZV75PP69XY:5KH.4VY=>\]A@YV75PQ67RQ4cehjjiiiiigddehijjhghknnjdaabcbbfjllkk.////0/+'#!   !"$'+,)&&'('&&(+,-,*&##78UW>A\X73LM25TW<9QL.1SX<<Z^EE^X62MM46TT64cdgiihgghgecbcehijihhjllidaabb`adimnml/1320/.+(%"!!"$)-/-)((('')*+,,,)#5RQ7:Z[;5LJ/1PS9:UR21PU;:UWAFc_=6ML25TV:7Pbcfhhfffgfdbabdfhjkjjjjigdbbca__bhlonm/131.,+)(&$"  !#%(,021.,***+-..-,+(!OP34TX=9OJ,.MP79VU75PR89TR9>_bD?TO25UX<:SPbcegfeeghgebbbcehkmmlkhfdcbccb``bglnmk+-0/,*))('$! #'*-/24531/.-.020-+*'!M33PS::QK+*HL48VW;:TS77SR56V\DE^X87UY?=VQ2abddcceikjgdccdehkmnmjfcaaacdedcdhklkh&(+,,,+*)'##(-012466420./01/+('&!02PQ78SN,(CF/3SV<=YX:8SQ44RU>Cb`@<WY??XS20`abbabfjlkigffghiklljgc`_`aceggffhijhf#$&*./.,+($  #(.11013541.,,./,(%%%#1OQ78US2,ED+/NQ8;Z[>=WT42OQ9=^aEAZZ??YT3/J_`aabdhkmljiijkkllkigecbaabdfggfefghgf$##',00/-+'%$$%)/21.-.0/,('(*+)&$%&$!OP69XY<7NJ-.LN57UX=?\Z:4LM49Y]DD]Z>=XU40JJ__`adhklllkklmnoomkhfeeeedddefedcdefhh(%"#',/00.+)***,032-*)*)&##%)*(&%&'%#!P57W[BBZU64OO57SS79X\A<QL04UX?B^\=<WU51KL1baacgkmmkkjklnoqqoligggggfeddecbaacehj+(# "',/0.+*,--.021,(&&%" !%)*(&&'(&# 34SXBEa^?<VT9:WU52OU?AYR01QU;=[\>=XW83MM36edcdimnmjiijklnopoljihhhgfddeeda__`bei+(# $)-.,)(*,,,-.,)%##" %))'$%'('#2OT=B`aCB][>?\\;4KL6<[X61NR9:WX=>ZY<8PN25Tgfefimnljhhhijjlmmljihhggfeeffec`^^_cf'%" "&)+*(%%'(((((&%#""  $''%##%('#NP8>]_CC__BB_`B<QL05VY;6NO69UT9;Y[?=UQ33QSggggjlnmjhhhhhhhijihggggggffghgeb_^_ad#" !%)**(&$$%%##$$####"! "#$#"#%''$ O6:Z\@A]]AA^`EBYR32PS::SO35TT77UW>>YV75PP6ghiijlmmkihhihfeeffeeefhiihhhihfdbaabc!"&*++*)(&%"!!#%%%&'&$""! !#%&&()'$!47WY>=XX<<XZ@B]Y85OO47UT64RS88SS8:WV98SQ45gijjkkllkjijjifccddcccfikjjihgffffeedd! "%),.//,($!"&(((*,+)&$" !%(++,+($!4TV;:US66RS9<ZZ<9RP21PT98RS78SS77RR78UU64Qgijjjjjjjjjlmlgcbcdcbcfjkkjhfdcceggfff%#""%)-143.("!'**+-00-)&#!#'+-..-)#OS9:US52MM35TV;:TS52MO68UT87RR88SQ46TU97QRgiiihijjjkkmoojecdfeddfjkjigda`aceffgh)(&%&).353,%$(*+-/0/+'$#%()*+,+("O69VU74MJ.0OR78ST88QO35TV:8RQ58VU75QS88SS8hiihhikkkkknpqmhdeghffhjjigec`_`bdffhj,,*))+.120)"!%()*,..,(&%''%$$&((%"68VW;9QM--LO56RR9;XU65RU::TR55TV:8RR78TT9:hhhhiklmmlkloqnheegiihijjhfda__`beghij,,,,,,-./-(!$(((*,.-*((('# !&))(:WX==XS2.JM46RR8;Z[>:TT9:TS76ST::TS88TT9:Ugfghjlnnmljkmnlgddfhjjkkjifca``acfhiii**+,,-,,-,("!&)*+,.0.+()*)$ %+--YY=?\[;5LL47UU89Y\A@ZW:9SR67UU::VU99UT88SRdcehkmmmmkjjkkifccehjkkkkjhebbbcdfghhg%%')++++++)%  %),.0232.)')++(# %+..Y;<Z]B?UO36VW;:VY?@\[=;TQ45TW;<WW::VV86QO2`acgjllkkkkjjigdccfikkkkkkifeeeedeeeed!!$&())**+)'$""$(,/25662+&%(,-+&""&+-,:8UXAC]W64SV<<VV;=ZZ>>XU65SV<<YY<<WV86OM1/_adhkkjijklkjhfdcdgkllkjjihgghhgeccbba #%'()*+*)'%##%)-14665/(##'+-+'$$'+,)7QR:?^]=8RS9;VU89WX<<XX:9UV;;WY>>YW96NL/0Ladhklkhghklljhecbdhlmlkjihghjkjgdb`___