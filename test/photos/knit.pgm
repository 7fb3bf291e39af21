P5
70 118
255
"!"! ""&#!"!"! "! !#! #!  " ""! !#! "  ! % !   "!  # "!    %"  $ #&" !  !  #  ""#"    $!  2/U5?6R7<B,f=,>80EklA/16^K\Y<0R[-,K?.L:?>2B18,de<420HhR_8+3UQ0KN3:O.O/<1[I/QM6AO3D.J>@9<iA3591X`e=*'@a;TP;5MO/6OE9I4KE/?,37pgA29/OeOa?17`;.K78GaWa;.:SA2OK*@K/B6C:>5DiD#;3/eNdA63Ga2N]82TJ3+HG/G8]P)?769ljI.03[]Lh4,=_iC.45UZYa;6:a96LP>KB1I7>7=3RhG2048cLhA-/QY1BS:/S8D,HG7:2_J+33,LfrL:J-`M4C52?kkN,:3]NOa=9<[/2GP2J=8U.:6=)VaL16,ChM\B4+TP,H[=7P6N5=B<;/jX7:N4@7C>=:7hM46;8OgdI533_HJ`B.IV,5GO1H1>U2?4?.ZoV1-1HgHaN/5]G3=X<7N4V2@2UE5D[99K,U5=?90=jQ2160WbkN,2>^:DXC)EH2,=F2E5RY6<16/ggL160S`8aP45Y>2@S*McB_A*6YC-?S97G/Z6>7;.CnS2227ZRlN10D]9FaB.H>123D5@,WX08757ffQ3/+PX;]L7;gkP9,3SY;eD6=a449R;<I;R4>C?8Op\921<cJjP20JW.>U:1M:=6;B4D/cd;<63GkbX0:3ZX17-8J`dQ-14dP?bF1@V,96P5C38Y648>9\fY5/.=`>cN:2XK3<T7<F1J/;H<6;j`;6W.I2:>6@1j^4805Jc_P2+<a??YF3DK4/6M3G<Ec7<4<+acY337Na9VQ0/QG36U>8L1R</>WE2>T45G6Q76>9=<ka322)TVdW02?\45VF2IA6:0M8=5Ri7.,4;c][202MX5YR8;T>B8K>Ja9RQ.8P9<3M67J.]92?8-Ild9./-_L\X13EU46KG*I<793H.L/Wi@2;4DfZeB11UQ1UR0?ke\234]Q=XK/;\273R>=A1oF:5:/Re`321<iE^Z71HU79YB:J2BB-B7?8igB4-0Mj_Y=54ca;279Bk`X733\G<WN8@V-G2@;<<BdC5842[_c@*8@c?SU=9QJ36QM6I4NC*<145enC.-7UH3F>:7jbA-.7R[_^001\@2QP3DE/D,A9F3DgJ/8;/aOa:13G[-RSA1N@=3EI4>0SQ%99=6-CE7B1]A2E.3?ueC-22URP]>3@[9,HL/KL0J6E7@0]kH/32?dOk>//SP3EZ?5U:C.FB8U2VO3;Q:@,E:7@2cC3<35LglH1+7^GY`=6CV0%LP,F6>O3;-<+]lO+50FfKdE'4UP4GU6@hOg=0.\N/NX>3N4Q(>6;9<hJ2;63ScmL25Ae?P^91LI2-@I0K7LQ8;693aoJ(83G_I`F4<ioM722SeN_D,6^J1HV99O/Y0?;=?<jP(1:8VPhJ,0?`3HW>.IF71EA7D'S^39.3ClkR343UL1=369liU-4.XYHeE/8X>-DM/DI/Q673;2IoS0661kLgG6.M^3GW>:J;:-@G5J5^W3=42=-AD0C3RY538<8fiN221YSH`F2AW5+DP7F@8Y15:91ThW513:d:dJ,3LO2BZ65L3H27J8<1H^</S>F1=G8;0`Q/:3/LhdL.+6^C<`>5DO25>M6?8?`/7:;*edY=(5Ka=bI+0OM33V>3I<_G6+SI7@]>7P.O7:5<29m[=662N_jM8,9[28TF-FL+26K-G;M^175::dc]233LZ7[L0;WdX.14B`=`J/6X@37N:8L,]93A6.BjW1229gXjT:*<X6=ZE.LA4=<N,D.Ra;4,0=bW`3//Wc9.16=hgY7.4SS;\H,>U74:O4@@4j13?A9If]=482[KZT/3LU(3R>1L<@?5G5@1_g=+61J69G3D2__<31,>fbX633[N;YK-9X.84G<B87c:3>=2U`[>4/>fEXR21SN45RA3J4D=3:3=66V=,H1C;4<1?8he..24Se]Z44;]E3NF.@I+@3I2;3Fh=2?61]_jA35Hc:[^43XJ26N@;N2\T4:SD74T?<M+NF2<.4:hf<442ZXX\9/>\C5UL.AF/C0H6B0MaC1668bVl4*/K]2M[74LAb62/K_/YV5/OFA+KC;@2cA:7:0Hhf9*,5WIY\5-C\0.PG/K99F/D5B2UrH1/4?eUbE40VVC4+9<j^_:-3YS7VU14R3E1J?791eL1;7.Mak=2/2]FP[>1EI*/KH3L4@E5:1@0`lJ472Jc4;39-]lD--5GbTc295XF1SI2CO5F1?;9A7nI1>43ZXl>.18e6RU?1GT2/GO2C5VO,7.49jII5H3QO/<8<;ak@190O^[]9+:[A3MP-CL4N4E:F7HiQ1425bSbD--G\0M]?1UB5.J@/F+[\:3N@63HB3D4WK+984:mgF/-1c^Hm>0@_44KP6AA2U.9;=4PoQ4409dDgG((I[1AP=8M:<A)2Ma3J\77MAD4=C0C-`N3639FgmI-39[HB^C0BV2-@M5EA/\.>;8(Zh[314;nF]>2*OS0(.7@lMiD.9XT7FV26N5H4:D5E7dS,85-OdaO83:bCHY;3OP20@K,H6C[-6586bcX62,B`=:69.^rR30.DhCbH16XG1BX5?N6Y46A;6BoS5541d]_N70@[<>f@5LG50>K,?-Rb17.32jcG*C3Qb/004:`jO*20O]8]H,8Z87:S<@A6[10<68AmZ.376[JfS12@f1:Y76J8>56C-@.[e>8JD:42H3C3Z^4922@o^R901]J;WC5?W65:O@B@1c5<:<-Xf^,445`BcR1-MW15\?2K;G:02OV,6Y93R<A23G2?.`e32/0Kfh[6',aG9YN2?M/<4E8C>;f9976)d]d321Ef6eS34QI3825Ed:aP22VO/6VB2Q/N=7B:79g^6878Pcde0(:c82NI/FN3A3K4D+I`<)>47bW_<25Id8Y942be^98/S_/_S16[?::Q;;D/RB8797Cfc7750_X^[5-Fc86JI0CG4B7B790MgA04-6dXd7H.Ra<256?dd]>-/O]:[V01R?C2J79C3fB,A12Koj<216bPQZ/.L[-4GD*L9>J6=3<0gi<4F:C;;B/D+ad?365=iTb4/3VQ0XP*@R2F0F=D<<fH+@66Sb^J,6;i?S\65HQ54GJ>N3MJ..NT52HE0G8JB-?1;;_lA4.4NeS[>05ZJ/KN9GM.H/B;E7GgG235,^PhG30B^8S]62SI76H/Ae9ZP55RN31JE,L5NO.:26<fhE013L_T_:+=Z62GQ5II,E-B8?1ImL4<6.eLqH/1L]2LU16fObD,4D_0Q\51P;6,DC<H2[O3;8-HkhF0-0^LHa;1>T/4FI5@H6S/A?=0SkP.39BfNgHA3XlM.91>hLeD2,QU&IV:9V9D-8@=G,jI6>0/PmmF327cCI`=2ES4/@G/?5EX1@6@+\dO1B;?Q4=-20[gJ+50FoHb?40PD3LX66N5N1CA<>=jT/48(OZkJ005Y:BX?/NL52@N1F4KW/@JI1-=M.N.KU4?6?<iiN170GmEhC15_A5CS:>O3\/;B;/GrZ/3/4bVeN+,Aa9DXD,QI;<>JD\1AYA-KJ37CC/B6XU+9115fpU/*6QX@_F/:X838R8B=6Z6C6=7Rjc0405hL]O4.LT5ASC9dJeN41P[/@YC0Q>;1@K3G.a_.249Mi_V9/6WG<ZH.ES047N/B>5Z06491ZcY361;eEbO24\rV621<`=dL.2RS28R=7K7D89A475f^;700PhiX,02_F3YI6@P0;5O5O5Cj;;23/Zd`737C[5:791hgZ324@a?_K44RL13S=9N.X3/<6;Adc.125QZf`5-A[36SJ/HB2@3L4F2V`?08G.93E(F/Ed:2367ic\51/O^>\O41Y;:7G<@F1d>2@63Jg]8031aS^[65FW//VG3JA?F7J.[/;XE+KC8?3=2;'M_514.Ce_^:1-Y^=UC3?X9?0J3BF/g;18;.Jbc=/42lIT[23HX-6RE4dEZR1/HQ(2XD'L;A<0=195`i:058Ge[W;+.YH8VK8CP5>,F7H@7jA+6-3Uck80.>_:\S<0Yaf:737e?UQ5.KP0=QF5J:IF5<3>:ijB62-J_VfC.2Y@7IN6=V*C/H899LiB4@23`Yn@00Ik?5<2+aWb=08JY2WP91L=62GA3J.S?3;82Cmh@/7.Q]Xa76@[3-KP9K=4K-C;<-YsP07779/C8?3JgG-962aRe:26O`0MV<<R><0IC;C/bH+931AkiH/51\QM^=.J\1,IJ4I89M3<2>79JB5J54G+@<>0UeH232<kQlE43\M+ES9>U4N2BGB>:eL0?:+LcgE-/8c<E\92EP04DJ0@BR[23IU21HD9F5HG8A680`hN1..HbPg>,:YL1HM39M4N,BB9=>oS0686b\jL2+Ae8C]?1J^^C)29b9G\<*GK67II.N0PP.A-75miK66(LaPfH07^82EM5@B6S9:=?4Fi[0+4:dNfI+/DnO+941eLiQ6,D\5IU:2V>90EE=E7`U4:23=meS2*1^VA^J6=S:6=K5D>3\8>?71WfU0845X0>4>2OkP1143hCbK1(MR1@W=0X<C2BC5@7e[37/;LmeR(-:_IBZH.GT52<R/C9Ah58/72'BQ.D66U2<67/ZgM132?dB\O*2ON1EWD9K(M59>:A1kV38/1S]fR66>\9:]>.JK*38G,@+D]C3MO.2:I4@.G`06784dlU2.3K_7gH5+UF56NA<E4W87>53Gm[5.2-XXjR3/?a6:U?/HBaQ43A_<CZA5EC45:H.A5P]192=4heX5.2XT=bO+9Y:1-Q<EF7g59:<2Jdf2248bH]Q3-@\]66+8iNiQ.*L[7=_J7U6:/;E,@8^d9;53Hn^X.65SS5VF/CP4@:I<A;>c=4907X\d:21Eb<4;<3Pf^797>fH`K6-LN-2OD*N6E=1D3?0en30-2Ob`b6'4YG9VK29J.F2F?>4Dg6,@20a5H9@<7i93>D3]d_A4,;^9[T5.PJ27SD<N5P<1;87<og=2.,`_\V53=X61OM1GE/@,H3>8PRK(GG*I,K8E7GgB:=;1j]]91/OY1UX6:TE=2PA=H3\F4;.2Dle<1-8`VR]65E`83IJ1C:5]9(<Y53RM4JC4E3C0?*OlC113<h^^827SV-SM46I4?.H=<@2dG.342OcgD.79aJLZ?.HQ7?/44bFWT9*AY67HK1J8AI,>+C7anI021HoQa<75WO2HQ26H0I5H?479eE29=2SZfE/-:d;/=-*Oad?//;iES_8/HP14HM6L5CP3D,96fpI)24QfQ^D3:]@,IR42N5O4C==9>kQ5;/6^VE:E6BmK5661f\iC/+Cc1MW=3K@5/AI3G-TL'<15?htH/0.ZXHbC0A^35CL:?D4X6>6A-QgU,AG/S0?7>2LkM-719`LiF22E]6EVA<M890<C9D4`R4>2.BknN):1`UE];+;[7.ER.?48XB/:S4-HS-I=2R-70H0UnN.589dHdD23NN4BU<-Q1G3BI:A8lY8:53TblL/49iK:^F,EU10/77`BDZ:0FT3,BL-M4IT169:6hbT)42G]EdF48YL5CR=0M3T7:;:7<qV1,84Y_kR3(>Z=<58/XYgD,/:\<HY;7MJ0<@G-D7JY);+99mcU+4,Tb?fE/4UD9>N7<G,X;<7=-Ii`2401aTe