P5
38 198
255
LBEIDHIECILEGOFFRBK@FNMDFHCJQC@IHOGHGDKCMHJFDOJMIRIDKJ?HLKGCJCMGDFEFEFIJDDFHH@ODOCDGGEKALEMFBJQHHFDECBHNJJIEIFLMMILEHGDDDF@PIHJGJJK?LIJJINGJGHROILG@JGC?NJJEHMFIDIDFGKJEGHHDKIIRFKBODDGDCKKHGKEELDEJGDGGEIKLCHH@EHAJMCNVGGF<CKGKHHJDJICAFSNMGIGLJ@KLFEJFIHFCQEIGHBDCMEELIMJHDNGDGGNRGLEGEHJIFHEJFILFN?ELGDFNOBEENGJIHGLHDGCHFD@QHOEJOKE@BJKKHIKGJJDKORJHCKKEKFCHGFFFBQNDJIHOKDGAJIIGHIPIGJKMMGLECEJBOHJFCGJDIDADJBKHEHOKKGBLMJJJIGLI@HGBORCKGIFHMIGGDGCM@IEEFELLCCNNK@LDJDIEIDHDHFQK?INFEGNLMDGDGJCJPDFIIBLIHGQCHFKJLISIIGJFJNJGLHMIJFKJJGLGEIQDFFJHFGPBIEHOGLJIJHLJBFKKGGDIIHEJHEIK>JIEBFIDCLEI?KKKEEHHFCKHIBFGGDEBIOFSNNKICGGIHKH?GGIEELHQJLGMCEDGEEIAGLFFGDFGFEDIBIFMKIHGGG@IMHOKEBHHMIPHFBIOHJEIJLKEBJFHLFIDIDHKMFLIHJIIFFDDGCFPELEDREPDDFGEHIHHGFIBLGLFGJMCFLHILIIMIJEBEOHLHGIGBJOJLGIINL@MGIBKIGJLNNKGCJGMIKCJEGHJHFHEGNDB@GLLMLDMFBIOHMGEFFKNEGGHKKMGNKIABEINKBELBBNMDGGHINFDLGEOHMFAIDIHF>FLGBHNGLBFHIGGKIGGRLALILFJBRHDEJBGFDQJEJJHKDHFDOIEOIKNGFPLCEFIFFJBQJJHGJHLHDGMEJLEOGEGFDGDGHHGFCIEGEDGSGIMCQMFGBCOKFHGJCLGFEICHHIINOLGOFIAJM?MIJGFLKJCHEGLNHMF=DKNJAHFC@EGMFCKIEMHNFDDBHHPGRIGBJCIJBJGPDBAHPICIIKHHDIBBMLIIFGELIGHEGKHLKQJM@EPOGGNEFHIJJBIHGIGBFAAELLKIFHNHKUBMOGHCEOIIGEDHLJKEDCFJEIFEJAJ<GIFHIHGJFGIGLNJGDIGLIMDFCIDOIILGJGJDDLH@EFHPKJ@HNNLCQGHMEHIFJFGLPFFLDLFMDKIHJHKKEJFGHHHBMIHJDOJLLIBGI@KFKKLFHCKLGDJILFEADPHGIEEHIENJHIGHGALANGCJKCKKH?HEMIBHEJGEFFFCKGNGJFFDJNKEBCGIJIMJEMDGDPOKENBELEMRBHEQ?BP>GOHGFMHE?BGFFA?MLEEHGNCFHCJHMI?AEOLJGLAKEFFGDJHBM@DJGEFDHFHJDEDJMLOIFII3=K^`IFPD4*FRKOVF>BF[,B^=58>9d==KWU>m4<<DDXZNO`CVO(UHYQT:=DK9:B[K5>AAfc:D?AL)_VE@>I(XT3OeJ5B9JT1]>8,>?Z>P6QR9dBVB7M\>>)FW+AwY;BWWE@Ue@LKN;JP8v<G7]LEJDIKCUeE[6[+8/B/2<DN3LQJGJ5\H4;<9pQMFMM?_PXG=E9T>ILNJDRI)_MKH=SJ[NRPTT@GQ>7Mcl^>?:MKeC;EYFY73V>P:=KA>>7KP.)FKC6`VRRHXNTHK)KK;AFH:YMV8'Ug]U?_3F\M<KIR>BZ7GDCDFG6LaN2OI=L2\=@]MPdQ_<L\aJJLNBGCCDBF=DRLLS35@BKR@VT=O86L:P*I?6TPKBPBPX[P9YQ:C[+[M=\6DT<3XO;9l@B3?1OKqD<Y?8arOCBEGE:cb+OUKOGIUPI7_M8SHPGWULDP@PKQC6LPS2/L>;RD?K89;Y[FN:R>hOS;<M8UF(:IN.H>:O5@dII4VD=d9BXI-@WJNU^HUMIQ8L:W;AZFXGACCI2DMCFHF`NT;]>gH?/G<DG:7@OB9@&JBKU+BZOS@M8j2@Cd<6HMDP=&D^GE[DNANX6OFB?6AIZI.>CIXG1<O=YXD=UZu73@K2H/S8EU<4FY6B=\pM9AVK<REAKOKA'S?+YL`JHJD3W8XERHLVCe.MGNBA+@;BDN5SD(OTGIG[;N8iLWJNHK\PBCDEULK]\]Z^B\@S:KI<N>Z@97A=V+>.?ZeW>TbAK`gFOO;<KKEV9>8DIYKB4?TVH`BR6\M<`A=LRcJ7\5UVBS\UE;OK3]DKSHE]IZ>TJD<EL8U>9LE5E[MN>DN1D<MYQQ=C.WU(hCFQ3P:3J6N,GZ43NHD0`HE`h67<B:?>`*CG,OIO?M9@4JW=6Ri'`YL]CTZLFFN3E<NP>_fNPH50E?J<8QUYIJQU?9JIgIJ88Rd^TAWA.e@IWaAHL:LOQB5:MXHCKCGbI_ND6S^HI6PLEQ45N?G5WFD`F;</R<I6FN=@c8R:'J>4K@J^EWE:?OH>80W>BAOO6.=FR8EE?8JH@PQQ=bJDCIHW;YID=^2bCBp6CE/G^[OAhge9BRXWS9X\VP4O^]2QKiMQA>I[6T=FC:GYFdK^hH@/?7X<`ehLDOEB_(-PMK5@;\7\R218P6Kj8ZF:@VD50T9SR/O><D6HVK5Ea9^KRGBI<ZCLJ]HPEJ<TD>?:=J9JYDZ6>oUD9Z6<R5AIRNTEHOWFIFRF\F^.Q((EBPJC_RaLJL79HUYbS?Q2M=@\Z^KgHOQ^JPQdAQ6C9X,KDCKH:RPZ'hEHSPTQMSHKAC=YCD<6V:V*IVGJaI[YRE\@9QiFPQMI9F_;]7JLCUSRGVROF7@BP@?0:L=Y/<MFQPc7bEW:/@HG79G6N[@OP6J7R4?a_=J2;?T3/C,GTSNH;NGSOHM<8,2IC0?7i:NX?MRC>>_>:KEFDI==@:MO4<9Kle\.RUADZ^L7S,A)=EZ-PELBBK8W@O7CXDh6EU0LAW9=2HONXGM3JERWEXD/GOJNE3T<=I>D\M@]@V>@YWNFE@0SH048>AT=:ZK@ZH<0=8H.BFOD>gVS\dRVXC]MTFSV_0b4?<KTQANPkT:CGSI;NIEN"CN=K1HME;Q/k0V8WbPN>+H2C@MA<KHCPMdGPBGVSV-EYATIW9?CR3;^I<8:;8FX52MV<85W@RYOOJ5P8Y:@iCO%_SG?_SQAERB6<8ChEd:h4<QHOP[HX15cDl0TPS0SKVgMY;NC>><\VZ=^98TH>U=DE5Z=8@T[sJY\N?C<LTUR=?M#@G.QH7NgPC>^529>=bC;V:8NHDCPRSW1CbC=O!*Z$Z`VG`aCAJLMh88GA1dOT6[N?COA1FQ9S3>IBAL;>ELRLS=TU9LZ6GRNEH;VENIU1;RE8J<?Z3>FJ.EB>:KORIX5@VP4W.UG?CFV7?<BHI@K+NTMRDRAEP?6VJKfEK^J\?P0HE>VG=GSDQ7MJV6SFA=AK^F/BHK6N5Q?M@3B;MLjJFONVFGPNEOUKMVJ6_bUk+T1CMUGF,0/D9ARLYN?SZM:VFZVKK?`0R3BRVP?dR,CXRA.1N>3G^?9ETAF;GaW/_C.JT91PVJLS?GRI4NSVIN>OH@@RSMW653JLV-DOC\UT]Z=h[ZMC?\>wHHBWCF<V6H[PRYI7GI?EcAAPR9I??SRDQRNS]APWGVFI1Rd:G8LM.P<P8=UK*IFBP_,MTNLN:I@=8AX>96MTGRQ\BDA/LK4U:=EEeDI>eKRRUXUP>S:>BUZB `38VF`>MMOCJU:7CTXT4C4KW$?78Gc>Q-YT;RMP^GAK'SG'<:HOIWHIFBF5E6SXfPHZALCMMKR]QG>[S=RLD7XVO[aSK5H7Z]7CQ3F+c9UCDCE@OEQ[7aWA>W2NK]>SDWRMEZQ=]KBR:iAWF3@IZ>;/K0?EJ>V=aC[hVC1L@RI=KLR@6FbBO\07JGWMNZpOY07RMK=QFdKK4R?KV2KNR+GRF?RGiB7APCLFNQ8B=K2L/SBLGHEOHLNG*ZOTOO4DHQORO5SPWgV>UDGQ4F1C=7ODa^ ]U7-XG>O.FD:PMPTWGH8??'[!QA5<GA\G>L4EHbH4<k9C2M`5>8]YHT_/L7;RoQLENOVR^8Aj<<TLB0E@`>]8FgH\LT+=Mg*HS,H9?<6ADL@\1\?S5Gi2GP8mcSK@PKB>F1ITSCR^PJQGL5@/KG8VHHZ;EI@N?a6Z%>MG0QD=QaV6-ZSWKaRHb.D>@H4;;JHAD>QUI@;SfT;BF@CT>NJ/=Q=T\XFX_UHRCPGE:GG;F5\XCDBXDULN8hZH:IE=E?Q?b&]D<AS8CL[Y<Q9O@JOT\SK@=ELLI^;Q;HB_UN=GITGL?E=1=P+;AIhKZGXRDmXABMORZVO6Ln@?$S>0JB?9GIB62:KYK%K?[EJ<@L\Q5KF?<:3SM]?<I3RDFK?>K9@(R2`<BD6^>34V=BSJ0>:TL^KQ@EGD@>M3JKS6\2N$Rc]?CJ;7QCAA4KIZR>7Q]h_8V5eOfRV7]8>/\QVSH<H0JOLfXMNQQ]RGOA:=(HIONN/?OV>?SID4^G;Q#`DAOPSMtJLM'MJ;JXYW?>RRIHES+T0?KL=98a>,7eWV?ae=HDJ5IUOQWYQU9FH>?V?D]W9C2S'?JYPEL;.SFHO6TK</89=AEF7?IGHONDABKMFFF:`7JGO6bS[D]AJQT28(DY&>9QI4I:NE.<AI`Z@PT`R7Y:K]2YX?UO9KXVLTH]6DM^KYCJ[J6JHW2G<G:6IIGBBVCO`9=[K]GOMXABEBKG@@5TO7WIa8BJSJYB>[8C^;/\?R+FU/GV:@C)oBAR4IAL@AFEF\RXXTUD;Uo/NJIKH96IQ6F[`BU^//M0JYVVD'OV7FY:XL]CESFD7'@8W>QLM<X;JQUDN^N:=cL@B6NJPSE>SUG-BKEDBKKINeJA=X06&fPMKOGCOcBMO/Hb;@ZL@'T;FB`^MNTKO?_H@]6UH?3D;DiRDN4.L5>DK*+JEYHHMNMO16EC*J@N>NK\612)aUX[2:=EUT@=WPF7TYP@g>M*'BNTNPWF=@S=,_KS9?JM>JIL\fU37V?JQ9O.IKEG9I8UA5*&JNH=<?]FI@k]]R=I6A"UI=@@5JD<4KJI/IGDYX:?TMCJTL.ID=.@5=KAAQ:>;dH7YED1PPC:OKIC<4G:\B6Ha8CY-DbMNHm_JA[QY*HYNXFLSdO>WJA6-L?CU9CLHH=7N-ESTA1H@4IKOX:JJTLOJW]gc?A7[G18R8W_.[THY\PB42C=B9*>CR9G9BFKQQA(G^L:BG@cN4QRRF9<YLY]AMaQ8KL[(N3[AE8E=CF8@S/P3AQ+MBM5<EeL+OQ8TO[u=UIFMOaL3O9?COLGb3SJU;TD^LRRHAI@I89KKH0CA?BFOQO;CXDQ\I@KH[FCO_9@XD<NM>DH?W,8^SLIHF%2NWIW70aDIGBOF_FIbBFBUAD>XV^OBF5TV4]ZaIRKE;`N5L@FHBFTRE>F<\G\JN<GbDE8B[H?F;K6UU=@C7a<EP@=LEP?M^>9=M1LQ@T8XRT9@?WC:L7\3<Ha5>@4DEP>L1ELD6HD3.ZP]VfK@379\7R4B[FBAG\T@37tTTN]8LHL*YTaMODI4HPTGW/H=NCINMI.;9XOM:QLZ2@SGcPO<;=FYR@6;O?/FE@XF=SOMQS+XDPS7;D=g?Da>><9R7KMMMOD7MARG?3In9JKTRHNSCZKEAUP8EfMHCT8OWReKQK2JGEG=TW=BUG;ZRWC>_L6:MCOLF>?C=LOB5R_a@EMG@d]QBcO]C7JC1PNG?7 ?YVY5GUR0]5EUHJKE=@9aLNB,7FY98MH0H.9W?8LV\M9_=9[@MJH6=HL?HJOD7HGGWIBXTDQEK7B:2D-3?A3H:[8@3XHF2OOrJZIEFNMK;GO4DFFK`QYGN5<YG8MQnQV42SI,7cO?T_)B=>IQ2ZI-aA-BM5@?F5AE^G>'J?VPQRFaZJ;?>@BGJg[/aO@AVG:=;SH;VHHJ<DGI?HUCKH%R0c<FTN>I>BDAML2M3Q@)HJK:UCGe0?GOlFaGHHRL2XM>W7FNTXfC1DEE]?PLA\;2>7KV;+EG4LNTIG6iNQ?BlAIF7FNN7L>O20PNBZMQK0TK?W@FhY;RSEA7PnK<0WX;V5AIVkKOHRIbJO=99MQiBH75CK9\HTUTL0YL3;PXGT=9TSGC@C@JKXNMEa<K5Z\AYFY&MILZ,R[:R\FHRN5WSTUZ@CO-UFZF;AEfH9RM[Lc_RSOHWKV7U\CCA:M>F>M<ERVc@ZM<S\PR>DS9[DFXXPK<7EY6KQ9H>YOU9BR?J`,;<E/`8[L@N:8<:U\DL3C=AQ?bL4FCKi>ONC7P@G4J>hK^@M6B9F/PGFMG@HB<FTUVKWHFKPDJ`NPEEONCR_GGFW>1NC??@0?]FlJV5aA5^<5DM;E9R6SIP>DL[4R8IVI0LAUZV6HBN7[>RDAE?A7_JOP9L^D;@TNAIE@:4IU9.VO)XdW=2@H;J6CO<[A5;@AfR]FR2TF`MKPD0AMR._CJ@=P@0=HXhQE<5IQYRRAQVLOOM5RCW;M]YQLOJF:IWXAU?LJ(FBY6T`<LQ5?SRW4Y][EJDB<U8RCIJ`PYFgEI/0AT9L@.eTSP>@N33BKU^[[NFZODIU@JMX5@@C8D0/Y.bOQo1M36SKUOMNZD6;FHFEQVEC?FBA4IT\L=N[]CJ_FSRgVSZFX<QE8E4J?K6dFG7R<I4hHJA9=IFI:6F<W<KVsB:YZ_<E;KL(MF_66/?1J7FTXMNX74=7A?=XN<YPCX[J/RKR<=aT[LOXlN@gMF+4OUXCEN1]2jVZH`NH9QT6X;CPZAHS@Ib\4ABI/\;I^D99eRBA65YHLV8'OQ0FKDDKR6JBQO`UAYQBGT57MUC>AQOb]AHDAAV@ET.HSLN;LNRNIP99=JA>>O49OSAX=1\QL6e.38_V`OKWIGCU@RKHN*LN>BU[J@WV*DfEPZC=ISVGTV=b;(-:0IE;LHC-8Q[@ZGEKHj;*S&NAFJGTF7@T0[eAHGDSO=OV\gQ7MJ&9FY>SIQVQM]HCZ/:^Xb<]S:M2KO?FBSF@PYDRFJJCYIR=F[FFMEW(YGUMMHM89:+;NGeT>?RbD?P9RE:[MA^?eY[&6OOKfBMbKR@RLY>^8BSDCZI5CUI/C1PFCMM7>5GTISSEK9OEEC@J}MK5UD9D8MIKWE/]6W?W^MHRQP8A8]JOC>UC5HRIFRL)B97A@R<@FbN[J?^5K@R@JRLTJHI$CeuRCCIZGP<PXDN<:YV<H3FATV;^>A>WIM=WGFKAN=W,[D>Ea?=Z7H9:K\C=AQ8G9OMJ7FhVDAX:L5AN92\9;CC4WK9;E7AG2K%V3ADD9HHIPNN@D@G9W4T2M77JOLAD\OBX*RGVO3H41@><4B*4FhLQ\=H<Q;C89J^JJINJEYB5J<Q1DYGD`VDdOKe)WP\R`6D?I6DQ@KC46FIOMSEM;AQUEJZD.MHADOH1KU5cDFGJFO@ZjCFISDKE02R31@eHE-OACA%6;@/EKJ:fHB>PA9I<C1TqVWMSUU_MR2FS>1?CCKJA>:;ICA<RX3CJK[6>EG=L]W]P7[R@AKH<GUT@ZOEE