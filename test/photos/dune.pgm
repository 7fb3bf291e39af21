P5
38 198
255
KCFIDHIECILFGNFFQCKAFMLEFHDJPCAIHNGHGDJCLHJFENJLIQIDKJ@HKKGDJDMGEFEFEGIJDEFHHANENCEGGEKBLELGCJPHHGEECCHNJJIEIGKLLILFHGEDEFAOIHJGJJK@LIJJIMGJGHQNIKGAJGD@MJJEHMFIDIDFGKIFGHHEKIIQFJCOEDGEDKJHGJFEKEEJGDGGEIJLCHHAEHBIMCMUGGF>DKGJHHJDIIDBFRNLGIGLJAKKFEJFIHFDPEIGHBECLEEKIMJHEMGEGGMQGKEGEHJIGHEJGIKFM@FKGDFMNCFFMGIIHGLHDHCHFEAPHNEIOKFACJKJHIJGIJEKNQJHDKKEKFDHGFFFCPMDJHHNKDGBIIIGHIOIGJKLLGKFCFJBNHJGCGJDIEBDJCJHEHNKKGCLMJJJIGLIAHGCNPDKGIFHMIGGEGCLAHEEFFLLCDMNJ@LDJDIFIDHDHGPJ@IMFFGMLMDGDGJDJODGIIBLIHGPDHGKIKIRIIGJFIMJGKHMIIFJJJHKGEHPEGFJHFGOCIEHNGLJIIHKJBFJKGGEIIHEJHEIK?JIECFIDCLFI@JJKEEHHFCKHICFGGDECINFRMMKICGGIHKH@GGIEFLHPJKGLDFDGFEIBGKGFGEFGFEDICIFMKIHGGGAILHOKFCHHMIOHFCINHJEIJKKFCJFHKFIEIEHJLFKIHIHIGFDEGDFOFKEEPFODDFGFHIHHGFICLGKFGIMDFLHIKIILIJECEOHKHGIGBINJLGIIMLALGICKHGJLMMKGDJGLIKCJEGHJHFHEGNECAGLLLLELFCIOHLGFFFKNEGGHJKLGMKIBCFINJCELCBMLEGGHIMFDLGENHMFBIEIHG?FKGCHMGKBGHIGGJIGGQLAKILGJCQHEFIBGFDPJEJJHKEHFENIFNIKMGFOLDEFIFFJCPIIHGJHKHDGLFJLENGFGFDGDGHHGFDHEGFEGQGILDPLFGCCNKFHHJDKGFFICHHIINNLGNFIBJL@LIJGFKKICHEGLNHLG>DJNJAHFDAEGLGDKIFLHMFEDBHHOGPIGBJDIJCJGODBBHOICIHKHHEICBMLIIFGELIGHEGJHKKPJMAEONGGMEFHIIICIHGHGBFBBELLJIFHMHKTCLNGHDENIIGFEHLJKFEDFIEIGEIBJ>GIGHIHGJFGIGKNJGEIGKIMEFDIENIIKGIGJDELHAFGHOJJAHMMLDPGHLEHIGIFGLOFFLELGLEKIHJHKKEIGGHHHCLIHJDNILKICGIAKGJKKGHDKLGDJILFEBEOHGIEEHIENJHIGHGBKBMGCJKDKKH@HELICHFJGEGFFCJGNGJFGEJMKEBDGIJILIELDGEONJEMBFKEMQCHEP@CO?GNHGFMHF@CGGFB@LKEFHHMDFHDIHLI@BENKJGKBKEFFGEJHBMAEIGEFDHFHJDFEJLLNIFIIAMEGHJLMMMIFHHKEHDE@AEGIKHJEILLGGIFGFKHEMFAIFKLLEJCIBNEICLOHEHEIHJLGKJEKRGCFFDEHGGEOIQMHJHIKMLFJKIJHACJNHHMDJIIPCLEIHCGMFBFCGGMFGMDDEKGFFHNMMMDIFKEKENHK@INILHHDFIEHGMACLGKJCGJGOJJBCIFICLK?LEBGKOGCCJBCFGFINDFGJICJIMLCCJOGEMJLFKCJJELMH?EJAFHGJOBDFITHKLEHGHLGLHHEHBIQOIFHHMGOIKEHIFJIEERLEHHGCJNGIGGHHKFKIFJDFLJLOIFKMHCKLJAGDFBGELE=E?DKHEGQ?TIFM?GMHGIEF@MIHJF>EHEIDGQMJHHLHGKDGOFE?EMJKDKLIDFGFNDHJJEHIEHKKAIHHDJJGL@JMJJEHKGJEGKHJENBHMKEIJKHLCHBJAJIFHDGIIOHPLNGEIEJCKJGHJOJGHDIIBKLGHKLBOCHKKGAIKDIEHKAELEKGDECIFILBH@GIDJDFKCIMJLGJIJJHHNBIJKGHHIHBCIEJEEHELICHGEGJPIJJMEEADMBOKMILFEJODDDGJMGGRFFIGIFJJGCFIMEEBHFIAHDFDIAK<=GJIWIKK6XNCJE?OKH7RTJ?OE?Y:KHQ8UYLLXCBEHQUIVMIIEWM?LFAUFLEFCMCQDGEP@NEJJUM?JKMO<C=F@SG?N;PB?UPJPGAGLJ=M>EJJ;XKN4JHHDC@<R?Q;IJG=MHCMOATATHMG=LSFP??GCMM^7DX:IPCBQT>EGDQCD==?QNJQ@G<P]NDEEG:HAL>6NBKE`QI<AEV>BIB;XH_WO?AUEFFGL8HD@CUV[A7EJORBIMIRCVHLS@NGIG>FSTF[C8R<HGLMGHOOPJIMAYIUG;KPFSNGEG8XKFP=QC7Q9EIKAK@GQ=EKE=IJ@A@D?JQNRQHCJNACPABGYSLKLSBA>PGX@?PIIB95>LHIIR;>FPF;D6LJ<HDCUWHJFR>=NPBU>URc?GG?QJEU8ECHOQGNMFQBXAEROLLFHKQ>@CGTC9NSC=G=TDGGOQICEDI8FFGO9K0;GCKHBSGIFNJ<SVJPS=?MVFE;\GEQDC<9EP@KFFIAAB?ACGLHCM>ICH2HIIATKEOI::AUQQHWPCE@MA2;?EZT:FDCEEXNBD=FHHJKH>KPC?4BEJSQFLK6ROHAO<CJGYOT>CMHCTCMAO?BBOL=TFFR7KG6GAGMV;GJ9KD;LIF8OWSDFG?MQESIaS@<A4BLJI:JHG<=R=<OGEPJCA?<IASF??FCD@VEcDN>@BBOSAIJ?LNKDPDDM?LJJGED92PCAK3PRJKETSEXGJKAEI>:L\A@MYFIPDGKKIU;DIVY9BKJIDQ5DJF?5HCG<TDHFHMCD,QABT5BIVMOI@FPGIQSC<KK>IXXO8NSKALHICHNRQIXK2L-FGDPQFFXJGVFUHUILbXAFAWADDLS@CM<HJBCMDBFTEH5=K<L@V>SPI5JF:<:F<UAZJNV@MMPYHG;IKZ@\HHDKMG[>M?MHPHOGGRD?HF9D1EJL;RJP4BP:ME>MSPIGKUQDIOE;MQUN?D:WGAP?OKFPBUXIJ=JTL=DOLOOCNQ@RPPHJ;?IJQGR?8RUI<IKMNDXELVFK>ROAKOLGPGD=RBXLDA>MRAID6KEEK;KGERPN>KJCEH@Q7:EI<CALEOTKROCF6FE8FRHPK4HZPDIHCLM<DP?A@;HGO??JM8CFMRK<F<DMBJBCQ:FVJHHFGTVZOA;A;F5BOB?D@@LVL7@G?IE;9NCGONCALFZ>LAM9SEUL[AJ;NR;XY2KR[NYFYQWFDQDOXJIHDHDLF<CEK@IMDJTAKSUXSLFNEJ@;M:DEJ>WO5AD>IIZOKSFIHM<Q=PHG7C9KBFQ[KJDKA@B=LPCYKWCMPI6V9ED4SVW@QJDPO[;ECJ@GT>LJHOAR9G><F=QMBSEGMGAP4COFNYHIFXCQ6EJ>CKVVGL9JC>AOAGSFHMJ;I=FLH@PM6??T>GGEJXDFK@EE7;?NH?LJC>CGGLI?OG;VS;RLPB=4FM=D@<GKCCIIJSRDOOQEJ<SI0O@L9AM?D<=SBBGCLG=KLLI??9EAFI@NJ=LK7J9CEA<GP@dE@KPIYKPAGS\JGEGDJJBGLRF>MOVDYGAAIXB;EVODM?X]X<KEHI?8JFMULSMLJBMYU]@[F@DG=JWOSREMO?GORY8MTMI<GHVZ9SP:FOEKE\MGVJT@TG5K?QQ;MPG@KENCO:YGISEBWYJIIRU[NFNDC:BDA@?RIBBRYZIV`KFI;O@BWG=WG4H7GLIINJJ=DF<?KTI@?UEKT<D<@=KNE@<M>^D>GQOCUD7G8X/BR=D>6PI>JQBIY9GF]@N@II<>AFPOMGP>>HBR]>JTOIKH_FKECFRAFUAFEO9N8QYFOMHDMJF@KS;BTAJE?C:BEII<NKBQLDORK;MD@_NLVFGE0PS>C?LLO@9G<HIR<MFPGFGN4MFOQGIDWIBODI@UGFJP\:AKS7<4GCSEEKNHNEJRVLQVPGUL@IM<KB>HHNOSFYFOHE?P?7TN?@LBLPVQQRWIM[JJAO@JSUJGQP?NFYIDEH]>CJ5;SW85JL?GCH?LAJA?HOHQ;UD3H[MHBCYNLLMNNP?JLOHGND]BOBRAGQOEGCP@I@:ONB>T;6CJCQIGJL>YEK@UCQOKTFIX<DC<OMLYSHCIUNGM@IG?GM2TQ<V\1>GIKLFDJPJMMOHL9PLMNKLGE=JBKEEKOBJDB8JB=L@@LPQ8IBCMBBYNGJTXJ;NXJFGQKAA<9ANIEFK@=B=HG??P;TKBLLKLM<IHN>GNK8UBJ^2RWAHL>;D=QG8OJ=A;?BS7DERJ\OFNAFPG/P9FNI]KMM7HS<U?C=1><KBCL<?AL;N[MB>LHORCFMBMNH>CCCCVIAK?GP2GFGGEJIFD?AHAO>KN=O@<FE:@EFV]P[GY::>LQPICJGCPTY=LD?ANJ8@I83NCCDOQQ8DLKEMHPBPG=JFA=SCF>LJ<KDLW8DNW[>CBWMT>6M@F>OPD4AF:GGMKOJOQJHGJL8QGQELMKQJHARGH=:BIBKMHLIQGF>?R@AE?PK@DAFFRPMBG9TMCJMXD@CISGPLNCHDI<BJ8INJFO>6=A>HF;APOKH/?JPSJFDCQRGLF6;@D>=KHI<9BPGFHWFF@PXVNSNKQT[FKTSAQLBSTMKIJZIAOHRCTO<<YF@8DDAGHNOKPADGLGNG\NOIB>G@HENIJDF3LGHKI?F[4;FDKK>TKG6SJALEEM>MMJ<<[T9HPK=KRF\<NCMBE;9=L88PG@BKMABNAEN<IEDLKPMAXOK=MIBOCVQFMQNP3VELUBEALUETPMA@DCEIMK?;ACVIIGBC<P>MC<=JGGRIB3;FLFOOAE:T=FSCCILRRKNBP;KA>@LKA<RK?IJ1\LG?IT3CWFR?J=E?Y?OHKTBOJ;R;DH:O=U;RI;\IEKZI>N]F>>BAMLFNMFIVTFDXOS9I<IYHGBa?<<PHKOOF8MLQGQQFYOMBRKBALJH=DBAKC@RQQFSJCBZ;>J<NOKJBBGONAFCPGC>BTF@N@AEAIaVCdEGPTAQUJNCDDLC=KFPGPIOFAHD@LF65APIC7KPAK>A9KJZMJRCO>WSQ<H9K?F@MBFYEBQB@NSB>>GLGHHI>EGMFV.R@OR?6FCXLCN<XP;/J8?TF5;SJTSRDBZTQWLI8ECKBN=N?\J?D=KJ@CK9JYMKLKVA8OZKLALI;LJDG;CGGNE>KPG?:BFGMG>?YILBB?PGGJJNIKFLS?QLUOL=MJHQP;MGHI]O;BUHJ=QIbCSKJL=OM=<?LP@J=B9KCD;AKN\@6CBL7L>8HGDI8BH>KM?NALPL<TAA5F=U9NE;HQK;>PJFM<`EHN/SB;QCFC?FBFOEU@SJH5LLIPHKINKFGS6@VFGS3G::RPIKCIKZKI=KDVGKBTIH4LM<=EPGEAIPJBZBEDROGEKMK@=O9GPRD@=PDJ?@TBCDFJGTNM45RDHERJF=ENB;JJTBJHTEA7WAR?JIQM?^HHMGFJOIRREFMGHJSNBDOO@S@HQKJSCKB>DST[ANRa>6HT:?5FDJNNQEOEL6K9G3ZDNB<ANKTHSRKNADEOIOWE_D7OMEMVANRL@M>G8UQ8MMN;EASOEPKMHDBVVLO6HH<SGKRBN8H;DLFF8>>FLRVBH>KFHMS@UBWAEEQVOSB;@TPFC9BHLNM;S9JIVQGJFJIS;G6CVQ@M8?;MDKTT=JCF]F:O=CZ>[DCR<Q?JKOP<I;M<EJELCRF3TFGNDDKUHRAT:VDUDG4_?THTEJMBQAMSO@OcQDUJCBNNSH;HD?MRF>EHHX;MIP@QNJB;OGIFSE@BUZECHECJTJV?HK?F<G5KUNHH@JSPAJOMNTLDGMIW7EQMUGHHI7OQ@[C?GFM>EJHIO6NNEC>ND=L@LLVM<7AIGGFCKKQVL6IE_PFKLJINB?JK?@R>Q=KBLSDCCA@>CGUOLEQNHR<TIDHH@BN;=LBJF>>QE=N;\ELDN[HGAGMCEWTGTMMMMPHTCQEMJBINL?JH3DGONRNFA0ERZ8Q:VT=ENUQ@NKJN>KMDMIIQEB>B6BSOIQJT9@9DI:KIMRG82E?>E=KFL[DD?PB;8OVPDAEOEHQLKSPGJEAO66>PDHF87AE@FEQJRHJQIGJJDBWG?IA:PBW;MLQPQWWNEHITH<cGUDJGVIPIJNJSPPADRE<PUPBD=LPKGI<?DORRDP=PWR[MPLA>?FQ?CUCTO?BAVOD:IHA8@WOC8S?FEFGEIFGG;LJJ:ODN]=JVQL]CICDPO:HMDL?RS?OOHFGOPKVLEFJUCLMBCQVFVCLQ>=NXZH7MXEO?8EAJDUCBF?J9EM?<=E<EJKCBEQHAFVMEHQR]FRFFE<@KFBLMLL=BFM?M@NHDE<IFIWNDHJOSL9H=JN8FLT?KHNASHaGIWNW<=B9MMJLIL@KNHGEYJJGGP=BOFAMKCSA:IIKNBQ?8?EPS8L5CFS9DT\JAQA9F@NEH=HSDRJOIZ:SBMC@M<A2MA7LQADGILGIHHEKIUHIM>MCGJ5GTHIUQCNBJQ?;FEICMLKMKRO@?;OHMFNWYQS@E>OLI<FMKSA4K:31<>DK=T>GJPH?R\XA.JTNPJ?D5PV<IBCANC:?FLDN:\O?N?NEQAPNFNIC@@CFE>5ATH0HMIFA<H>OFMEDPWIDG8N=<ECSJ?USEQ?;BAZV>HI9A0N=TT<GBF?EY;SGGLOIVK8JM?=IB@OF_NMKEYCTN?ISPILPTMB9DEX\D<@IT7HP=_;ADOG8SVDBO\?GDT[IHHSMHPS=6FBDKHYP7BL:PF::HI?EAMC><MAPBQKFDDW@6TSL>TOH>?EOYU:IJAKP@A[YYGLPQ/DDNDM<AR?PK:<AK@LUKUG@JWWFOAHLLNICKH=CCH7LHPEP@AREGJCXTH?IDOK@DFNCAJSZB5SK5;E<F[HH=:MKFG?PHYUQLX@<8FPUOIPMEZWLQ?HHVQ<9GDCBDDL;<F>L@HGQHHH6DNG6MJOMIF>ZAER=YNQCBAARI>CGCPQ@>UITIH;ABFP?@MR?UGPNGGOSULNOL<KSGBMJIBL2D9K:HG?JK9;MPXQL@WEKFCT@H@QEGUQ5;OYSSIEP>LL?FH=TBYBKMMCDZE2ITLEHD<FBNK<NGAN=M_U?AELM?EHUCHGPF]KXTINKJHAO>RJ:GSMADVVH<SPA@IICCLTQT>JOBDERL=PFK=ILBHFJ@K8LCBMI6G?JCHK>ZQJISHGKRKMKH@^LTCI4ARKHNAODRKRCIU=DHN_JH5BJ0LR>D@;AHKG>DBC7GGKBDI9S:H>KFUNZLB2FKEAMX8J;GO?KE?KEQTPA=DN8DPF;AGC:@6OIJNTKCEAFL;:IQ@ELGHGSCF@NKC;WAP5EOF<?VL>PCLFE>CUJAH;E>?K[AHEFOIJE:EBE?INNKHRVKER9CIFHIBBRDC?PFY;FJEKBKU;NRO:JKI81MLWMSQ@PDLJE=S=HMLG@G<FA9QIKN7OWJXD?:SKSP[YT[:D3PI=FZKKLYQKTS@B9SN<ODB:BW>KPSCNKDU@LIE4XN9KKKH]CSEJKN>NGIWTNKUM5O?F@B=@K3JHGK?MGN@