P5
38 198
255
MMHEDHDCIHJEHHCJIPIGLIKGILJHDJHKILHIJDGFOHJJGCKGKCFLMCCHKIIEJLFCEKBHEHGHMIMHFI>HIDJF?GEFGLHHIBLDJDEGOJFGDHFKCGEEJHJLLCJBHOGGIHHELKGIJLIJGDFLKIFINMFHCDIHKLKMFDJQIDIMDKFLKIOGFNEPHDHHIGL@FGNAGDFJIMFILKGLENIHIKNHGJEBKGLD>IINJIJGHCJEFJKDOFKKIINKJBELIEFGJIKEKFGNHHGGMMKILHJIHNNMANJFHLLKHHKHEFHIPCJHIMLGFCHLGJJILHEDKGGKENJFFLDFHIHIGHLJFNAHJKHGJGJ>IEKKKGJGIHEOKAKCGFFIGCHINGDGJEEJHIFEGGGJJJJEDKHHDGFEFCHLFHDJODGMIHAGKMJFFBDLHCMBLGIJILHGFCFKKMRJJCGPJHIAECAKKGIDJKMMJHEFJJHNJHGHEEIFGLGMHMJBLGAHICFJMLLL?EI?KKEGEHHHDIGKICCHFJKHBDJDLHJEH>GJEEHHEJBLCEMEBHEDFEEDNFKCJDFJFAFGJEGHBHEJHG@HGEFDIJJFNKEHBHJLGBGMILKMJFJQFBOIFFCJIFGGLGMEFFFHLLDLHNGEKJFHHIBDHIFBMGDNLLKJEHIJJDFGGEBDIHJAGKADBLHFIHKLKIKKLBIHIGHJIHDDEBFEBAFFPKEFDEGHFKJOCJGBGBHRMNLCIHJDAOLIFIDKIGFHHGKIHELMJBGKHLFKJ?GGFENHKCAFIEJKFHELNJFFGKEMDHMNGKQL@IPDKANEKK>CICHEMFEJLGIJFDJGCKJHEGJJEEIIKDKNKHKCFOBDKFFDNFGBKHJNIDDHMDGGJEIKHHJJLDLGDFDGL@DKGKCH?EKLNHEGAMLENCJEBIDLEHFHFKJHHOFFKHBHGEIDGDMGJIJGKH?ICKIG?ADGCOJHEGGFHKBILCGGDKGLIGIGBMILBLKHAHFGHEHHMHPDHLBJIFGMFIJLACCGJKGMHJEKELKOGDKIFCKAFLGJJJLJGDGFILKFIHFMJID?ELGHGJHNHGMKJJHIJHAMFFGEEHKGJCKDJEFDDGEGLEGHFHILEGGLDIKJFDBFGCKIGFJGJFLBDNLNEKLKGMICQHLFEKKEICALDKLIMIIHIIEHGRLEJBHNHLGJI@EOELNHLIFJJEFCGHEAJLEHF?OICLKMKJMGIDDIIBILDGNEJKIIJIICIEMPL@KHDDLFHHK?LEGJI@JGDFBKMFFCFDHNLKEKEEKHQIGKDJMHFLDIFIEJJNGJBEICHEJJFJFHJJJNFGBKDFFIGGHGHEFDKKJIFJC?DMIMFLNKILFNDEHENJENMGMLFFILMMFBBMLLHHJJHECIGMDAAHNGFIMLKKGHIN@FIGHGEJMGJLFHCNNGOKBJIJJFLIOH?OJBFEKFLFKFDJGJBDGOJ>5SJ@NMUIEM@EBE@?AJHHKMKTJJEOQ6MAJI@@FXAFFFOTHJFQHLGOHCS<IFCUJFCJHGDQIG@CLCLGJJEFHLVM@UGDIHJHHPRIRNOJIMBHAMILFCNEGHKHBBNFGCNKE>SEAEAHEALC=JEA>DDEEPNJKE?KPDDD@KAPRIHCMI?BKEKIQGNOPFJWGDIACEFNAGJFLUBCEEEKRWH<QHFOGGCNMCEODECGMHNL<HH>MHEKNLEHW@HHQLIFOHGILHJMDGHLKEBFEMLHB@ILJFK<OQIIGMCEJ?KKHEREIMHNHJHLDMNB?@CLHSQ?FFRMNCTAHBCJCLKHLOOALMFFOLIQNRFN<DRBGFKORGJMOFP?J@ECSRMI<>ILKDCKVLHGKJ?QKKEONDND=MBEBHFIKRKKKMMJABJFFEDOM@IHENJHCNIJDQ5@>@BEFIPKIGJMDRHM9IFPNJLFCOAEABFMBL=CCLP:HRHROJ@DQCBEPI?DLOQKKBE@GJHBKNO;:AKNLHIGDB[GKKMHNTDEBFAJLOPFICHIKHBNG@>L=LQKMKDI=LLING>PIDEFI@IFLFLCJFNJNEDHBFPBEHRUEEJD<LJJKIDLHIBIHCCEHDAHAJCGO;@EGCBDBIDGHLDEJ;HCMFCNECK=GLANFE>PPFJ=HJCDGC>LMKLNF6HEAKBAVFIKKGKGEFLLK?GKFKIO:INLEGFKLENK<FGDIHGFJDK=HEFJD5?GFEDLHBCNIJHIEBBCRLHG>L>NE@QBFG?K@GAQHQEIKHFOJHM8BKFF?FPEBFND>IFI>AFJRPONNLLFEPAEGIDECDF\AVAIHLFBEF?GI?@MBDDDKITFJDN?CGXUTH?KNDTT>FFFGHFWEAONACC;@K@GFEKIOJDRJKJFBODFMNHTGVPIGO>LLQPJKBKC@RSGJV@QFLHQOGONPBMHJ?UHK?GIIAJFMAOBAKLKEFCO=AAK?M>>JJFPEEGPGSPOMPK:IGA=IAHCJBIHEFJ8=IHIJBPMJGDDJIMIEO@@JE??HPPGFCSGFMOHO@KLJLIK;DMACTHJJRFCJP=GFILJ?GGHNFDGHL>@HNHIRIJHNKFLKELTABGGIHIOP<KHKHJGDGMHHOMCCGKN>PHIMJINOA?BJFGECKHJKQUEPIKOEGNLSLIGL=PJDIKAM;QFJFDNBHKALCMFPHBNON?BNKFGI;AANF;GFD?CJEMPF?BHLGHIOLFDHDBNIBJBB>AEIGJHEOABTIIXARHGBHLHEJOHEFJDPENGLAGBCHATRMHD>MAHDHRGGME<CFCNOBHIEDKFSHHIIEKMIJ@EHFNJHDFFRAMFRMCJ@LGBHKWMJH;?:ANPJFLVIPPCICJEBLHFMKOS@K=MTBOLJ;BFHIMIGBCGUFGNMLIRDPQJEDJ<PCAKHCPAE>RK?KDCG<IHQC@BDMUKKA@ALOG@MGD?=QEJKMUGOC?H<?CLG=HDEDGMKHC?SQ>JJIIFQJNJIEO=PGJE=CJEKC=GECQ=IFPIJIIGGMUBIBSRIPIAS?BOMLFDAOKUKKEEKCNN@LJIFOILJDARRHNPQNGLEIB>C?KLKCH@KKSBGGVIK?GUPLFCIDVEEMJC@CQEGNRMJDCIHI<@MQIALCFFMOLBNE?NSBFDEOMIIDEDLLFLCTBEHMJCLMA;KBNSPJMGCGFIABIIHN?LFHNIMRH=EEICII<QD@CL[<DODHEHJBB?IWOGPLFDICHKAAFCGJJLHJGIHHFJMPQMD@?FINIHALSFULCLIJAJMAKPJDGLKGDDGAJTGHILFKCADKDDI<E:DS>ODEFTEHEFLJIDIGHHE@J=MECNDHCJJFG?ODGEIGFFIQANIKDNL=>RDG?HHEPGMHIFEPOODEIFLREE?OIJDHFDKPOFZDH@FJDGBEAE;CEGOADMBF>5ULTG?JBIJKCIJPFSLJDJLBLJFCGLRIFLNLG9IHAHBFOD:NGH==FEIGJEJEKL?HFHSDGI;PKGMXCPRCK@JDKFOORGFFDGBFMNJ?QSMFLG?OMKLHAQFFK>GKG:IM@VIHKNJHJAT>GDIHNHFTBHFNHODJKHJ?KFSB?TTG=DJKNOLGPQJFMIHIOQNKF?GKCKCJ8KLHLBIFHHIDE=G9JTEEIKLEFKKAKR>FFB@RIKNAODNHPKHNDL@GSMBPFJFLEPFDF@LOPKGPQDAEHOOJOGH;EGOHFIF=DGGDEL?GEGHL9GA>IIDGCPROALJIGGEDCVKDDKSRB@DJEETALGESAJGDFIWKG@IMY??=?OGDIHGOMFONGEFB;OP:FBFJOKLOJOMDMFNO@LBEEKLH<KO8DEIFNFC<=GLBLFMPKBNIHJLO@OJPGMNPFQEAC@PN=GJIEDMHCJDGMGW@BQIGNGBQIIIHCB>MIG?@FJGHCMJPKBDGOHHPML>GTLPSM<JGCNDPKECSGJHCFG>DCJIADIC>MHFEJEHOPRBH@B@FEBGKECMGIBKMBBFLLOB<CHK@HFKCGFIHJIMB\P@LECO:CK>MEHQINPEFPLQVCHK@B?FIRXGGJJHQOE:HQQEEHDBDSQJMEDLK@P;DOQYFGKIBFFNGIHFNEKPGOEJ@NOH>FHP:JI?L=KNBBBEKLFKBG=Q@CRNBNXJBDRECW>C>DEK?LDQEH<=KT>FGHLLM9?UO>EKCE?ATIGLCJGLBGOKC<KJDBHILKJDJHEIWEFHGGKBLNDT?KIJC?J=MMILJIHDGHDHAJG;FBGRCIBFLJHNNT=?@CMHDFBMJG=D?DLCLBSGEMMBAAKDEJCJJDCO>IREALHCKGPLCLJGALICGJNRPENBGKFEHQKCPFHIICEGM=MQAHE@PKQQOHMKGLEGKMJCJUIMAJKDHGLI?LV@BEBBIUNGJMLFABSLJMDFI@BJE>CJFPRCLHDMN>?OMNNDCCLM>?KBKBBAJKDFFJHIDHHGJALPI>OGIITBIFMMNJKKKKFVK8IJAHHDJ?P=>I<NMM?KBMM?D?QOAG6MKBJEBGIOJFLJHKNIOHFAAX=IJDBOCHGDIIJNFK>JCIAPDT?DLSHEF>>X@FLKHHPVIA>FOJGKJILKICJAJF@VENDHOAHPEKGEDIHEKGJLIGAF;@HJMH=JKBJ?@HKLKFJKCHMNBIEKMEIIJKJHM6;BEFJDBECIMKLLG=@DKJJNEGJGE>HL=HKLLFKLLEJIFCLAM@GHEOFHD>JEOMC?GLFRFEJHNFBJIJGS@ABO?F>LF@MFBJHIK@TRG<ODNGCD;BPTNBIKG9GEK?JGVQCBGHNCIGHL?IEGL:BAQQJDLB>NFAHOKG;JOIDGNC=FPVDKBFABGRHGHCSROFI>JOJFBFPEGQA;EGGPEIIHBNO=DCD?XJGRGHRCALDKA<SOLIFMBCFHEBIDGGHBBKL=LPHIBT@PHLJIPDMHELIEDOEAFPK@CBS?MPHKFIHAPJQIDNCCKMRJDKIDLQDNSWD?HKFMHELE?ILSHGSFBQDFUAPBHJOCGIOAKI:@GKJBMJOH>MBH?OMFCJBP>?MHLJFD?CHNICLIMHKBRMCDABEECFL@NRJK?FEFKAH:R>NFLCLEH><POFJJ8F=N?AIQMT@NFHBJELIGL>H;FHIEQIIETGLFOJ?LCILPKEMGIEJOSLPCIOGLFDGIFIVAG@VOGEHEJCFNBK?HOEMRNVEIJ<JACJHNEAJBKLKHK@LPBICFFFM9?LI?JJDVHMLHKFADLRASLJL@IEGRG<=PH@KHFFAEFOJERPGLFELGIBKNGHWHFHMICPDP?EAKFAEFOIQNP>=BA@B@;PAJIK;LSNHHULLMALBLKCCPHAKDLFNNGKC<NFCPRDRLDFJHEGGNPHJKKLHJKDLBD?DGGNODHOCAGPCG?BF=BEGERHLLQH;@@IQ?IKFPFMLA;K@ICKFFGJFM@CGEAEDLNGDI@JH;ESLDB@JIHFJKIADKPOFARNDRODGJGDTBC@FBEHBJADEGSP8TKGARDG?@;BEHOPLHQICMESTEMOLNGBMI@HET8QINJBQCRC:G@IL@OGCMPI@PLAEHOAJTRDPEKMLPOMHCHPIFCBKBJHRJ@KIFJGTMKANQDCADKECQIFGFJJ;NFCKMIIA?MJKEKUBBFRVEPGGCG:IG>HBFAL>DJLDFLSDKJEOOHBMIO;DCKIHMBCFK<NBINKOGCMDIAQ@EESMDPEEIDIFAQDENJRGLOK@>HGKDBG=HBIY?SBPBOC@PJNEFJHHIKCMCLBDGOLPQHTOJLESJGGHHGNEJMKLFFK@EMGDAHJFJPKKITCNDFKI>NKAHJMQECCGH;JAGLCF?EBL=@IAOIIK@KNE>E?KLQCA>@SIECJAGPI@BJFIMJGAFHLGBTDUGCGENCC=FJFB>MILACEI>OHDEAMFBDKAHNDEPUIDFKMHQPGGGKADEGFE@@F@LPMVJF<AHHBALDBGGKNBLNFJEINUO@HCBOB>HAA?DJ;EEEB?B?RKSDGFGFJHAQJKLRGGBC??EBCCIXHKFKNDDLMEBKGDQKDOKILSCDHJEF@JHHPJPL>OJ?JCMLEOMXQHCBFMDHNT@DEA>LKGAKAGG?KANXE<BUJJOJ@RRPMJ>LEIEG<@NKEH?SLO?HLBI:HAKRIJHIBJFDLERN?FJKINHRLNMFI:J>IPLJEBJHEAJBG:KMN@=DPGGOGMFHMJMMGQXNEMJ8>INK=JCKAJNLEKGGSVBQTFIEKDIHEBGMHFHC;OSHKC@AIQLPVDJEEE@MNO=J>ARDGEIJDFFMJLFTHKKGMFACNDMKDN8DCGCGJJFEIM<NGP???=FIHHMF?HLL>SNQC@JBOFGJMMGFQLIH:?<>IQBF@CMOIFUJEBQJJBB@OJKPGKEFBDHCMCL@KKENBPHGQC>CPIH;DV<<<DBENAAFCI@MQNIDF@FGLHU;IBJII<OAFT@DQODMGBD<IGH7NAIJ@BGGLSNJGNSBFIHI>NEIIJFCPD@GMHGINHBOKBF>PNI<IM?LHFLKREFJFNLODGMGBC7SECCFGNJECGJFBH?OGFUFKI;AIJEJDLEF<PIRBNSIFCHCLFHFHEGFDB@IIQFIVFOJFEFEHI<<CKFKDPDD<KOSGASCKP>NNMRKJOE=CKSA>OLFIGFI>DEALIPEGH=EIO?G?BQFFACPILA=KLLJJGH>HNMNHJDGOK\NAEBIFFE<>HH?GRFSFO@HJILEQGCNB2Q?RHDHKE@LIKGBF>NGLLLGGAK=@HGJLKIWSKXOFCAAJEQCJGRDMQFBFDKMJEHO>?DEDPTBDFJELEIICJF<;NNHIJHMMHPTACJBI@IHHGIBJGTLKRKOJOG@KD@FPDOIMHME<OGEQGP@LHIIHHHEICFHHHGGLLOFDEIH7EED>SKU?LFHPPBBSC<Q@HMPHJFHWBHDBHPAESJLLIHFESSPJRDMEOBJEHDEBILKGGNTGIG?GGIHDCLB?KQMMEBHAM?DFFI@PTJRCPFFAC:IQJNLORELKOJPEGJKQK@G>BB;D?EGDFALKMK=HD@QMASAL;=NLOCCGQ@HHA>IOAM@MGJKGETMFGAHOIFR=JEPQ<J[VOGCIEHEFKG8XUILGGBSDLABHAFCHGEHSIHRQGE4><?Q7EILDRF=HNCRKQEIDLIOF8MGN=END@EBGFEIUAJLKL=QKPPIHCFGME9ALI8KIMAIGCKMP?JDCLGBLHFJOJKPDPDHL<@GGWIII=DFIKKMHH>BM;HDQM<KOTIH>NADIJ>CGDGHN;HAJOAMF9CMFHCPHKEKFMLEGE@FBIHGDDNJGIGLNOBME>IB@IFIKJWINLEF@GKFJHHHIBG@KKAUNDCBNF<BIJLF:IJNDNQ@ILGGLNGAHKMJJNDJ;FGIHD@NFQLPCOPGDMFJLIDDAEMFBFLDKEJMEBBBJMN@<NBJLJIIHHJ;IPFDIGI@GE8MCQIFFNLOIMADGM:CKF@GZCFNHLQXDGIKGFL@LKNHTFPKLLKE@JKXBGAJFP=GKF@FAGIIMC9;BSBALHJALGJOJBF<IJOJLLMBJCKUKLOAGIILEENHQEQAACH=IF<PJBGL?@JHBJ=EK=@BPCOPE>DDGI9KSILF?NEFKJLAPDKCGDOMU8@SNH@MRMBBNBFLNGECMXEOUAKJAJJM>LFOOKLL>QFEHMGB