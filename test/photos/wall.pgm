P5
38 38
255
HKEJNJQCHDCGIKKUM>IDEPG<JFABDHEHSCCGODQ@BHCDKLIFPJGOCILHEJEDBPEOJFLJI@HMKNQJT?G9MIRF<P@@GLEI=RHILIIBGKNGIJKIFEOJH]MMIBOGHNNIHUKBMIHLITIJOENHOCK>EHKTS@CPK@KAC@FUJGWEGFKFQFKICBH:HHIHJFL>MCKEECPAAIJHBDMBLLIASIIFBFICIOKGNNMC=MHFKEDS?MNSJKCH;EHGEO?IFHHTBPPGDACT;KDSJ@EIIBFEKJIEMECEFF<PLPFLIHSDK>KGBD;BI8NND?@@DUAMOBFLDOUHCLJDGIKOE@>SFFWOUGDELKJVPAKLDVMQEAMGEGIIGKYOETE?@<OA?EG@EHLBKJKEANKDCLTJWJJKN?IP?ILRQHTA@PLAOMLE@>GGEENACTDDN=R@C@BDNHPM@HDEIJK;GESFHHMAGGHFEH@RH=FNGG:QH<EQJ?EITILFHB@@DPHOMIEUOOWQIJKVB=EHDNLHHTTSFOA=RMLQRJJLMI@WDDLHKWQEJHPCB>KJLMAFBPM?KIILDFDDBOLG>VHILRF:FHEQEJCMDMIIJ>EIFOMDOGKPACHG>LIIJLCJFECO9DLFDNBFKEEINCKHF@SLJFRDBCHJ<JJOFQTEGNOHO?NKNKLEP<JDTAIHMHBGOMDA@GGFEIPNFMGPNNVNNQBFFMHADGEE?I@FDFQFF9CJFMFMJOFNEDO@CRIJJHTHQHDGHXDK?LGKIEIHNHG@MGCONHH@:I?LFJEKMIMMG>LDB==PSPT=M@?LNC>?GMTKBAHL<JDM>NQPQIIAHCLLGQ@ERFL9QDDNH=PBFDEEFEWJKDSKHEM>DFJI?KEEIFEFLHIDOICN@DMEFFHKLDE<EKHOFIMAP@F=FBN<KJKNMBLCDFEDNH=CEUIEK:QFBMCAMTFGGJEICGM?LRDFIHAMLNLDGDWFMQGIJQAJKKCMKBBTD?JBHKC@S@AHJGCMACLNKMJMDDKNFDGNGFGFKFIGCHJ>IIGBDLCNFJ6KI?NEAPPNMO>GPKIGFDG7NH7HIGLML>;CM=EEG?KFMIHNPKDJNMROFULLIA<LNRCHELDC?GNAEQC<BMHCDO@PFKBCVGBKDBCEP>K>LELGNLKLEFCKJGAHKMDLAEBICDNN>NMNEPL@;BK\@KIILNISMOOCRCIGCH?LHDIJG=KJTVOKKEFCDCPR7H;?GF[IC?KCF@OKOEIFBL=D@H?GCEETBPFZIN@QGCHRDIONB?NKMNILEGIEGRHMJ@L=JGCLET=PNKA@;IFMIL>IJN8O=HIUKICB@GCOBMGCI=JHEJKNIEK=RFJQDFICO>EJIEQPHMANJMLJH?>@MIDDLGQFB;CJ?LL@J?IELBGKEECNILMKJDHK@BLRKHQNPMIMQN>REAAJ:@ILQHCCLHJCCDIJQLIO?CKMH?@IK<EG