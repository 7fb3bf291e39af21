P5
40 40
255
?KOD?HKP??MKSOGFZFC@IIFHJMPI;M>G>HCI_HN?FMGKIALBUDMHODOGQLICMKSELLJIIDAELSOOMMIMTFCVJON@YTIMIBGKPMHQCNPF;BJLSAHMG7NXOBEJYLISGUCEMRMJ;CDDLFNIFIKNEF>SRGE?IIWJC7RI=I=`PLG9G=L9BQT@=NNACC@CQMVGGAG?<MRNQJCIE@<>HIERILQB:MCQJOM9MCCEMNO<D7GLCJJOBBCTPGJIIGF?DTLHFHJCIJCBAAN7FDDIPIGDGNE@?@>PJFRCMN==BNQ?OEEDF;A?KW[F<EAVLCOL=DFHIFIDBSKK=GN?PEKGJPESCAMAENP<LUPFDF@FGGPF>O@EGFAFWDGPMMN:BIKQKFHGJMFBBPQONNHMAGCMDGKQBAN@KDG;MDBWMaKFISHKLBID?NMIB:KG<H=HIJJI@EDFJLS6KGXO<KDOAGGGD;KOHAILGHR@D;CCACUGGWH<KAS?D=IAHEDOOHBAJYECC@AGRHD=IH?@HOLIFJHW@EQFRHIE>AXMLOLOFFOF?FDLCAFSHIHJNR<RHFYGVOAKMG8FG@UFEFCCIJDG>LCJBDJ@YHGCSRJ>DLD@@CHCH\TAJIGOFFEGQM?EBNJNH;KJL?ICCJJB<7DPH8BKTPKIAEFCHEJRMKF=GLAQFKF?V@NDJBENVBHODMCLKPK@M@MSLDPI?FRFIF<DJIG9QMOQEDJT<FCLRF?HF=NDM?P>O;RE=FJAEJG3EKJOCZNJPOIDOK;@KIJLISDEJMNREPKAGWME7CCIXMJA@GE]EDPI?QF?JKFMNB:7GQORUHO=MKGE@IQELCJAKFJD@FOSFNMK=JAPNL6LM?OIGCAE^IICDDBNFN@OHMGBPEGBIEJJC>KNM@LKJKFJND>GI;CLGI?NTGC@NIBPML<GL?OROCCOOQPGE;MXEEMK>C@VCNUURS?FCFZ<L?QQDVIQJDEGLIYGECC>ANHGJOLMDFCGBEGFFEQFAI@@I<1JO<BL:B@G:NGJF9G?HBFGMMAHRKCGFOHKW>A<=NJS:BRONNHHHNGJR@CLFGWKEPZ@CIDWLEKBDIY8KQMUKIGBS@GDC8EIINGDJMB=AOOBINQCFRYS@KFHCEHUMKHCFQNVJH=K<SDH?EAPJ@:HE@LGIDDE=LK<IPJQFH?B;BJLPIAKGTVO@DICLMNJBBGQSOKMNQN=OKELJH<ILH=KMIKFCLFI_MI=IMCF8LDMRGOJGFBQNANC=P?PINLPJLJPEOSHKDFJFBHIJM<RGCEKNEI=IGENUOCSFHDKLIGGEODGGCF>KLFSBLKDFNHJRJ<CNG@:JR?9KDFFBKNKDOGLAMMQHKDNMPE@HGCLOKPKADFMNIOBGRKO;<BOSDAABLFUMCJGMNFNLGJMFCQHDK>H?E<CNG@TDRD>UEMP?IDLH?HMFLDHJIQONMI@OTJFHPJAGCGBBRO=AEE?N=MMFDHI:?LGEACC[?SKJIESLHGI@FDLL;GO?@OGE@IDJKMFDHGIDFDDIPDLJIMDLJ0JLUAIJAPKC@EXW7<MGDLIJJAQEPMHIH;FK=>ON=KHOFGCIGDFCLA=AOELMEMLHCH?FDKJDNPH