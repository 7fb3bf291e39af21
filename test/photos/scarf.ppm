P6
24 20
255
f9EdFHE)+Q'7c<BcBMM%2F*-jDI`BIJ&5J*6^GLa<CP4M%.c?LaDLK*.L*8d?Hc<PJ&-O4<hAH`CHT',E!2e;Be?IL%)M(1hDFf7KL,4H'5b@FfAEF3J%.`CK[@HK(7M-4^GIcCQI%1E$0gBKh>GK'5P 2`;MiEKS#3I&)jGLbADK.7O+0f?JaDGM(6P%,fAGeGHR&/M(.`?FdDJQ)2O+4bBIiDFN+0Q)+eCEg5PF&/F),_7Ki?IS*5P+2iAIa8DK,/D+5eAIdFEI".I%1h;Ia=FN"6L%*hCLeGOU*4K)/d@HdAFI&3O-:`DCb=HQ.2P*+k>Fd<FO$-E 1f?O`BEL*+R(0cBC_BGJ)6H/]?DdHHE$,F*1hCHb>HI":R'.cBG[AJG"0H,4]BBaFGO&8L42c@Gj<LR-+Q,5`AMeAFK(;L&,fAF]HGI),K .YCHc@BL(3I&/e@IgAIK"2J'+kDFfDPM,,K'/_BD`?NQ'+F(3g?EfEHN'/R&5b@Kg>GL(0O$3h;Ha:HN&1L /hFC^BGM&3O&0dBIeCHJ,.G$0b>If?FM,+J#-gHH`<KP,3J%0g>Di:NG+.Q&0f>Ca=I=-8M$-`<MZ<HF/.L&/aEDaCCS'/S"7a=Lk@IL(1L%,[AEeBHO)4K&3_EFbCOH&3V.a;QeAGQ+/J*0`>Ei:JL'.P&5f@EdALG%,I!3j:NbBNK+/M&1dDH^=NI*-N.9_=Da@HQ*/L)3k>Le?JI43J(.c?E`EHO&.J25hAGfDCH+1K$*`=HfBKJ/1N),jELe<KM1-J%-_>HlHMH*4O%5c>PhBNK!6L)/l@F^ACM*6M"%dBAkAPH#5Q#4gAEc>HL.+V&3_CDnBMN&1Q-*h;Ph@IK(3M+0j8HfANK%0J,1`9PaEGK)(H),`;Nd7CL(3K+0d@I`ELM,-N(-f<EfCGI*1M%)bDIc?NL+-K)1k?Hf;GP&5R*2fHLc<CE*-R)2eBKc@GQ#*B/1kGKd<GL'1L/.e@IeAJG'0X$-g;M_;NK'-Q&*e:KbGCM%*G*.iALfBIP$5N'4d8IdBGO#+I"4g?Hh<LO'3K#5`8EbAEP(1L,+a;IhHHH*-N&2e@KhDCO,8K);f@JbDIR'3S&7^>Bd9CD(.L"+`BFbAMP+,N#2e8Cf?KI(.Q&/Y9Hj=MV#2I).f;LcDET-3Q&+^8Gc7DM$*J(/cDNe>FC"-M"2gEHd?HI'3O'/e<Cb>HO)6L-3a@E\EGR"/P*6i=Dj>JI)1L*,lAGf>DI)4S)1^ABkCDS!1O+/j>E_>AK'2M(.g@Gk@HH,-U)/aIJdANJ)-G,1a?HlAIK(2O /dCDbAII#1N+3i<K^?HM)4J)-gDLk<HI-/O+,jDEe@ON-2P&/hAGc=IL'1M*+e:KcFHM*5O)._HGV@NP(-M'1e>Fe<HO#4I/1dGGaFFI(1M+1eHDn>HX-3P&-