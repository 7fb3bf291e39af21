P5
# a plain door
40 40
255
[XQ^ZZYb^`VURWGbYY^VZ]NcY\QTcUV[aIbZ^RZbXTUU]YU]QOhTcXW\SSWV]eQR][_S\XN[N\UWfb[[S`\SMXW^RR[Y^_RIYSZGWYU[YZa``[Y\ZS[^VQ\SOWOZUY__XJUQ^b]\\]V^VQXbWM`Z\U[cT]ZSY\S`Q`\ZSSJXW\_YV_XXQ_TeSUYTOQSW^\Z]JTUR[TQ^TWO^Xaf\VScW\ZCYYYWZR\UYcZR[OYaQWSYZYVLRU]K_SNaZRZ\O`S]UNTUYNRZVU[PeSZW^USZ\We]a`_WbVYa^QVR_VXTU\RXUVP_NPUYSNURTbKXZUV_WMVZVTYUY\TN`ZSOXY[ZUUOSU_Pd^UTYZ\MV[^[WZUc^ZTXZYbe^Q\UXdMPT]VLZ\`Y_T]_VV`SRX\^U[SQgTOZS]IQ^ZRa^V_\PSYQNU\YRI]V]WUYSTRJ^^TUf[UPb`S\RV^VSO[VPdSTZVXZURV^XaXRYWUW^]ZY\\ZT__`F[YG_LUY_VTMV\PaFTUXZ_TNQVRVWX^ZPSTT]]ZaRX_XTS^]ddYUSUdWTWZTSTaX[\L[QVL]YR`SaWfQ[PPTVQ[b]SeNcWRXX_\V^VQPRYV]OXZYZFPSX`fTW]U_WX\cYSa[SNWTTZ]`YQPO\MTOUUVb]UQ[VWQZZ\YYQ_ZbVV_U[WWJZXO_KVf^T]^DXXbXPUeXd^S]Z\ZS^YVXUXWOcYWNa[^X]UXaeYPZZRRgYU[ONT^^ZcOQb]X[TeU^WTOVWSOPN`VT^Z\^WL[YVR\YbOP[[V_X_WZ[Q^T]RJXMeLP^\TbbRVZ\W\QWOX^Q^PGSW]\PS\YQP[WWRPSQ]YXAP[U[KR\Rl\ahW\ScTS[U]RUXXSTlXVOQ^XcTVY^S_VXU^fWLNZ[[\W_\TU^_V]WPUVM[[`^QXcZYX_WYYUNN^dXZ[U]^TN]SZS_dQ^YVQWJa[YaY[]QTSXZbUXV_Y_]Tb\^TZV[V^Q^]SZ__a]X_TWY]b`\]aZZ]f_Y`SaYV\ZZOT_SL]_d_WXPUOUPTXU]WUVR^UXU_aZTO]`]SJbX`_[\[RM^[TbHVTPVVb[Z]V^`ZRWXeYaUVRUaYVZZVQ^[aTWOZ_K]YXZXU`XM][SUW\VZbXZW_^^WV^\XZ[aW[SRWNZWUWaQX]YL][XUZQ\WPRRZ\VXR^cLUVPTZc[`cTXSM^TXWZ^VVXVV[bPYXZU]_RQZUNXST[P`VYXSUK^TeY_ZZY^QUUX]ZTNR][X`QeRbR\XNVTVYY_aPWbaW\S[PRVRTVWWTb`]OUZVZTZL][WNQ_WXUUaZV_O_]UcNaWSPXN^`a]VTP[V^PXQWX^^`R[\RU\PaPYM\WL^U]`][UX[ZTcNPL]SUVcP[Z`]XX\XOUYX\\OQbPVT^RTUVfQVX]^`TUU_Rb^WZR]XWP[WX_\PY_\LRTW`R`aRabdZX[[]VV]YTVY[_fVWZSSS]]PcU[VZ`Z`TWZ\bTQTTUYT_[UQW]QVY\VQOaVQWVVZWfQ[[YW[R[QYTUUVWaQXYWUXTZJbVQ\[\SW]VUKZL[PZX[_`USa_XY]S[_cT[NPRV]WU\\[XP[V^^\fYXO\WVS_aUNV[]]ZPSVVXhQ[^S[VRTNXZVX[ac