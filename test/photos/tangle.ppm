P6
102 246
255
WZgWUg\YlYYiR[jZRbUViXZfYYf^ZlVUgXZiVUf\UiYSh]QgXUjXSkZ[mYXcZVfTUf]QcY]jQOiUTk\YiZ^jZZc\[jQVkRWlS^jWYjX\fW\hU[mVShIIOFNFchjigfKLIKLJihmgeeJMIKPAbgggdhKHSKHJef\djbJMMODIehj]jaLEKNIKiffkjeTFMIJLghaahcFENMOGfbilckMICOJHggkbjkOIGNJJke^e`iKHJMJOfjkldiCFCNFJefdglfLNIFHN`djifiKFEHMHccafbgBKHCMI^cgdiiLKOLLCikedm`Z`eZ_hZ[eXYkXWdW[hUUq\Z_ZZnYXjQ\iV]nSViYWe_\dS^k^[eYPeXZeXZiZYg[XeVXhYXiXTi\ZgZUaXUkTOd^WcUZjY]jXZn[\dW[g\ZkWalWXqIMMJFKgjifihKJILFHfad_dhLJIEPLjce`iiCJLDDFdafghhONEHFFffh`bfIIJGLKfde\cfEKKEIIhhfcefMKGEIGbfdfheRINJNBcghngjMMLILFjbgmefNJGKLLcllfgeOHLHHMkfdifgONHRJMdf`lkbEDNHJIfbfafgLIGKHOifddceKLLQHJp_dgggWYh[QeXTdZVj[YjXShZVh[Uj_ViW]i[VhXRm[RkXZiSWmVTcTYnZYpVVjZTdYYcWVjXXg\]g[Uh[]gXYcXViTQhYVkWVjSVh[WiVYnV`fXYlTQj[ZqKKMKPFeZieinJIHGHLffeihfLIFOLGjgalgiKIEMJIgfhef_ILOIJPeilfjdKJJNRHdhbhheLEMEHHeifehlJKNKFSn_fgihIFJNFFf_edhdGIJHJMjlce]mGJLELJ`gj_igLLOIMIicflheFGKMKLfkedifIHILKFggbieeMOHLGRdjdin]HLJHRJ`i`jdg\XcR\kU[jZPg[[kOYjaUgX[f\UiVYfR\iVYkUXjZWa\YhWYgTUfVTjSZdY]iUXiRViVXk[[jWXgWWbWXeXZg_OgR[qOXjWZ`[YhVZfYV`XYkUXjY\oGCMOMMddic`cSQHGKGkfbkdgJIKHDBbcffhfGHCILLfeifihKOHIGGklfhjiNFHLOJcedckdJRNKHKlhjfheKOEJKHeimhgaQJJFJFfhfgckHDIGFIgbfkheJJJMJBfchdgnFFEBCKd_ahceKOQNKKlkehgfHEHENLbki_liQFLKKKjabaddKKJHHMifekdh\WkT\iRZe\VgYWiVZhYNlXRhZ\d]WpWZgT\k][fRVfUZiWYgY[kVSmX\bWXcV[l^UcZ[iS[kZVi[VbYZh[VhWZnW_m[ZnWXdZ]jYWiS\gTUe[\c[[fEGHKICgaibdcHOMLKEddchcdFCLOKG]gjgikNHNMEIafhb_kKOENQQegeijfEMHLKPjdgldhNNLEFKgocji`GKHILGhddhdgPJIMINbhdclcPLOGNOffogedLKKPILkbjlabFDLDLO`e_iceJLIJHJbf_dmfFKGDGMgfcbkgGCESFJgeeablGMDIKNbhgchcUX_XTcW[g\Tc]YkU[iZXlVUc\UdUVdWVfUXfXYiPVe[ReWWkV[cR\jZXjT[f[XaS\hWYgVXi]Xo^^lXXhUXf^ZfQXgTT`ZXqXWmXYgV]l^WhU[cZ\mGNHGENldceojHDHNQIdd_ibjDFKGMJbhi_lhMCGINEc_eg`dLPLIFGdgflgbOMJGCFicagghLOGMGLggifjiJHGHIJphicdeKFPHNBfgghggCHBLKIcdllfkDCHGHKqdfgfiPFKIKE`^hgf^IGEGLLfhdffhJIJHRLhnkahiQOMFGKhbeefgIFNPJNhhhchjU_o^_kWVeXXjQ`pXZjYWhUYhYUhXZdY[jWVg[]gVYiUUhZTdZThYXdXWiU\bWXkVZf[^gZUk\XdY\l[Rf]Tl_[lWThWXjWYiX^jXWf]YdVXf\TjYThJLHKDFijfdj_GLLFCOgcfi]jMCMDNKndfjddIJFLLJlekdi_KIHHIG^dddbfMIHOMMjefjdfKKIMIMjhibadLOFKGGehgjciMJLHFIdpdlggMGMKELhhlehiGNEELFf`fbgaLIJJJE]fcdg_GHFKJGcidhh_FJKMMNeeiej`LICMKJbdkcZcFJIGGNamdbihT[bU\gSZkXRgY[nWVh\UmN[fZZdXYjUUaaWgS[f][h[TgVThW]\VUfYYhVZiRWcTYhXUgUYj^\eVUi_Z`TSjXYnUUoYUaSOhX[hVUoRYhZWj[WfWUgIKOOHLgifgdcMOLLKH`hgdcjDPLRGJdgecjcHLHHKIbfelbiGIIKMPdkiiciJKILNNeikckaLLOKHGbiechcHHPOIEgfgheiMKIHLFecahffMEJKMFigkjhnJIIGJCfgiekdJCGGOLbhhefeHDJNOIceigdgILIEJMbfiedmMNGPDHikcdg_LLHLMKhkdgdjWZhX^h][lW[kVYhX\fRRfVXj^YjVZm]Qk][cWZiUUkT]hYTfZSoSThZZgWWfO[iYViXXlRYdW]dXVkURjWWlUWhYVk`WnQ]gXWfTWl\WfVTnZXfU\kGMFLGIhgickkJLGIFJgkiieeIKDMEHfdlfkjHKNIJHfefikfKMIFNGiclbikGOGDLLe^feeeDHPOIHgjhbgfONLNIOegicd`KJILCJfeilecHJLGMGighmeeLMFKHLkffg\iLKIHINfk]dgfDHNFGFdhh_kdHPJFHHceigaoGJJMILmfbgceKKIMIFiejdhgOSd]Rk\ZjVXiYZgVViRTgVW_WWkQWjZ\lTZgU]fUWe[YmYVlVVgX\fYXdTWiYZhVYeSWcVUfXUgRXeYNeYPgXXcYYe[XhVZh\ZfW[gYZgPXiXUlXVfKFGQNNkh`jjhCNOHJMfjfhfaGUKNNPhdf_eiCKMOGH`chmbkKHQAJKmlnfikLKIIFQd_gfglJIGJIKqgcmiiLMLOMOdfdiidLSNFJLfgjgbhJJHEFIb]jbdhBOGLHKff`afkHLKLMEgeeccbFSPJMG]`fkfcIGEIIGccgkenDKFIJLjdbegdMPEKMCgeajgdZZkZYdWX__WdRYhVWeUXfZXhY\jYWeWZiWScY\iSWiUYgUTkYUe[Zg]Wd\WiXUdW]e]YdYZeQYdZQhUSgYVdYRjZ^kYYhS]jWTmZTj^XiWVlbXh[WjMGFJMKjahdfgGIFKGHgdjdigFIGIIPekhb^hCLMKIIgedejdKFHEILgdheggLBFMJRedkhlhILGHHIidgdi]IKFMKNihebedKHTENHeifbgeCKFGLKemgdgfCEEQIIdiflilJKIIDHcdjgjiMMHMIHjmclicKKKIFJiihjcfKMKLJQ_fng`fEHKPLLigcfgeVWcUXgX]iXTdYUiTXh[WgYXnWVgZYjS`nXTiYPhSZm[Sm[Wj]WhV\a]UkSUf[SjV\gZWnWXoXZfYPhVSc\Yc^VgYTcU\kS\hZXiUUfWZd]VfZYgTUcNNPLKMiegm`aGMNILJgdffjnDLJMNMic`ljcNLBMGNdcaeidDQPLHF`hjbfeILQHMNeeajddJGFIOIha_leaJLDGKGiigefdJKIMSHgihediLLGLMIhm`hbaILJFEHfcalceHHJILFamfijhJEEMLL`_bbgcOHHMKGimbeb_LLMKCJdbbiemLDMNJFlbf`b`\\gSXiSThZXjTPiUXgZUmXZj\YbV^jZZfVVlY^j^Zd^YlYWiTTeVShY_nX[gYXfXSjWTgZVjZ]dXZmY[cV^g_UgSZi_YgSXk[\kXZiS^iTYi[]]Z]eDKKKFHgingd^NJJGMDffgkffMEIJMGigaaafKMMHNMhhbgbbIJJIGKcafkebOPIIKTfih`bbLJPIKJfngkkdLIJKJHkehlhjONPEQJ`dafabKKGIJJfei`dfIHHKNIege_geHLJHBDffhgdbFJFMEDe`lcfeGDCMNRahfidiMLOIOHl\fcfjMJPEGOg_gbkjV]e[ZhSW`VRlUOjYVo[XfNZkVShRXk]Yi[]gTUdUXiYXgY[k]Wg^YiW[gTXf[WhWYf\SgVZhZWeTWfYYkXUdXYoY^oT\l]XkVXh^WkXViZVjVUiWUbJKHKEKggdffjKKGMNHhgfbl_KINIJLhdhgidJIGKKOegjfffHGNKJFfjbcjkOHLGLIgkgefgHKLOCFbingfjBI?KHHgdjfgoHMGNMJilkffjEHLLPPghaegeJLGHDNb`ieieQLKJIMmebhjaHGLLGFh_hemiHIIGJMaekiccGDNJHEedldfjLIBOLIfccahhY[jXUj\ZlVUlVYgXWfR_iQUdUOj^WkZTlRVg\XhUXh[]kXWmYXn]ZhV\f[UhYXiYTdW^hUVh\VjYWeWVjR\kZ]jRXjVTiZWgVVh\Sg^Yi[UdRSi[WfKLKDHAgcdkkhKKHJQGdgiicfIFJHMKcfeddjIDGMQFeeagfgRIMMHHkhfbihQOMKJHgghjgdMOGKLLhffllaAKHHEKfdinkjILJNLJhdikehDMMGPJ`aiejaJMHLIKgnbijbJRN@IDgddcgdGIKGNDgekddaQLFIGOg_gifhJKKHKKfdcgi^HOMHOGcmee`cTXb\WfV[mW]m]YcZWiRWiUYnYVpQUiVPi[UmZ\cX]o\XiV\fXQc^XiQXoSPgVWdSTjX[dZVh[XgRXkVXbSYlWRgSWoYWlWYiZSj[P_U]hZZkVViZZiHNLNAM^gdfdeKKGAGLcgecjlJJMEGNidcgadIALMNEbcamceKLOFMKbgalciOHGJFMgcdialGIGPMOhflhhhMKIDQE^dmjdgJCIKNF^agfggIELKLNb^`mcgJMUHIHghckjhJIDLGHicdildNHKLFNlfgblfFMEHCOnddddhOFLDOJdkfkjlGJKIOHjk_ccdYWhVXj[UhUWc[ZhVVfS^tTTjZRaZQmVXhVXg\XhVVeX^lY^lYWdYWbT_iZYfZ\gZ\fYUjW\e^WeUZe^\jSXeRYpV[lUWiZTiX[bVVg[VrV[l[WeWZhLLGGOH`mccibGNGSJSffdedfMFGCOJffjgieJJCNDGhfilmkIQGJMIfek]jjJLGNUGkfedebEPJLKLachibdFLKJHKfcgdihHLJHGDbgjdggMLNMGK^efheiOGHKLKibijjgIKJDHJdceeffKMJKF@ehedbiHKNLRJihdfdbKGPGHJdfda^aOLKHIKaccjbjVbhX]k[Tl^XfT\iXTn[XmU[e]WlWYlUXe[VgW\dXWfUWiSYdX`eXWkVRbYYlVZd]XfY^eTTdXYgY\gTPiVWiZSeXWlVQlRUiTaiZVpZUlRViXUn]UiHHMJJJbjckddOKHHLQhebdfgHNGHLLeialnmJQJOIKh`el\gMKKOKCcegdfl@NMLJJggcicfIFLJFJakhmdhGGJKMIjiceclHMMIHKcbcgglDLFNLJkedbdfLNIGIIdecfdeEKLLHFabde`hEHGMPIeeeeobJGKHLFmg`hdbLHMHMKggeehhIRPFNJgclcfd_\cVYgWTiT[pW^iVWeXZkWTh^YhQWjU]fUVh[VbXZmT]jZUeU[i\^hX_dVWgXUlSUbSZjW[jVXi_ViZ\i\TgQXpYXiYSfWYeXVcVUk]ZgVSf]\iWXiJKGJINbjfdffIKHDLJlg_jdhRNFJDLhchiidHFFKJNgeakgfGFLGLLeagkcbNKHNILecgc`dNNQMPKehcidgGJMIHKiebaajJLNKLH`hfhbfQGJNIJ_idjfeKIHOMJiihffgLKHJLGfigefdMIDFKKdbecdfGKGHIOkicfiiDJGMLHmeneflHHOJLFlighddSYl[[jUTjY[gUZfSVeTVk`^g\XiVXb^VjVYdW[jR[dYZfWWi[]i_UnW[hXUi_YhXZgXYl[TfX[kW_h]]mYZcRVj\XlZ]cUUe^UeW[g[ZfPUd^VdYXeNMKHGCggcfqbDLIHLJihjf_kDNKEJMbfccdjLJJJKK`ic]hbJJHLIIcebfkiKFNMQCfejbenMCJOHLfadjjdNHKJFKe]ccccHBMJKIfebafiKOEIHNldiecfFOLNKBif^filFMKIILhhebkjHJMDLRgdmfgeKDFEMJj_dkc`GIJNOOhddajjJGLLKFgdihhe][l[ZiTReZ[iX^gRSgZZg[XfW[kTUh_TdYZfXZbXZk\Xc][f\[hPVeUXdY^d\VjX\f[UiX\cS]i^TiZ^hVZhU[aU]fWYlZUf\Xf[\oTVfYVlO[fWZiGOLHKFbegfcaDOKGNLedjglgHHHKKLhbechbHGHIOIaeihgmNJNFIGgkdkckDGMJJJgecefcLPDHIJfdfffkJEELIHaefdeiMLIEMOjjggfjIQMIJEdencifILCMQKfghdfhIKKLGHejg`bmKFGJOOeemckgJNLGEJhk]khkMKKKHJfdaahhJFMICOanhe^d]]iRWgZXiSVmS[pZSlRYg\\i^[fU`gYXfSXh[VcTXiZWjX^hXZlUVgQ\lXcl_]kS]iTXk[Yf[Uh[SiQUdXZh[XgZWh\VlTWbV]i\SeZ[kRZhXZgRTcFJNHGF`fdechFLHMGKgflgchGHJKPDejegkbJMHDGKglkajiPIHJOLlidclaIIGHJRfdficeDLLOFQieeebiHHLJHIdkidfkIPLLCMghhhdiJFGKKC_jfpaeHLOOGNbgghckJJIFLKhlcefiIMLDHCeehgfjLFHKPIegifgeHGLHLKi]cbeiSOOKIL_ifhbbVXiWYjTXcV[f^ZkX[lXVf_WfVRfYVeYZgYUkUWhWTo]RhTYdZZn\VkVXfRZaWZhSVj\]bZVkRXjVWe\SeWWoYUjYYhZTdWTj_\jYVdZSiX[hXVbWZlOGGLHSgadk`gEOHFDH]dmfebKHGOLGkfhgjhILIJPFbedjanOHKILLiimeheJKJKGIdbddeaIFGKNKdek`jaHJIPLJifcjkjFQIMNR`cjhe\LIASAHfgieceCFQHJPjfieciJOIIKIecgglfDLRHGI\eeahcDHLQNKdeidgiGHLJJHflk`ffJEJKHK^afgedY\kXVlZ[gUYf\[aZ]lVUk[XdSYeVZlQVlXWjTTh][h[WdRYkYXg\Xc]ViX\i\YfVZe[WeUXn[Xe_WhW]iVYeTW^\_dXSiY[cVVg`WhV[q\]d\Xl\ZbJHLJNDcfgeffNJKDAEg^gffcIMKJHKjfebfcEMHCHPfabhggILOLIEhkhbgjHLNPEDghefejBKFHEGffleggKOJKJJfifffiHMHLQKfbifidLPKIFJhhbbcbIKQKODkihihmMDDPJOedeggdLLGFCIfddffhMLNGLKbdhfbdOMJOGIiebhl]KFIESHfdcdglY]dXVceWiUVd\WgYTiWZgXZkV[eWXiOUg[VmRXjXYkUZlWPdUTiUajSWmZTlV`fZZfW\jXZn[ZiSXf[VjT[eXZgX\nRUj[VhW`gTSd]WoZYj[[eVVhIFHPQGgfchflLIAJMHih`egiKJIIJFhehdgfMLMIJIbfjicgMEKKMK`_mejjJFOJLLiiaaffMJIQONjcffbcKFLLIIhhgb`mHIDGGM]aedcdEKNKHNhbddfjHIJFHLj`hejhQKIGELhigaeeKMOKCF_cbgejNHMJLObfkcgfIFHGNKhbhfjdMOPGFEihgcjlXXlZ]gYWfWWjWXeT]e^[`VWhWVlX[fV]gTWlWVj[WgWag^WiQYhWWcSYfXWfU^dVWdU[kXck\Ul^WnUThUZdXQh\Wi\TdXYgU\dWXjVUoU[gVXgYOhJGIRPLgekdchGGOEJJgaeemiGMLJIIadikleLBIFMDbbgiclKGKJMKnjdiicGGALINdfiigbRMOPOKhhaicgGLHRKLcefeecMIGKGIdcecbgIEIKLKghdcheJLMNHIhabhdcMLMIIIg_dhcfJLHFSHl`femmMGGGHKcekk`cINIQKOcejh`eKLHPKOgfebii[WeWWh[UfZ[pZUdUXiXVgXZhUTmXWh\WiWZeY[lZYmZ]dT[gWUmTXcW`pVUnURiTSlVTiW\h^\n\XjXSd[PeTXdYWfUPhTWi\ZmSZmYTiVVlWTf_UjKNIGHGogejheLKNPIJejgiidJOMMIIcefajcKLHDMKejicf`IOGMEIilhil^DPRLJKfdffhhMLGOAJgdlbbdKMJLHHgagehcHHIGIEhhfeccIGFKJIcfdeghMHNFINnfeebfIGNGPMhdd_geKHLECLj[jefaGLHJJQibdbadNJLJIJfmlgh_JRGMNIedifkjXagVWeWXkSSeWZe]VgX\iXViYWhRVl]Xa^WqW[f]\d\bgTYgSTiS\jW]eZSgZVhZ]lZWc^^a[XjYWhX\gVZjZYm\YgZRfVYg`[i`Xg\[k\WfVXkTVcQMKFGHfbejffCIJHEJcdaficKELLIMcflfbjLIDDEOgcjkchDKPEJHffgihjMNHKIGmgf_eiIHOIIJejhfeePILEKLjghgjmKGLJLMgegbgcLJIFJHfhibikNKJPIEfgcbmfMHEIOH`eefceHMKMJC_hiif`HKOIHGii`jcaEHRSFHggdaedDJEDOMkfefaiYWbX]m[WiZYlVP`USj\XjXYfW\gX\kWYeXYhYY`UXfUWmWVfTZe[[j\XbXZcT\j]ZhY[hWYg`UcT\gYWiSXf\ZdUZl[WlPVeUZiYXj[VkU^dWTh]VnOKHM@GifndbeLPDKNHebiihgMJLMNLfha`lfFHJJGM`pblh`FJKIJKbfndchONHJKIgjhfelFQMJHPjim`feHJLLJEhhmifbSHKMLOcdgbdkKJHJJFibje^aKGPOQMkdkdfaJKJFMMfiicf`FKGKKCdkffd`ETIGJCklcgciGJOLIE`jhfjgHJJJSLgedc_dSReQ]lU_jOXeRWlZSfU\hUUaU[aYXkT[m`RhWXe[`mUVkXUlZ\g\VdXSl[Ri[WiVXhZUdYVjVSkY[gW\b^ZhXZeYUbYXjZZkT\qVTj[\mSYj\UhWWgIDJJI>ddclieLVGLHOjfhc`iPIHDRFcejfffMJKJFOdadfiaFKKFFKf`ckbjEOPHHLbhjggeNGPJIDdgj`fdFJGMAM__hefcFGJGIGgb_]ffMGFEMHife_diHLDNTNgbddg_GMKMMFahffcjLNILJGf`eghbEGCHSKcdlbffGGDGOOehhffjLIIMHGedjgfd]Zo[WfWYkZ^cXSdVVeS\g[T`V[fYTmZ\g\XfVXeTXjW[nTYeVY`Z[jZ^g\]jRWgRXkWWmVUh\ZhV\kRY`]ZfSWbZVbX\dW^iVYkTXbRSkY[lXYiZTgIJGJKKhihiikLHRNNMfbhee_OFFLLGfgghieDRIGMLdn^jfgKIKEIP]j^cieHEJIHEggjhkj@PJFLMabhdkgHELDEElleehjGRINBJdmebmdJFLKIIdcajiaFKRIIIgejihlIHTCEBgbj_feFNILHKdffdheGFLOEIhjhbfiKIFKJJkjcgefPMJHIKdjfbm\WXk\]mYXlXTfZZd\YcZ\jWUlYXgTQg\[f]Wd[]gTX_X]iUZf\WoWYeTYiUZgVXi[\iUViTWgXYl^[lT\mSafP^hUVlYWlUUfUZgTVaYXjWYeXYdZYhHQJGGLeccifjJFMKHIciehgeKIFIFMhdhgicJGHOCGhic_`gNMGOILeld^egKGIFIJgl_hhbJJFMQLijficgLOIILJficigeFHJMCLgbighcFMOKIH`ifjcjHLOHMJcghdedGIMHNIdjkdhbIILFHHfbapgaMECPNGbhmhhbDKNJJOcjidffLGIJJJgedjdeUTjXXjWZnYWnZRmY[dUVjTVkVXeRXhS[k[VdXYgVUeXVnWZfWUfSQmTYhVZfYWk[XlZ]hSYiWWgT^eTSeX]jUTdX[f]_iQ\hZ[eXYeZXg^YnW\eX\aLINKJFpcedegENILCHeedggcCLINMJaecj`iEHEHHKdhlgbeJINNQL]fhcdiJFH?JFfbcdobFHNMLIfcecacQKGJHNfdhgdcJDGMMNddedjeOHKPGHd`edmdCMMJKLdfflkgEMJNJKhcdnciLMOEMCfgijceIHGHNOilfbdgMNGMHLikdggeJLDHRLd`chhhZVmTZgR[gZ\iVWh][m[Uk[XjWTh[W`U\i\UgUUjXViTWcSSd]]lVZdVYcYZaPWhXTjXUnYZnVWbWYqZYdURcXYeWUjZVfTVpX[j]We[[f\Xh^ZiWYlKGKJKI^`e^amLHKBKMgaiddgIQIQKFffkjodHRGKOFechgfhGILQJJjfjgjgGGKQPIobciaiKLFKMJifgeaeLGCENIcjeadcIGJLHIeicijeGIDHFIehfgfgFLNNEK`iedceJGJKLJfnigahLAIKJJekgeemGHKKKOjgffejFFHGGN^haedcEJ@CINlecehiUZh\WgUSiZ\iVUdUYhPXgTXjTSgYWmXTkVZh\UjYUj`YeW\i]VlRWgV\fY^kWUaY[lY`kPUkW[qU`hSXkV]eW[gVXj^]nXRhWUfXXkU\h[\d^Ui\[cKNJJJPdcbdegJDDLMEi]nh`hJHIIJGdhhadkLPEFBCebbdeiLDOIFJeakddhPLGLNKhdf`cbJOBEGJjccjghMGKHGJhbchghIGML@MchlecgJLEKMLhjcjgcIKKOKHneciecFNFJHIcghjebEJAOJJadchehLCINHJfbnfhdONNMLOgfic]iKHIGGKfifhhdRVgV`fZUjT[iWTnV]`T^nX\jWXdSXkYTkX[gW\mTTkYXe\YiYViX[iSVg\Vl\[pXYlY\h]Ya\WeWWlYXhUVfWTg\ZhYWd[`jZadZWgRXiRWfTZnZ\kJLOIIE_ciggkDOJMOGcgfdfdJIPFLJlcdldeIGNOIGahdh^eLK@KJJeegh[fMINGQMepklbfLNJFNIhefahdDKJMMFeffbfiNOMAIH\kifghIOPMHKiidiihIJCJHIeeffdfJLLIGDbgcleeIHHJEKfcjgjdFFDCPHgdek`cJGLOMMeicbeeNGNGFDfagfe_VZbZXfYZhU[fY[m^\iWYjbZe]SlTTfWSjX]eRZg[PdX_dQVm^SfRUeZ\pW[iX_j]YkZXfWXgWVkWXg]VmU]jVZlUWiWWhY[mWbg^XcVWlQVhZYkWWlPKKGQKh`hneeOIMQFGhffefgHIKFLBhfbkbmGNJPINe`ghglGEKHJJcjflgjIHHGLJbac`caLFHJJKihejgdOFLNJKfhgfh_KIQKHLebehjjKIKNJNcfihgdDHGIOGifbfibFIMHKLfhjegbHJMHEMn]bfhcKNIMJGddkjgaHICJKEedlhifFMHCMIfhegjeWXjWXfXZeWSfXZdXUiYZgSVcVXlVUiQ_c\[kX[g[VeYVjUYeX_dTSg^VkWVo\ReYZgYZg[Uk[YgXPiSQkUYhRUgZXdVXdVVa^[f[TmWXfXYhU[jX\eNIOHIKjkdcijLINJKLd^ghghKNJOJMdggfkfNKNGIMcghgghIKHHEJ`fgbfgIGJKMQ_ggdgmJONHBNk`edgfNHQDKSfhdqieDKLCHL^eaagjNHLDELeb`en_FNDHJNflffhgEGIKFHcgehgcIFJMGDhefhgiHBHIIKejdfemGGIMJIa_eelgKMGFIOidbijbkcieedLLMIGQlebkffMKJQDLcfeg^hRIMLKHhgkid\OLKHSOfehkhiKKFJJJegdeanGFHIFAljehb`KLHJ?Jjggh_bFKHCMIim`bjkKKLLFMiecddhMJIDIGdggrcdFIINCMhddgheIJFKLJbffgeiNMKNJIafjcibKPJFKIid`dhjKJLIHKjdhdcgEGFHGRhfa^hdNIEHEEhdhdedHHOJCPjjfedfLJGGPPbdfhfgKNENKLaeehhhENJMJHohidejLPNFENheedleEMJKIJ_hdegjBJLMGKgidedjNIIKGJiiddfagfaedeGOGMKOfff`neIFIOGLjie`ghIIPEHH`dcj`aKECHFGehdehfLHLNETeeehbfHODLIHfefgjePAPNOKgckbcfKKFILNigeddfLHQGMIeekehfMLPHGPjfegjdOJIICKadcghfKKPLOJgdhchdINJMIDkedibdNHNIIJdjjfhhPENMIJejbhjhHICGNG`eahciJEGHGNbgdhaaLOEIHGifaekdHGKHMGah[cggHILVGIdhfhleIKQIPN\ccgkfKQKQGOd^cdfiLLGPNJdfedfdLHLKKLbodhfePNILLOifebgiehfebjSLFGKLk^lgfgIINDJL`fkghhKKGIPFebdcbgGLPBICfggjg`OGJKGJk``eebBMKFLJgbeh`cMQLJFIehenk_FJMK@EkhoihkHHFKLMkhjechNOIHIKfegegdEIQGMOdg^hkgCHGJKIechggdLIKIHF_ahq`cJVIFKQ\bjbfdMEKKLKg`echeKNJPMEdjdjdfNEJHKPhaidgjIMKGIEjgibibKJHKJGcbkgehGFKOKKlaqbfaFISGHKbei_eeHJDIHGjmickhGLHLMNbffbghEHFFFOdeiik_MDHIHQejefhhh`hghfKFNFOMfeiebgFHPMHJdfahfdHSHHHHkhggb^OLKKKJe^hfigILKHIIedipfjC?HIGEcdgebeOGJMGHpjdgfgLIBGKEekgdfjDFHIJHffbdbgKLGHBJ`gjhhgKMNQIMiggbjcHGLGLLfehjdbHGIIBOce__bgMDKOIMgcidgeIKODFJieehlcDIMFNMicahghE@NMIJhiedciJ>KHFHbddhb`HEMIDGff`fgiNJEILGjcbifgIJHPLJhidggdGIIICJhfliedLIDJIIhgmcfgHHPEKDg_bjkfAMKFIFfffid_bbeefkJFIGILbhlklfEQJKIGhaahecLOIJLMjhdhf`NLOJMJgifhfjLDPKHHmfhhdlQGNEIJfhggfgHQJNJJebmgfdNIHHOKedjgeiMGNNIFjeeeeiFLNNMKefclfcMOKIFLedhbi^HEIMFOddidkeJGNJHGdfdifdLOCKNJiaciffLKLHINdaeilgHLKNLMhgceljMKJKINecakccKPLILGeffihlMIKGHIjdacbeIFGIKLkehfbdRIPMPIiebbhaKGKEMIaafaghHOOKLLejd^fgMFOGLLgjdmheSJEOOHcjfcefikdkahJKIHKN_febbhLLCEHIlegilgKPIDHIkgjffdFLKLHIghmciiIJJOSKeiheiiIMCFIKakegfiHLGELKi`gdfeIHNDDKmccbcjLMKKHGhnejdfPJLHQFheggkiNKGNOLieaidlLJHJGIlelfhcIIEPLJbfccfmDLH@EJfclhdaKHNGNHgehjdcQMQMKOdeehceGINNISdhe_bjETJKNJddchehEIQKJNgkbichROGKLHgbiifhRIDKIGiihkdeLAAKIJcgjdheJJOLLK_iffdaOPODLFeddcdiPMJJIJdeiecfffehfcLHMMLKaefhbeEKJJPLedeiidJILKHGka`\mdMLMNHJihccagHEHKKIghbcihEHOMJMkkabdfIKONMJlhgf`mJMRIFMgcifc^GKFMRKgfifjkMGLIKMdgkcehIMGEKJgijee`GKKEMJjeib`cLKDKLPihag_eIGGJLHghfledCNLIKJifgfc_LFKLQHgiddhmNMGLNFfeh`ifICCHLKi`gjahHLJEFNfjgiegIMHNPFehljf`MHKKENihhgadMIJKJKhfbeidLKGAJGdicgfgQCMJIHffckcfFKKNMHlfklebhkgjhiOIEJGFeh`aicINNKLAhgaghfMMJIFNdgkibfHEGLKIgbceieIKOFLKfg_febMJIMGHiimdaaFJIHGHejhkiiNKONPKcnehedLFIOJMhgfhchFHHFCKhhngidLFQGIL^jcgigMHLCOHcfldfeGFLLGKhgefgbJMHNIFebhafeIKKHMIijgiahEILAGGcfhbd`HCELMGgcjl^cHHOOJLaeefgaFQDJMLfadamgMKINMLhhegfeLQCOINbejfgbFOKJEGbffddfNEENEIfl_\fjJGKCMOeibkdcGDLQEIhdagifbe_fjjJKHJHKdghfbhIHLGMLddfci_KIFLHLeehiifOIEDEG`gffgfIIJFNOfnci`hGMJMLLekghkePNJENIffih`dKKMLPHkgghehILGNEHfgcegiNHJIEIjbpilgBKOHNMihhhjgLKKGDGbahejpMHKIKQljgliiFHKIHCcfgbflKCIJNKkgjjkgLWFKLHieigciQMKDKJc`hihnDKJOJGfgdcgiILHIKMkfhmieKECGHFjeffebQCJLIJggejhkJCDHLEdjgdffIIHKOObnfaagKHGIKLh^dggiEOFIHHciigbdfgdeofIBGOMFigcideJKIKJKgdafjgKHFFGIafahf`HKKMIJehdegeFOLGQGcehkkhJLGHLKgcgaifHHSTHO\jfgcbKILNJLggdghfIEFOMKgfhiegMEGHFIcehbfkKFHNIHidbhfdLNNJLLalddccNJHDKJcf`hbhJCFHMLhled`cLGGMBOj`hfieJOHKLJihi`cgNOJHFDdhfaffHOLNJGjjdbidFJLHJMiahlifKEHHQJcljae`NBPGGQhgicieLKOFELnhfhbfDJMPHMkce`chCILOBKd^chfhILGGJDjecccfeibfadOJMJFGbggpliGJGRHNbibdgfJJGJJGhgdjd`NIOKGNhifkieEJJGIOdjccieKMPFLKgledh_KGKHLIdhiabeINOLNIag`lgjHEILIHfekb_fKEJLKKdaieakMASKEMgjf`eeKILFHHg`fn`jJMJKKLbflkccINMHBJ`jkhhhPNOFHJ_effoeIJIENJgfcaehJLGIKJgkefdhKHGFIKdffnjnJKQKLHdiddagJLGFNJibb]giNPDFHGecaffcJFIIHJbachccQIIGOLgkb`jgHMJQFKiieeehIJMJKJf^cgddfncc`hJGIMMKjidigiKQFKFRdefflfKNOGKFhkdejgMHIIOEdkfbgeJLMEKOafbhceILFEKOdggffdINKNHJdaiegaIJIMLJgddeceJNIRHJfdf`jdJDLFOFdhj_`lKEILIOdgjkghIJHKMGbfmgffDHOCPFmokfhdHK?LIFehcgafFMFLCKjcfchiNONGJLgamof]PIRFLMaehhg]BKOEKMcagdfeJKHJHGgchfjhCJLJJNhafifbMLNKJMblggiiCMJGMMgdfcndMPGHBIbgeffdJJHIHFf`hfgjMHKNIKgbgeeghceecgIHMJFJegnhkeLLJKHLclYafgJDKGKIeabdbgEKLGGIikmfhgJFINOHamfhe`KGIHIRk_addiOGLICNlchdfdIJHKFMc`iediJQKEHHelolghKBOQHJdecbj_MFICLGncghccFLKNEGfdgjfcJGHPLPefbghhFJMHLHfdacgeJHMIKHjfgngaHKFEJEjgejdbMJINJLgjhdkePFJBLOehekggNELJNJhfcdeaJHPIJJh``kccNKGMFPegfmcfQCHKILjbdkm]LMHGFIbhdhaiLMKRMJkegldfKKINQIadabcjghfjekMKEFKFeekdfdGLMEORghcegfOGILJIfg`oibGFKDRHamfheeQCKGIJ`hghdiHMOLEJcmgbakGKIJIJkchhdbGLKNKJfgfhcjOJLFJEifjjdiORJLHLhkffheQBDHLJgahhliHGFHJNlfhebhHDGOFOafhecfPLKLNOeccfefHSHOGGbbacehDLJJCLhjejfcLMKJIL`gbdgjJGSKAJddjmfaMJIKFKgjmdgcJNLIPMjfkfifJEMLHJhh_kcmNKKKIOddeajbOMQHIHice^fgQGMLMFZdigkmHIODAKgkifd`hdeg_fHQJNGEieajh`IQJEGOkhaicdHNLLIHjdeheiLLRHQFc]dchjRHNID;e_ichdLGKPKEcgibc`PKKHQLfjheefOEDLNOhaigc`EJFKILiceidjLMHMIKhdf^dhFCEILLagbjgdHJHNKHhagedfKEKUMHglblemGNHNMKcjgbheJFKMGM`fgcgaPKNGBJkejggjHINLHFkZiebgLRKAGMdffkgeHNHKKMigmiccHOFPKHcfifhgOHJFIFaeh^baKLKIGKcegej^ENHHHJfgim_fGKGJKJghcfiiMGHMJKeigbgeehgdbdJFHRHJbegg`fGNJPKFidffbjKFFLNKgejhcdCNTJKMencckiLJJKKHildcfoGOHGNIfijgkdHLLDILelagc`IJIHMFdajalcJPGOFHhgggk`HMEHROhfecccFKKGJEgefgjgHKKLMGbhbhojEGKILKghajacBJKIFBhbegfhOMGJIGheghmdLROKHKde`e_jLIJKIKehcflcGMKKKIdhghhnJOKRMGkdicggOBDNMHf`edigINHMILekemicIOOFKLnieifcJIIJKGhahhgaHKLMEJjbbeeeNKDMJMfkgdbif`ik_hLPNHLMakhiciJIJKEJgalohfGFFMGKeijihjPGKHJIfib]gjIORKILiah_bgKFJOELjbjhefJJIHMPekcbhgLGINOKg]dklcBLFIHIcigbanLKDRGKgdfe_aHHKPIRege`ffGMKIGKccdjefILIMIMedgfdkHHIOENheed_cEEHLGIcfgkhhOMLLMGcg`eegLOBKKOdhecgjIKNJIKghjhbaJPJIKLjbhgijBNKHINaihmcdMIKARD`hgc^hKGJHFMffbdedKJIJKNbjiidgQFMIOKiddlbdIFLFJI^gaf^digjlhfIMFGJQbgcigfMIDRIKhcddhhJFGEEHgh`iglMEKKKHkgd`eaEPJNNMdbegeeJEMFJGjdceibEHL@MReje`diFIHLRKaleegiKLJFLMc`dgkg?HJKEIfiilceHLQKJGbmfkieKGLJLOdigdgkJNKOIIh^dlcmOHGLMQkdidihOJMFGLfindbbHNKILJgfaifnJHJHJIgceecfLMKJMIh`bdjeKFETOQfdged]KBHEQFehegidLJEKFNfgicckLLCJGH``dhdfJOHKSJibbepdOHFCJNcebdidFLKJQKjbfkijaell[_OMO@JMjcjidlNMHKJPocmhddOKHIIJlde[hjQHIIFJcegifoKLLJMKadk`lgKOKHBHbifcjiRKFKMMahhh`dJIMICBhcfjdfEFLNHIgefehdHEGEJNaccheeGIIGOLegnhdfNLIJFIeekfjfENHJNOgkdhcjHLFOPIfceaifNJIGLJbaiffdHJKFSM_fjdahHJPJOG_eehh_FHGHIKaccjeaLMDFLJhlhjdkGKCIMGd^eafdHIIJINj]kegcLLHFLLc^bgkcHFKGPLeejeefNOIFGIh]hggaJHGLNKhjfdkdegecjfHHLMKNflibfgJFLJEEeifgieJJMHKGfjchfgLJLPHFigmdidHHGGIIficfciGIGNFFeecjd_IEHHGHehodejPMIQJNdbkccfGLJIHOkjblflLHDHNHlahfagIICFHIcmegejLMEKJLdfcegdGIKKFHbbnjieMONMGRiigge`PSLLJMffh`keLLPPFGg`hfciGGJMIIge`ihjJLDECNdkgdfcHKLHENbiac_hKUPJCIggfbemHIFHNKdeidceANGMJNdoheg_FCIRKEaghekgQMQALMkhggghODHEHKgghhefbdfg`jJEILJIcgfgejDJDCJMehejdhKDNHFHieicg`IOHKDPehdbeeFIFH@GggeglgJJKLBQihdfckGDIGJJcaeaegHKHPDFjbhefaHIBJHBfeajebGKHLEKghccbfCTINIOeiigagJIILCLkdjdeeJGHIFJicfcbfIMLJGOachgheLNCLMFbghf`gIIMCJHhekgd`IJOKJGfcagdaMNKDGGfrifcaGJILKFhfkedeNLNMKReeibgiGCENRGabkhhcLGLGEHggdi`_LIJHKKjcaeeeBKOKNLggighfGKHLBPjkgbdbgff`a^OLJIDIdci_fiME@OOIegifegKQJGPOkcdaejMJKLIFdlcbheIJIDMKliddc^LHMJJOclemjdPKKIJHeiijjfMILLKGblcdgeKOEJLEikfheiHJHGNJi`bcmjRHLKILfh`bclMGLHFGpffjgbQRMGJJbofdeeAJNKLJ`hhbbdEAIHJNcafhkiKJDLMJeghhgaHDMSGIgdlgmnLGOIGIjceieiNHFFNLfejdogENKJINdkciaiGIMGLJkigeckIFGCGHgii`dhKJGLJIfegjfdJILLPM`cbgngHOLGGOi_chafc`ddg`KIDNHKkgigdgDLMKHFcealcfHJBFJJgdigffNJOJKJggdiohJGGGKHkdccfeMGKMIDgigf_kIFIJJGnjihebENJOBNgdidehJKKMGCc^mdfgGHKJMIda`ggdNALFIIcegnfhMGLHMHjcdiiiQMJMGMgeci_eEIHGHKmledhcEMHOKEghfaal@GMPLJgjdjggKKGOHI^`hffeLHEDGKkhdaihJLLLNEddbmggMIMILLjacccgMINMHLkd^hghLJJGQOecgkfcMKGIJFgjjjifLNJLHJdbgn`dKGJMDJhhlgjdcddiifGJIIDOhpofneTJDJMPilgagcMCGFJNeadejfO@PRHSaiadhgKIDDGGd`fhdkKMGKEC`egmgeNJJJMPafdfneAMHGRQjgckegIKCFEBbdefdjCHIGOJjheiabIBHIDFanjhgkJNMQNHhjhngeMNJLJKgeiglgJFRIHIffldedLDMIEOahfd`cMJHMJJcadgegIIJKBJedijjhLJMHJKebfddhNJFIIFdfdgahHJJHNDghefbfKHJIFJcickffGKFEKCjdkglaHKHJILk^hblaGLILKG`jeeeeGJKFDLidedgfdcggdg?HKCHKjgbieiEDDLNKgegbjiMJMMSNccihhfGJEKRLccnhdhIFJLOFke_iihMGLDHRlghfhgGICGIKn`mddfRFILMKfibkdgGHNLIMq]_f`iGJGQODhekgcdJPJHIMeliffeBNOIKEefffjhMHHJDEgffj^gIELOEJifdi`fHJEJNKadcaihIOMHJIfjkcm`IRLNJLdkedamEFLJPLgchackKFHIKKi\i_dfNHEGKRbdcjheKOIFJFgieijlILMMMLiihhgfDJJHHNe^dfjgLHHELJcfjiijKJJLDKfcdjefkcfedeLIMLFJeb`igjPMKNJIjhdebmIHHHJJi]glfdQHLKJGgglaahE@INDEkcceleMIFKDM`f^fgcQJLEHKihaabjDFJJJGgfegeeNLJJOE_f`bggIGEGGJiebgjgHIIFMImjdodcDJKIJKcfekhfFIGIKMjdgfimNMKLCKefiqgbIMLKLGk_ecdgJMQLGJcceicgGMNEMGgfibmgHNOLHGckffejIMDGKGm_ghhfJVKHAPflfjkdBNQEHJehfhcaPKKFLJhfjkeeMEHICPeebhdbKOEJRIdkgilhKPEFIHe``hegefaljaHKIJKDihcefeJEJKKLdfifgfLFJMGLdebcjaJEQLGFeglkcgMHHMEJfef`idQQHQOGejce]aFHGKKIaghfkdMKOPFDjggecjLHJKEHhfagmhEHHGGHfbigmiMLJFLJdggdkdJNHILIdbgeiiJMHOHJedifciJLKHDIcjeknjRGHGEFicehekNLPLKNjaji^mKOFKHGgafhcbLMMHIOiggfhhJKEJPKaefkmfIKFOFMdcglbgHNEFIFiafdidIPLNOLg``egjGIQFIJdk`e`dOCDJKHheefjbMKIHKMcifigeghaf^gHJMMOMecodehGKKHFJgcffcgEMHNJJaibnhgJLLKMJla`hfaFHNLDFfbddfhHHKPKIifahlbMFJJIJhdeegdMKHFIMhfmkhkIIKDJHkhkekgLKFMHLfcegelNJIOJNa_iiefLLJJKNi]gejhHJBJFJdjkecjEIIKJGiggkmgIIJFHHhi]adbJDIKKIgiecdgKDEEPKgb_mh^PKJKMCgbeeedKIKMGIciijjfGGNJMHemiadgNMMNLMcbdjkbIJLKOKeejeheFCIGMIchemdfGOKIJCjfjckdJQHJIJgfhekhbdei_jCHGIMMfecjdoEHLPILdg_hdgJGEGJLjimiliKDMJIFjfecfhLJKJINfdlcdfIJMMEPbchcbiLKONHHgegigaPJKEJFldafcfGDIIGLiffgigFLRLKHahhhgjJDJKMLhhgbeiPAIIMCdgc`leJLQHIIiikebdCKCKFKkfffdgIKGLKGfaabgeJKIIHQchelbfKHQKKDgbhgfdGHOGIKaejghhJBMLBIkbikfeFLKLJJdjejidFNKINCheiddhKELLDGbcdlbcINIMNIgigkgkFKBEHIeha`igMMKHLGaenckeldbdehGKRJLScfegceLJCNKPcgcidjJCFLMMhdfffiGINJLHfjkfdkCILRNJffceg`G@MJDEclhbd`GDPLNLcihd`fFICDMLfegcikHEJDQJggdcbmJNOIHIgciechOGIILMecdilgGSNGEGpjbcebLFILIMdjddagLJOLKDegbkgkFPOJIObejfcbHNTGFLeeekicLFNCHMlh_eihKHCHJHcgegjcMFMKLLg`lggfKIEFPLbkgbcdNMIIGJbifikgM?GKGNee^hdjLJMIGJejcbkiIJDPHBehhggeJISJJCfhhafkeehfddDKLLGKb`hbaeIONQKDagagjhDNPNRGeijkedIGJIMHicjjfeKLFLCFbgc^jdIKKLEKiikajaFKRNIJjbedjhKNIGMDgf`gckMMMJNLhjm`daFLGIHMlfdde`FKKKKGfbg_hgIKNJQNfebbgfKPKKIFdfihbfMEIEHNgnbie`KKINIMfdgjkjDEINCJbijekiIORJKKieejfkKPOFLIdijhjlKLLOGJbdgeceNQKHKHghmcfcNGOPDNnffmefGLOGMLlfcgheGLEFJEh`ehkcKNGKNNfgdhhdSLGJLFciffjeabfeecDILKLTbdg^ifUJJJIHjgge_dBHKIJPhjeeakNJLKOLfb]^ejHILPBJdie`^`IFEQEIjf_ffkGEIFKLffbagkMSGCJKc_k_hiOJMIMOf`h[kdHNMLHMgechckDFKDQEdegkddOJMJHHbcgfifKGDNPIiccgihNJIJGI`bid^bMJJLNIgmhdcdNCLILK`d_eciCKGHDPefn`fcIILMJNea`iehMGOMPLbhfaieKPOIMNgjhdkeHIDNFDg^eiggIGKMJM]c]dgbHJGIMJjhdfidHNMLHIggibibGHHNNQdgk`imjcfgdbNGNFGB]mdeiaJNMOJEfhbefnHGIHJHbd_lkfKLKGGMegeiegLCMOHDgcblfbEKKKFHfefefgLOJCOEgjhkfnLDMINHiaefjcKNDOJKmfijkjHKEFIIdclahbKGDCNNeegahqHDHJIPhdgdckIHOINAhbeil^OIHNJHeedjlcHJGJKJcgaeefMIFKJMlkfbgeGENFNNcgfadfMGINIHahccdcTHMEMKencb\^GJMJGGldlfeeLMILED`ddhedIEFQLEbg^^ddMFELGJ_elaffJIMHGKg`ieifFILNILkgkhcbcljcfmGJIMCKgjggcgHPKJKJehfciiNIMOLKf`bfjhHKJGJMbefbchRJHPKCd_ekmrMIHIFGgggeahJMKGMMeihdgcOHMPJLk_nhbgRJONHKlcfddeCHDGHNbiec`gJMHCLOfghgofLMLDKIcidhdhOGGMGNgcdkigKNHKLOeegeehHIKKIJbddbknIJJIHMhbgchcKHIKLEdc`geeGPGAIKbf^efcFFHNJHdidcifOIILKJcdcdjcLLENKKgjgddcGGKNINji`]jhEGKJFJaehgdhQIJEMDeih[c^IERNGIfjkhb[abiajiJMHNJHc_ehedPTENJJceghddLOILMKcffbffHPKGNIbbjbghHMNJJLfkifgeLGJFRKfh`k`hIMLKNIgedbglGHHKCKcbgggjENLSOL_gkifbJEGIKHffghheKHFHJCigabc^DLCROPhjkclcIAIDRKidihehIECDLQddkegfAEKJIEfebegnNGMDBGmidg_eGEIGKEghihhjONNEIOdijkdgJLCJNJjkgddbHIMHHJekfkf]IFJGMIenedeiKJNHMMgdfj\lGMLLLHlfieejGJGDNJ_fnjegIKJKHMb``dfhi``hlhJNPNKIddbgjeMLJJOGdechheLDJSNFidhiamEHMLKIigejldIFFKNEegdihfNKNLIPdgecajONCLKLghhjgdBKCHJJclajefJLDLJJffjcchIM@IJQjcjcgeEMLIGGfjdfebIHNKOJgkhfhgNHHGNLehmifcLTNIENceneepPBMIKHgheiibPKMOJScbemliGIIJFJdhcdghJKJHIGhgeceeNIKHLIc_eejbHFMKILgdfhilKJJGILeebhjfKKJIMRjgebjeLHAQFLj`gfalHLJQGIgifjjgEGDHMPgieei`ecghgkJNKCJGe^eebeMJLGPGbghkiiEKHBOFhieckfKJKLKNfachcgMHJFFLgbededHRHEINeheekgHMEEIIfbheegINGKIBcdhaddEHMMFGc^ncgdIEFIHLdghbjeRHMMEDaifibiJLLJOEejbifgBGLFML\fbb`gNSOHDNifabekOGDJMGfi`lkfKLGMJGfediiiHLIPFNd`hacfKJKKDNkdheceCHLNLKdimglfIMJIHJf`hlghLMMIFLgdehkdGJGHGNggkqhiGLHEKHkeecefLGGFHIedicgfKJHJHJjikcjhhelcgaIKKKNF`jaeniIMGMIHcdgliiJPJOFLbee`gfDJJEHNeefebfCKIEEKdddgieCGGLNKcidbemJHLGNLaeecgePKMMKMdjijddNJSLFLg_d^obGIGNIEigaiacOHJGICeciecdCKDFKImagldbMPGMLJieheebJJGGIOhhjhlkLJJJGEgahlfcHLJIKFbgdhdfINIJFKeg_hfgKNGHKEn_hdhkPHJGEJdbedbgLKHGBLicabkeIJJIILibffgnLMJLNNcggbedMJQLIKfcgagdJHPHMJjdbhjh=POJGL`ehkeeafdfchJHLLIIihemdbHKDPMGgbfek`HDHIJNcdkfcfFGHEPIgefcgeGMOLLIfhfjkgKGHHIGggekgfKHMGJQgbbj`lNHKHGKdhgdffIINHJMgebe_eJNLMLKadefbaKIJIIFigfldiJJMJJFggebifNJSFLJgehifcMMFKOLdggbeeINDGHNfeekmgGIDMINdd_gj_FJNPPKachfcfJQILKMdkkhbbIJGJEIag^deaHINLIMfiegeiPOOJOIfciafhFLFIKOmc`dgfFGKJQFdqbjdfNHIJJPkdjaddHKKGKHhgbcifgekgdgFIIGGMcebjchLLHCGIabgfigNKIKMMhdbiicJGJQIIfdgahcJRNKILiqmkckIKIILKhdceegPJIRPMi`eff`KPOKLJ_hianiLOGJEMhnie_eIJHIJHcea^fcEJJNHJeda``bGHDKKFcdhjhhNLKLMKidbfhmIGDGIIgfdndeFHKDIGfhfidgGEFILPghcldfPMQHKFgdjh`eGJMFILcediibNOIKLLmfegf`MKGGEKgfiebfONJPGHem\gfcKCKGGKfdfdjgKOPEJFhddejcKIIJPIggaehgJGILHMgkafabmhgbfhNCJFQOfekkeiKKEQJFakgifaIGFJHKfdcejjNGGKJLgagkffJELKMHdbefhcGFHMMJjgdhbdKJHIFGohijahGEHJNNfj_fhnEBIILIcdgn\bIHEHHJhehcdgILMHQLdbefhgLEHJMIgcjfaeIJQFNFfbfjliIMEIHCebjcjeNLOGFJnjfjfgNKJJNNkhciecJHFJGMgbggbiIILCHLgkhfjeMAENNLj`hadcNGMLKKjghh`lLJLGIFfjbchdSGNJLMmjhfiiJGGEKNhebgpkJOJJJEldfghcHIGGMIhegdkdhlkddgKNILIHkkhgelGNHLKIegedkcJFFHRKiiccfiKFJEKEc`cdieIHJIFIh`_ifcEINHKRhebjieMLPMJMebedjfLGMHELgklfa_JEOLFCkjjkhdKJHJ@Fe^gdokMICFIM_ejhceKNHIIFdhedccMKKKJLdebjifLLMLJJihgjcfFNLJII]ihhceHJHGPHggjjehMKCDGPiefgfhGHIFFGbijhbgJENKLCcmclhdGGHBOSgfdedjGIOOHDlcefidIHFMHJdimdffOHNKMHceieikEFHHLFcefff`HLKKFH`echejmggbd^HRLNIIfdhha_IIELOLagciggMLSEJMi]jdblIMLLNKjfckfiEAJKOFcgjghiQOIDDIcfe^ihGEOKIGdkcfeeFNJMFImfdadhHHNOJSed`bcnFJJLBIbe_debJKMFEJfd`fjcLFLEMJjdabbgHLIHHIhjdfikGFHNHMehgedfRFMIEJibbhajNHJNMCafjkgfGLJQQMcfjghdBLPIKDknkbfgKHLKFGlghmdjNGIKEDdkek`eKNMNLKkidihgLIIDIO]ehh`fKNJHLJbfgfdfJLFHLIcbacfhJKLJEJfmfmeaeefengIJJNJMcgfgbdELNJEIj`efdgKKMNDFefgbblJKPDKIfkfabbNHFIELfgjei`MPGMFJhdbffgJDNLEJjmedjfJEFKPKeebbilIGDINDejkdghKJKKIIenfjckNKSMPG^ifdbhMNJIEGkbfddbILIKHGifehidJIOEGJ]ahjleLJGKJNeagdfgDDKMHJhdfdifGKGIFIihhcffIIEPGJgbdgfhFJGJHHhjfgcdHKPDNOheiaagHMGDILaffgigHFLIMNddjgbeINEHMMgdc]hgJFDIHNnaciiiIHHEHGjkgaedjcgfidPKIIHNiephikNLGGMJejhkecJMFJLKh^hicgJJVIFGdfgdnhJIKGIHicbejgHJGGKHcefhdgKPJBKFggb^hcNEEEKOgbhafkJEJKDLf^hbdjLHLQOHlebc_dIPIGKJjbibdiHLHMKLlbigbfKFHNIEnldgegLRMQKHge]kclEHPGJObigcfhPRKHKKbacffiIJNFDOicjgdlDGJMJMbekeddJIBDOOfichidIKNHLJdjkbgeFJJHEMjf_hlfDFJIIJhkhedaOIJEKJchneehHIOIKGbefbdgKPGFKIhc`ldhkdaghhDIRFOEdbjihcLLPFILebemijLJIIIIbdfcklGFBJGIagbgeiHLHFMJlfemcbKEJDOLgdakheFJHIEOgmgfheMMOJIOedjeijGJJJIOfgfdgiFLOMOJddfnfcONLLHFfeaoecIKJOJOffgfc`DHHIJM`chcgcEGHEIGjagdchLFEEGMcfafjhILGDGDhifgedLFDLGQeahbbjMOPOMIckjebgONGEKHekhjcfNLNNKIcbddfnJHKMHKjceighJQIJLHlgf`lkLNOJFMae_bfcJEJOHIbd`ed_MPJJDMdnlhkfbfdhfbIISJIP`dhlagIIDJLMdfgcbgMOLJKEd_d`hnIGKGLEklebgbKIOMFJdkjfgbFKLGPLl`ehhgGIELGKiljg^fFNDIBIdegeigGFNMHEcdhgiiGGIGLNhcjljiGLLHMCk]feegINDNOH_egficMFGIJBcfdhhcGIQNGEbncgkhGFMMIJjgjiglIMGNDFcmgmiaJKHMMJdcokfhKKJJJHdljkleILKIGNhbcfdaKGJGMNhgifncFPPGINdaidfeLHJIGLbfmfegLPIFJHbgdiiiGGLCHGdhgehiLOOIFIciecghjgedbdKKKBIObhdjhhLNGGHO_iehcgMENIJEggmaegLPFNIGhgfiafGJKJKGffohbgQLEQMLk`geg_NFLNJKbdgehcJGDKJKdkpkbfOMGIJHgmjnk\LFLPLBfeiaefJKNKOKnifbedOIJLJMdceib_JHKIOKdeldglMMFKOM`jigicOOMMFIfibfjcPLHGPHcfjje_OJIJDPhmacakHKGFHKddfdfbEEFMEEodjceeHLJNIKcjaacdDDFJOGcfikhdMBKPMRdfeijfLKKEKMd`ilejENINFKd_`hdiKMIHIKchffki`bmkgcGKNHLLdi_edlHEHCKEgggfgiFLEIFNgdebhcLNCPMOc`eefbRLKKCMd`bekkGMJMJHahcchnPHPDLKegbc`bFHJDKJdei`feKLQIMEac_hecJOGJOPiegfcbKDFFMGdcfinjKFNAPJchhhe`NKHJOJ_djjdgHLKMJJfhi_eiGLKLLHjbjceiIJKGJBdeheaePJKJJGffcigkJMELIIbjgijcDJIFIHcfdfjiKOJJJDfbkgciJGNLLNabefcdLRLENKgdbcmiFJFHKPakiacjQMKLHHcedfdjFMKNJPelchgegfggafLGLLMJcddjjhHNFNIJbihkenAJKMHKdhgci`ILCFPNbfgpfhKHJJIJccghlnIJKLHHpf`dhfGHRFNKkgieejFDLKHLfceicnIFNKKPffmfdfLOHHKLeeaieaMJFMNLoecggjJGGNJJichafdMMJJDHhnllfcFIFNIDbligccOMLFLPd`beagILHJLPmgc_dbKLNELScafcdhLNEOILjgmecaPKHIOKjhkgnhJISKME`gf_fgEKNHJKjmkfjdMFGLLKkhffefHHHINGf_efbdJFHJKKckigeeRPJHNJhmdh]efkefhhJENMKHafdedbLJJLHGaeijjiKHHIIFgid`ekFMHJJJhec`ajKOGGKIbjedegIJNGKIdgbik^FONCJPjhhecjGNKKLKdeble^MILNKHeggcahNKFPOLdek_anEHHKOKbg_hilGJENGIfjcdciEKIMJKgclkfhEDHJJGg`ifh`JQHNGJdfcqbjHNIIHGfefhdmKHILKIb^ckdiILIJNEhdefmoJPLHLEgd^dhdKJJNIBek_gfkFEKDMMgjljdkHDHIHQ_`bhliOGLK@HgigbifHCDLJL`hi_i`MHKEMLjkhfffcfdcghLHLHKI`kgmkfJIOEHGebegbiIJGNPJg`mfhfCGGIRLfbicagKJGJKCkghdagOIEKLKfifld_KLQEILbebnbbIFKKNLffbebfMMOJINahdehjFHLDHJcnmibfFJGHJLckdfd`MMJIKHalhhheEIKHMLhhdfg^LOKGJOhfmjekILGGMJfbdehaIMKHLJek`cjjLHKLLO`fkfihPMNEEKdifcgdGKLNLKgeh_inNFMKPJcailbfTIKNFJbehagjJJGINLlbdghdIHLHGNhc^eccLGLGLHleehfdHIEIMKfleceekhcffkLINMLKggfdieGOJHHJfdkdclMKKJIGajcaf]GMHHQMifflhgKMLJHHhghc]aHIFLJGifeeehCMMKSKhhiaabOLANOMagijclNIHIJEhiigpgINKKQQckeldoHHJLJOjdhebcJMJKGBimbcihNNFIINd_kdddGMKJLGbkedbdBMIOLIbe\iedQHPMIJl]icjgEIEAEH_biljmIMEJ?GfibkihIKKOGIahgckjMLOPLHdchgedINFJLHeghjeiLKCDHGhdge^eGMIKFJgdmiklFHLMJJfahckbFPIMKNjgggebdffeihJNQFJLdijiihONILJHeiejhhGHNMGFbhcmagIGLMIGhid^fdJOIMPBjadedhHIMHAJdanhef@MFMBNgbfhenHPNGDKkdd`igJFGJLDigchg`KHKMJHgegiieJLJIOPdce_liQMBFMJhgcahfNLDHHKa^hagjMMNEHLkdaelhDHLNLPghgjfiMHLJJJggacfcDQIEMKhfehagMMLJNM_dadmdMFDFIH^cfea`GMNRJHbideafLGKILGccfdaeMMJINFoigglaGJIMKGblcbcdLIEPOJ`hgeilIIKKIPjjahe`kab^bgONKMIJeckagfDEKGKHfdei`bKKMKBNcfaigbLNLCMLnilg`_NLKOJKgfdfhkJKLGGJecd`jhNBJKGMfhfedfOJGHMOhhibdhKQHMPGfhggkjGGGIMKihd_dbEIQHMLfcmfmgJJHHLGib`ejcQNJNIJhfjbb`IIFLEGkdg\ffILIJGIfidbedINHPNJffchheHLEHGDbhjcdhKHHNDEfgccjgFKINMGcfdhelFEHHHHchfeahOIJNJMeckaijKJNFJKg`gdkmEKIBLRdlkhglDIGLJKhnkfekKNANNAfg`jgccffdgkKJQNIJdfecheGHFJIGigifhaIMHKEDamhcgfKHJNMKhfgcekJLPNPNlbhf`gKKLJPIf`ehhhKKHPGIajefalHNJJJHhioaecHEGMHIiggfgdOJHIKHlhhgbdLKHEGL^l]ckeIDIKGKdddkkkFFGIMOaiddi`MQNGKLclfjfdILLNDDiekhegIGKHJIafgcidRBNPKGfmehfeKOPFIIjdddfhLFFTJGkcejhlKMGJPLfcimhlLGMHKOggbdfaMMKHFGgeafcbIJLEJLhccffhDHJKMCedecehKKHQELgidhcejfkhcgGKNFMCchelcaKDHHFIeegcf`EKFLPKedkackMLIHHHdgamacJJIHLGhdjjinJHJEKIk^hdgnEJFKDKhciiekJKKIDLfbpdgkQJLKGKcjlcgdPHILOHfbemjaLEQJINeehjijCEEHKFh_ecdgKRLHJJfbckbcOIFLNFcck`agGKLFNHkimdjfNEPMFKjbjaceHCJLJKgdfjkhLQHHMIheiiidMLLHOGihhjjgSKMFJLddhddhJFOLHKjfb]gfKJHHOFdcildhFEPGPFfeicccPCEIFIgfhbhfJGHHQMdaeghkfkefkcSIPGJHgikigbGSFMHIjbddaeMKNKIIdcekhfCJGJESeea_hhKJDJFLfdh_flHJKFMNgbcgkiMNMQKMig`imhGOENDOjhjdblILGQIQjcdd`cHMKJMJffaikkIRKNJKhjehhjLEPGMGed`delJHLMJLacmbaaHPQPTPi_kegbKDPOJEgdeiifOMLKKBahhifaNHJGJHcgeggfIGLMIOgjbfe`ELQAIOhd^fkkEKLFEGibfeimKNSBPKljieefIMLNKJjhajecIGJGFHifghgeMLCHJOh_ggffMMDFKDmdgjdchcihifHFDDHMi`gegdIPHGNLgmieieINFLIHfbhceeJPFIMTfjhchjLIJFFGldjdkcFKMHJGcikhifJGLKMLcaefafEKEIKIge`cffEMMFKGcblfjdGLORHJbdjidaJREKFHgcfeefDKPJELdeejddLHJMJLgkggeiDFOILOcibdjfGHMMNAadibaYDMOJJIihicimMMIIRJedikc_HKHINMbgegfhGKDHFHgjdkefFIRKLL`dgajeGHNKNDkfhkbeMLLEKJiaeflfEFI@INh_djadFGG?MKegeeghLJPJEOdbfffaehlhjkMMMLFEchkeekNKJCNKffehfeMEJHA?jmhjjfJPKMDJjddghbJLEMDMhk^fefGNIJFH_ecf`eLIJGHJdibehjDKHJJIheih`hJCEGMKfagfghKHJ@MLgcgdfiLJJJJIhdfgefOLJHGJgjcjegMMLGJIjcjfdfLFNINHdihfajMEEILKaghhedGMKJKLgiajidLGKH@Mbiel[cELGFGHhhl^_aKIMLHHlcbcggMEKGJEcef^gcJLONNNadffjhMKEOKJa`hia`KGNLJAlebgehPFNGKLmfheddDDHLJOadejchjjefjeLJNLLIhfqggeCJLLJNhdbjedFHMLJMji`felPKGNJHjgfddlHEOIJJnaggggKSKOJHe`nakdIHHGJK^`gkgbPGIJGQegcdffKGNMLIjfihbgMFOFDMiiekjjKIIHIPdjfjm`HIIHKIgfg]lfMPGKKLadkdebJKLQIMafdgkfLMLLHNfd_ngiNJGMKPeead`^JJOHLJcefeghFILGNGgffdffMBKJGLegkkciKTNHKKg`gcfiMIIDMLgd`gikKMEOPHcgie^iNJMGGEicifedIBKILFdcdfgaIPNLJHedaadkc`hfeeFNOHKJgg_cggCLLFILahjmkdOELLFJddkgfhJNFHHGeegedcOKJEFJghfgedIILOJKj_`offJHHJFJgdeeidHLNGOFjjgihjKMNIBIcikchbLLIJLNhcadbaPLFJKGbfgjbcLKEJILigffgeGHJLLObaeh^eNDEDGT_degjkFKIGLEbgbeegCDLGIOfhdchfFEFIHJ`bjiiiNJLOODghagihNBHJISdekfihMKOICHiicgidMINOMPcga`jaAGGILKiifeihKHMBFIeikagfONOJ@Ndkif_dNLHHKFbmdfddefiggfMHNKLHdghg_fNIJKKBfg_ciaELIGI?mleeghJFLFKIdidhiiEJKJLJglgckjCNGJIJhkdfheEMHMEPcdhfejOPKIKIdk^hfgMNJOMIhggbc`FJJJIEhkcfgdMFNFMKchgchaIICIKIdkgfcbJMMKDPbdfk^cHNMMJJdgjghbMGEKMC`hjgikMLHLLKhffaecJGFLPHcihgifNLIKNOfneabaKHJGKGeifha_LJHCIIha`eehJJHEFRfdhfeiJDBGDKfdagieLJHNHHmhfhghLMMIFDblk`geOFFOIMidja_ekbglccEIIPPNhf_h]dMGEJGJflakgaIFEFELoidcdeICPHJMece^kbHFDEE?cdgbcgLLIKDNd^fgghKLINPNfgcefjIMCREHbcfebeILIMJMkekedfQLPJKGfidgacIOLLIDdijb_gJH@LRLhegifdIHJHNOjfchhgGHOJMLdhdifeIHEGGQhgeeibHEJOEFjdieedJGKHILfafhehNIJIKFfhikd^KIMFJFfkjhigIOMKMKj`cdgdKHLRHIbhaiecPIMPFHjgghg_ADOLMMfdgehaNNFDJHecahagJGJKLKYji`c_cfheahJMDBNLgikedjLGMHMJbf^eefKKLKHNiggf\dHFLNKHggcgldGIAFJIgdggabFFMHNNdbdj_dOHLMKLhgajjdFJJLJJcjeigaLLIJHJgddicePMHHEMhmfhhdPNNHJIghfaigIMHIMMgdgfejEJPAOMf_hefhJHRPIMjgiigiINDNFIjlgqjgLKIKNJihfgkhJHJHQJedgci`HFHNODijfhedIILOFJilhageIIKLBMbddojbLJHLKFefejffIPLHKNdfbffcPJJPJEhddhijOMGONJjaic`eHIMGHFebehciffcnd_LMCKFGjejc`eGIGFHLeibeadPJKGKEn^idfeNIKHPIfhkddaJKRFJFfeif_jILLHNHccchidKLMIHKielejcHNGIMFgfj`ecDIKNIJcnmbadKIFGGIjgmgknKHEEMJfnicgkEGKGLNghefqbKHIMJOdfkccdJOIMHJa`hdieIKKFEFfhheeZEPFLMGajgdalEIGIHFjecckfLKNHJG_ihghdHGMFELhidfk`LKKDKLmide`eJKLOJKbgec`^IFKKIObfah`gEMJOFMjedcheJELFJHecdefkLKFIGHkfifc^ckmheeKGPPFMdjghgbJDGFKLjddbcfKHNOJDclfamdHHJHKIhikbjdOHTLNNdfdfldAIGI@GikkgigKJDJNNd\hjhjLKHIKLelgainGKKJKOejgijcNBKNMJgnfahhINJIJHgccem^FIGLJKffcmfbF=NNLHdgjnefJMHLGNma_bbgLHFJHGgag`egEOICHFdbgd`bGLDEMJd_ed_fIEGEQGljlibeGHMMLKnggghfLFJGLIfiglegLHKJMFcgfahfJIHLHLdgbidgKJHEGE_hdggdGLKKMIgegf_fMOGIGJbgfijgahcgcbLHHJLHgejlecEPPLGIgm_hgjMIJIIGfilhcfIHKDIHlifcbeLNFJLLahffeiMMFKILiebfgbJHMGHGghfidbGJQLKK^jhekgNFIILEeiifhiMKGLHH`iceedJKLIMMcecc_hENLHJBfgiebcHHGGFHgfegkiHLMLRIegdddhJILFPIbdege_DMOQLGkdncdgIKKIHBggcekcHEKEHGfid`ieHGKLELcf^ldcAJLJFHbncgchJJKKIMidej`kMNFLJF]hhb_hPGGFJEogg`iiMHGEJ?igjjejJPNFLKgbkhkfccghefHLMKHKgdjefdOQLJEEceebfgMGEIDDeedggeHMLOLLgbfgigLLKIIMjbjjgbONJMIJehhgidIDKLGLfhgbdfNHOEIHgfghgcLKBHKK`hgcbcNQLHEFhdfhicMLGIFMbdejheLKILHHfgdcbgINILNLhegmg`LEQPQCg[mibkELNOJKghfiiiHOGHLEgkgbgfHIMMJKfhdkihFLKDHJbdjlidGJJFJKeejfgaLEKDKIfbhcaiLPHGKPjhhdegIIIHFHai\edbLIQEOLge`dfbNFGIKGfkhgcjJNIGNGfihagliclgblHMMLJMbf`hbkFGHNLKkaig`cMFKIGGaeobdfKJEGGHdgfidjIJJMCHdhggkhNJLGNGihbffeGMGJJEhfdecdEMMIEDblcdd_HIKJLIbggfakLMJEFNn^jhffMLNIJIcedhflKHNJHIjdeimlJNKHIJheeggmMLPIPNmjelhhIKADMJdhjicjKKNMNKceibddGJJFKGjgcgafDKNEILhdihbkEHJDJKjaggcaHJILHHdd_cddEGJNGIcfdkhiJJPKPLgee[jfHJCIFMkelgheJHLFJNg]cfjfMNFIMIhkdgdkk^g``fUGILKKjgbeecHIKFLIddifdcKGHLNEgkicgeGNLKMNggg`efBMJJIMheajkhMIIKIC`jbbijIIFFEHgbaggfMJNHHGfgdhhfFKFFJKffhidhKJOFLNngfdagNJHJJKkikeibHJGIIIi`nc[iKNGOGLggq`jlJHLCLIfbb`beGPEKGHgejigbGNJROEfcgidhGKLHKOebgdejJGNILFgbedcfFIIRIJe_h_gfJGQHJLedkcdfEHGGAEhfkibhKRKFLOfhfddoHJJGKJiifchhFGLDJLfjiibiFJGKHLfdchlh]iejicIFMHMFfeidegGLMKNIaagigaHHGGPLifeemfMEIDJDdhgchiILNLJNcefgfgDFFILIaifjijJFLHFIihdkafJKRJJHgfibjpGQCKHKbiiiciLIHJLNafdd`dMIOJJJbeogfhOKLNFCchg_ciJLIJEGcgfj[gDNFJDH``afcjHNGLKHghjehgGJEQPKhdaehjEEMGJGijbgghOFHNMFe`hgfhI@FHIMdadbggRKBPKLdhfgg_HKAJPFdhcbaaGLHFKFbghbgkGQJNFJdbghd^JNLIGIfkgbi`KJHOLHiiebi`bnelgkFNEGLLckcjjcDJAKAIbeefhfNGIFHEcjjfcfMMOKLGeefjegIILLJH]deccdKEHQPGdl_hgcFFJNRFhdk_fgELGFQEfgcdsgNLKIKHl`ehggHIHNLDgg`kmbGNHIHHhieef`GHMJMNgckfcaKFCNGJeaacbiGLHDIOdffdfhMGNHDJdfgiehDRLNOLb_ddfbMJKPQGbgcmajFJIFKJed_jedGMIMDLedjbjeJKGLJJfebhgdKGJHGGigmbedMKFLFEeeifbcFDNFJJehhggkEGFJGO_mckecEGJKBPhhidhh`bahjlMIELMIcdgggeDQOOHIlcmh_cBGILH;jdennhRJGDLIbebkhaLJJQGFegfjakFLIINEjdd_feKGOKRKdbidfcQJHGJJffkbdhNJMKIEgcb\ncKFIJFMdgagdhKFONNLalfcddHANJDFkhfdggFLLMFHfbdeicFKKGMOehmeddPKJGHP`keebeKKFNBHkfgeclLMIMNIjjfefePJJJIImihngfNEJHGLehefgjGFELQEbaejbcLJLIIJghfeihHKNHFDhfckcgEHAMEKeeglggFKMGKNdahdhbUIIKMNjceaejfliceiNIQKFDc`ciffKLHKIKhfedofJDJKJHjcjf_jHPOHIHejkcefIEHGHLfdim_eLJKKNNeciil`BIMNHIcfcagfELOGIIfdcbieFHGMHIfdgkefKMHCHJgkhmaaIJJEHNflibd`FKIIFHhiccgdMEKKJHhdhdleLMHFIFajhecjJDPJHIchdkgcFJJLGJdenicdGMESPLjiedheLJIKCSacipcgORGPMJchhggfMRFIMKidceaiNFEJJGbffd`hBCKNJHbd`_c^INKJQLgdfagjMHKIJPecdjhbIKHJMCbbhgd`hhbbceDIIJBHgdcakfIIGNHKj`fabfOKHGQM`beijiGJILNFeadje_KJMIDMgdefdhJIHGHJ^ddfdgGHJJGHghiegbAGNNELkhhjjbKNIIICjiinadFIJIANfjha`oGKGFGGkhegdaPKEELLccf`edBKJILKak`adfJHHINJ`j`gcbKLSHFFkmjdlhJPJOJNfldlldMHJAFMkfedak=GNEONfgkehgGPIGMMhb]bldHKEPHIeihlfeNKJLKIgaejeiJKLGFQf_ifjiLNIDKHihdigiGIGHHMcgfgegFLJGJLhgdcgbgeiejhILJIFHfefghhDJNLOGleijfcNIIGFO_`hhdcKFKGOIlijemfLGEPCLfkgegcLLNIEFbg_jjdMEETMNf^f_g_IHHGFGjbdacaMFDKLMbd_e_eGKMN?NblgkldHKFEIDkfhecdRKILDSeadlcgIFQJKNhgkdgjLLIDFIi`hkdeOJKDOLgagae`MLSEMNgggkbiDGKHOJbeciblFMJOIMkfelfeMJFFIHifceheHIKFSL`jljbnGOJHGCkdgemgJFIJIHedlkijLLCLMHjbbdfgJIPJKGedhjlbJLKLFJdedmejeifdfgKMGNHJffil`dDEQEMGd`egiiJOKIHDgdegc`OHLHML\keekdJLLIBJ]kcdggJIHLIKjffeddENKHFHbead`dEJMJMGdghgefKHHLFHhfdffdOPKOIKgfagdjMGICFKfajmdcJMIBLLbdeiigMLMFIJekccjgOJGKHKjfjggiFMJJMKaacdieKNJABIa`hgebJMIJLFjjdgcjNIGMGIbbfdegKNNGFEiijfhgLHNKEHalfefdIHKKNLdcebbcIKHNLMeechbdIKKKNIidchffCINPHLdcikbcMNIGJKigf]bedchbihLDJJFGjcgaceNEOHFLaeedkaGHFFTJgfafeiDKEGNJehcieeGDHMGJfhfdkiMIHKPNc`bkbgGHMDGGgfbdedHLDEOJlffafgNNHLJHkdjdefKLLGIOla^h`dLJHHDPeacfgdHODQJHhbdmjhPFIKLHefc\kjLKGNIFegafgkLJGGNJaebichNOGKIKdeen`lJHKGOKlcdbbhKNHLLIgagjilJNETMMhe_ljfJHIMFK``hefdDCMJMGhjib`fOEHJRN_acglbGHHJINggiiimEIOFJChigf]kHNKCGMk_fflgjdbdeeTHLDOGdhbaifJLHDLLdbb`fjFOJIJChibehiKIHFMNcfiideMHJJGLqhjh`fOOIJIEehmicdDNHKPCji_eigGGPJIIhi[bhgLKNROLch_kadIHKNJIgkgkkjIGEKGFbdi_dcIJKGJKcjejehHPDNIBkifieiMENGGGiecajiNFMJLHkgcg`eIGJNQCkedgfaQLOLDDdhedjdOJCHQKljlleiIILJKCgdbgicNGOMLJahdeeeLGEPFJihjibbLKBLJEjcdemdLMDIIF\deedcLHIHKHhkciecIBHJFPgjmjhg_deidiCPHLFO_fidgbMILLNKegdahfFGLLGNheamZlHIIKMIem_eghJKMNNNiidencIINKON`hegidDJLHGJgkemhcDIIJKJdeghkmMMCFDHbbggjkIKLIGNha^gfdLIEOHMdgegggEKRLJI`dbhfgKPMGJHed_kbgNCJLPLgddhhiJMEJGJcgcgffLMJIPOdfcgabGHHLJOfgghd^HLJIHLigegb`HMNIIIgfglghJNHIPGhefghiHDHOIOelghadFKCK?Ga\dehhFGPHGNhhbhhcKGCLTFcgeekgGFDHHGcoinighaeiclHEKHGPidhdeeJLHQMGgcaa_iMHILKIdcgg`fHMOFKHhbgagjMNUJLIbda^bjIOILOLhefbleMJFFHNhhiddiJJDGHDficffiNEIION`igfcjNDLRJKiegbfgILHGNHjckhm`JEGJFHdigaebGOKMIGhcdcfePBJMFIfdelcfJIGLGLjjae`dGLIMLGjjgcheLEGOLHaeefanJPRMNOeebagfNHILINghchek@IOJOKicababKHLEFDgckkejEEMJHPhfdjdfFIHLLKgjeekgKHMGBGcieddjLIEMMLefffdfafgedbMHJEGGgd`kghFINCJKak`cceNDLLFRecgbciGLMFBFhdj`keMKMFELf`fhjiLDFHDHfiedgcGIIOKHjigdhgLJHKJKg`dhdfOQOLMLmf`cc_JFLNDMjbamfgLJFJQJkefebkFLDJIIeg`iefGIJMMJfgfei]JMKDMFkei_egFHIHDHhgblcfJIKEMQ_iedgeLNJFFGdfcagiIHMJLMeacjjfIKGDJJkfij__IHQINEcfjbelNLJKIDjj_cegPJJGKLciffdkDGQFKJbgfahiILJQMJaihdaeKNOKHMifegjnchdcdgDKKGNKgfhlekILKMBGighdgeLBENKHiechidKOIJJKhehhlaJHIGJIgjbgfiKECKFLlenfegGMKIHHgaf`\dKQSPLIbdfeldNJLEJHjhg`feILIKNOcahfhcLIIGEBfjgmekLJNCJGegha_jLHIKKNacedjkONIHCJ^fedkhLOOHBLjiaf_gMILKKIeffddeOGNNGFfdmfkeFKMMFOknbeleJFCKGMiiegiiLNFOCLcd_fidIELIH@cdf^djJNHGQKmidhfgMBMFKJnehedeKOJOFIadjfjcIFFJCMnbbedicllfjfKKKMNFdbecfdIFJHLJbcgeedGOQLLK^c_igdMMKGJGgfiickHIKKOMb_chfcJRJJEDgjbjhkIGDFMKdiecfcJKNGKNidbgcfJNFIOHacgigbKJLHKGghflgeKGHKLLbgiddfGKNKJFdd_kheMKHMCPggfcdhIJMIQBfcabbfJHKJNFfkmc^fGJHIMOecjchfGOLIMIfheohcENMHPImb\dffJKFFNGighdceQNHNLHdic`gdFFGI>Hdc`khfMNHKLSfabcgmNHIFGEjh]lioILFFJLeodekfKLJHBCgdeggfegafdeIMGKKKmdcahiQKPFKMdlcgjiTFMILF`gjcibFBHLMIdgeg``CNILOGgfeeeePEOIEKejccbgNMNJHJgahaeeCEHEJMieegikMKDKGGgjkbafKIMHHJ^ihiaeDFLGILdfcegiHIHIPEeegfkeOGMOHGhifebmHGQGLKbekgecKGKMINhegkmfNJIINEhgidigLLGFMKcbcfeeQEOHFKhic`ifFGKGLL_iehgeCLEGNMhhhiglIGJMDNgk`j_eGMPDGThji^ddKBIHMPc_efbiNBDFHHcggiggNRMNHHdg^igfdckfgbKLGJMMkda]ekOIMOFJfglghjNKLLLMijfkfgKOJGKDehggg`ILLGOLidigmfHIRIGCecgiflNNNKNKgedgciPFPJNKhcedefGIFMMBhgdichILILKOkjdenbKIPIOEdcceagFNLNDP_a`f`eHELIMGcdlcdhFAIIFHg`hiebLOILMPjcbfjeKJJGKNdjabdjNKMOKJefehfdNFKHHOfkhbheLOGHIHiefcgcFCKFLIdfbg`dJHKFJD]le_ddDOKJGKhe^jgdLIIJLMmhc_h`EDLNIDa`mdamMJEFJTfcfbf]nbfbgaFOILFLlhddbfIFFFDI^iijceIIIGJMljgjeiHFFKSJbfmediRMHKIHggeafhDJJNLEibc`c^FFJIJHfeigglKMICHJddfhdiJHNJMHbdghbbJLJDKRlehheeFFLMKIge\cheLB?HFOmjdinaGMMHKK`ighidHFIKLJddccfdFGOMHNihfeh_OLGNKLcckgjfIDPFGCckg`_hMHKHNHhbjdfgKJIMPJgindcdHKJNODhbe`giJKEJJJjcigggKEPQJLcqbkhmJIIIIJkdcfgfJHPIMJg]a`ggKGPKCJhfgfhfjigecgILOHKJhcimbhLOQKLKejbicdILLEFMjdjecdNHAHDMd^jifhFHLKQKfkmeikKJMKMDejjbagINJKHHk_f_jkTNNHEIeleg`jMNIHKLZejl\aKHNHFFgegffcONLEIJfhfifaKDKGRJdhcadfMHIGFCbfbiikJILJJNiehgflOIGKJKggddffIIJKMKf_eiglGEHHKIjakfjfHEJJJFlhgefgMLLRIKfdfdefGPGGKHeijfnfOHGIMLifgebgFOGKCDjicch]MIKDILigfbdiIGIMOJdcdebhHKHIEFfdkfedcj^efeKKKQIJekjifhGIDFJIb\ibcePMMIGAdeihmkFIKKKDejbcjkFMKGFIlceaicLPOHLKg^fencDKMIKJfme`acIIQK@Hfgkcn`IHCMKMe`jgheBJPJDJmjbgdoLGNOOBkemlhiHNNGHNgfccohJNMLGKfb^h_gDIKIPKffdd`kLHNJHC_igc^hQMLDMFcgaea`HKIIIJimbieeLMILIHljddglHNLCHIglil`eKHJGGHhhdbgjHDNSNHjgedhiMEKLJIjihdeePLHGJCghkg`aLMHN=KeecbacMJKHIGhggkkaINHHBG.&()')AEDJQB*'**(/FHBLBG)&.,"'CGBKE=++&'%(GICECD&)++%*EGKJDI+'2.,)FHIEEJ(.-(!.GBJCBI&,(&!%JDALHE*,+*+%IBACDF(/&1)$I@DMIN-%#,1%FEFGCG,#'(-,JBFIGI2"'2$*@HMJID'**!$*GDC>EJ(,*%)+GMKHJG,,/-*+KFFCFL/*--),EFE>GA-.&,'%BFDDFK(&'0+(EELG@<-&&20%MBI@>?)*.(0(I?AIFD,(0+,%BCFGED*%%.2+ACKFFH'+/&+/MCEF??*/*%,'ECAMHIEFHJH@"'-,)-?GFFCJ,+-.#.LCBFKJ-'(*'*GKDEHC*-'//,@IFBFI/%*/+-JML>GF-*3)()CBHAEC).-*'*CDEABA-)(%/)AFEMEC+(),00AGJECI+')1-+ECGEEG-,&$'*BFFJHF+%,.1)KEEED@$-/)*#LFGMKE.+(*+/DIIECB1$*.*&BCKB?E&0//-'BCAJG;+(-*#)@HAJFI$'++++EIJBMD'+)02.GECELM'.,&),HKCQID'--+))FCHFEC%$',-'FDEFII,$+/#'FIEEFJ''*+(0AFNADF)*))-*BBIKEDDFFNG<&')+&+HGIFNK.,+%&(KHHDLH+,#/"-GGKGBK'))1%%FIFFIK)/*&*+BGDBFF,),+-.EHHGJJ+(),,*CCGFGC0*,('(EGHEOH,-.$1,FECIIG-*(%-&EEDHAB,*&,+$BOFKME(,("''HIHNKG(','('EEFEDE++&$0+KCCIJF1+%)+(BHDACB*)&'+-=DI@GG/,)+-,BFCCJE+/0/,&DJJCGG++*(.%F>GNCH++'+-CHJELI)&*())EAI@HF,)'$+,BFJBGG)-*(&1IJBGFE,0*.%.FJJHGE((&,,-EFGHCHABFBBB&(,,+)GGCDIK)'+"$-BIJEIG&,+%-,DLOKGC',&1)*NDAHID+.-++-FKH@DE+1,+-'DNJCLE(,/0).BBGHLH()*%0)FFJHGF-,(&%,CGMGKF)++,-)B@EM@E."'0-,CJLCM>,(-0('FGHIDM&,+"0*BL<FHE,(%%'3GMIJAD+0&)'(BEFEAB+(%*.'JJCJAC,)$1(/CHFDKE*/(,-$CF?JFC*%(%)(G>HEFD/,,,,.LDIGDF).,*0,@D@FEJ*-*(-+FHELCF.(#*(+JFGGGH,-( )-IHBCEF)&(+)/JECKFHGHIHJF)%/()(ELCBII'+,)+%IIADGE-0,**)QFGBIB'+ &+(AAHHJH*%0**'GHDDBI,.(.'&EBPG;J#0+,*'JHBDGC&%/.-+BEHAGI.'-++/KBJJBH,(*.-0HHGFIF+)%%*)GBOLHE+*(&*)GKJMCE+0&/,*KGJJE?)',))+CFAGFJ)),,&&HFIDKH/$)),,DCEDDH*)-/++@FKJ=H+(-)-)EHHDHL+!,()'FJDE@C(-&,+,KGFADI(-+&++FCFNDL*,-/'.BHGIGI.*(/++IDHKGF*+&(+)FBHEGE&+-2+&CAEGFGIFHCEG++&'0*JGBLJA1*/.,*@CCIKE-,%+,)FMHFIA.)((&.BFICLF.),*&,EHIEEK-)+.(-HCFJC@-0''+)@CDHHA/,-%.(HBGKIM*0)#)-FCHDIL+*2.+-DO@IFD,%+)+)HKGDHF+)/','GEI@OD#(',*+HEIFFI'(%&((LBCFFD)+,&/$DKFD?H(".&')FGHKB@*-$*''E@FHIJ,))%+'AIG?@B$,&)+-FJHHDJ(%)&#&JENFMI(,++))EHAGJC,,*'(,CDGDBD*((+)$JBIFEC,+*&/,IGGJEJ++$%*/FFHDHDGCDDFI(&+*%(DGCE@A"("*(,DADFJD(),-*-D?GLGG,/%+&0DEHJCG*-0'+,GCGMID',(,+*MGCCED-*0*('EGGEG@&-)+%,FNJ?MD+/(%'+KJDDJE*'&+2&DJEIEB*%)-%*EO?GEE(**/)BABCAC*)')()DFFIEB%/(() KGIEFE+ ,(%)JIKGIG&*),(*IHBGEH.-%1+*HCHEFC'****.MED?FJ%)(&4'EGEHIF%$'-+(FHJKMH((+)',GFDDFH!(+'-)CIIFBK*/,+&0GEAE>F+(1**2GC?DIB.$-((,DADFIGCDFCJE(&1*))KFF?DG.2-(+,DHIGDF(*.,.(ECHEBD0**(.&DDHKFI%(&,&$I@DDAE+.('**GK>IEC'',1(/HEK>GG+#,)+-@JKHCE$&+,*'DGKFKF-*((.*@IIGJG+'+-+$LHDBF@).((,,BHJCLB-+,(*0BEMFDK)'(+++CINGAA*)&**+BBDECI*#(-('E>CGHI-),/),GIFIEC*(-,*(IFFKHH)%.,0*D<HECE0)+--$EFEAFD--*-,&HGHFEH-.0+,,HDIHKG%',)*'DFLBDH)*//&&FKBGFC$+!#-'EIGJJDGBGDBE+.+-'-HGCDIL'+'#,,JBILGA/,*--)DCH@?I)*',),DCGFGD***-+-HJDFCG/*)-)+LEEGGE#+(0/'LCHLC?-)*,.-EIFEHL$+&,'.CHMIHD.")1*)EF=EKE)*(&+0JJHFDE0&-#/*ELECKF'"*.+)?ICK?@&'.)))JFLIFL"(,(((IDCMHI'+,%+&HHKIMF#)*"%.JC=JED((')!,ACHDG?&)+)./CBIJKF)+(0+-HFJFHK1*-+,*EH>IIE0,*..*C@HFBK/,+#)*GHKFI@-.#,'/CCCGDE-,*-+$K@JBFICFLFHB(,+'&&DJEDIK,,,+*,EGJDCD&+(0+)EE?GD?,-.%+-ADGLKD-()'*.HILEIF+))-/)HJIQB@.$0,0'CQGJGJ)',/-(FDEFFG,#,*'(JEGHBG'*+(.)BN@KIJ''//+-FCDGGC+.+,&'FFHFAD.+(.,*GGIIJE*)'*!+FLH?HD+,&*/&DGIECH,)*/%IKDFII'/.&,'D?HHEF!(*)*"ELEBJD-.(+&(GCKG@K,*+-)0DDJHGC,+--,1BEFFE@++1&*&EJEHDG+,&-*)JH?IEE,-(++)A>BHGI2(-*(/AHDGOFGAHEEF%/'++$DDCEID1*+)+)FGFHEL)((,*1@JGOFD.,)$$+DCB@KI*2-'$'GEKEFI.*),*+FBFCIA%,*,(+DCFJGG+,)-(,DEKGGJ(*&,)*DGJHFC&3'+.&GHHJDH-(/*1$MFCCGG'&2)(/AFFHIL.'%*$&HKIDIG$'.-)*EIGGCJ+**---ILBELH,&-'/+HD>EGD*,*+'*GBI>GE--*%/+PFOIDG+***1+I@?ECL($"(+%BA?EHH1.-)(2BHHDDL&$%#/,FEBDFD0,++-'DL>GHC,,,.+(LDLJEL+,'.+,HAGEDFDDIFEC#%0('(GGFNDD,+,+(+KEHKC?*.*.()H?IPBJ.+%*)*MCDKBD,*.&)FDFGJK+)*(*+DEKBAC*%+%'%NEFEFG).++-,GLGIFI+$+')$<AHHFJ!+*(),CGABJ>)-).')CJC@BG*,+5,'HIF?EF)+'*)+BHHEJG+),)0-CKMILG)&(0',NEK@DD+',#$+JL@BEB+-+,.,FNDJBJ-++%*(EJBGCE**/$)0FAJGH>&+#&)+DGDBHD))0(*)AHGKJK')*,',JDDDEG,*'1'$DOFG@M#(',&'EHFCIG$3%',-M@IGFJGLHFJ?'-)+((EC@CDE'',(),FDDJIF-),).&HIDEDB*,(.0)FBC?KI,-).(*HGFCEM2)+,'&EFICLE&(''+*AEEEDD%/-$%'?FDEED-))/,.DHJCAD.+#+*&FJEDIL0($)-'CHFFLD).*)+*@GIH>L)$0(,'ACB>KC*,+',(CAEFII)&,(*/BLCGCH(((1+*GGEHGH0*'$0&HD@DGH1.*,),KF@GFI)))+.)KHIFLD+%)%0)GC>KEE',*+')DDDGKC(&0,,'DDDEDH.+#2()@KGBEF'%&*(*CCIDFF++/&-(IGIFKBNDMED=&&)',.AFDAHB',*()(IGBEBH(,(.*&OFD@GE0'/*)-ICFEMD.*(0((CI=E?H+'%/*,CNHEFJ')-+%(BGEFIJ&$/&/,GBGLJF.1)(+)GKQIAE,%(,('BJIIEC)$.#+*BHKGIM.),+&+GGKFFE**+*))AEHHGE),++()E?DFIF%)$(.#EEDGKB&&+..*ACHIEB**/,),HK>K?F.).&$)JIGMAI++/'-+EFIJEF-$/*(*GEN@IO*&)'*&HGHDHF,*'-.&EDHBGF((3) ,ADFHHJ(.-+&/HIBIFG.(+)%*JAFMGGHADIHG),,+2*KGBGIB'/%+/&JJCFFD+,-(.+BGDG@E)%!'&&FHHDFH+&)-)%CAGJFI*(,(*%IFCBFO+&'(%+ILHHED1,21(-GDIDLI)+()/*IBEJGE,&+#)-CEF?IO),)%++BIKFGB/(0,0(FEGCJE*.*,).EGBFDB/+-'(*DCIJIE&-,+/)HGBE@I*##*''ADGADA#'*/%'GEEJCD(.''+,KIIG@H().+).FDEHEI) +,-&BCCHIH$+,*)&I?EIBF4%-$%*I=FCHG+++*(*CDJHEH-(+-)'HBKDDI8',*-.LJCIFCFAJ@CM(%*$-)JDGFKD*/$/''ECIEFM,)*--%BD?EKJ1-)+'$=FFHHE)(+*&.ACHOGH)(1**/ELDDLC+.,)(*GKIHBB+,*",,CHDEJG'+.(./FMG>@I(%-*&&DDGDCB(/,(-*NJNGJ?')!*-)DKEDCF)$(-1+EEDFBH.)()-&HGGHHD.0$.))NGJFID2#(',,ILAEFH*(&'*(EKEFIL.2,-(-CIFDFG+)3)(+GMCDFI,,)(0,IEC@JG($+'.*BGGEAC)'.)/-FEEHGD)-')*.GKM@IB(,'*%(FGEJFH./.(&&BAAIKMCGFLHJ().3%1@D?E<C--+)).LFEDFF*,&(('BGFGGC-&--/*IKDFLD)*04,+MCBIIG'%&,()HJEJGG')*(*%ADFDFE+'****HCCEO@(+!$%(FEGIDG(')--%KHKLCQ+&%/,(FDEAGH,+-*&+CCBFHG&,&)&"BFLIDL).&3,,CJIKFG%-.&,'FFDCGF(-(())HEDBIJ)+'().GJGHEI%&+'*)IBDBGH)(**,'AMCKI?*'*/.)CDHCJE.)4*/+DDOKKB.+!*)*FAEKGK*+*)'*FHBH>G()*)+'GJDEKF%.+-(*HMFGDM=GHGCH&)&))(BGDFJD-'++)%FEIHF>,-//)(FFBEAK*'%&'+AAHJGG,'*-,%CHEFGC').,)*GADEHB&'))..KBG>AH',+..*KFBE?B00'-&#CDFIFE+&)2)*C?CEAJ&*&)',DLIPGF*()-,&IB?MDB-++.(+BGIFCC0(-,)+MABFHJ++/(.+HDFBHI(*,%$*GC=@GG*'/-((DK?KJI'+,0*)DEII@G*.1.-&NBCFEJ&-)#-,EDJJIJ+-)2'(DB@DLG10*+0(AHOFGE&%*-+(HH>CKN")*,-.GJFI@G'+**-0ECILDCGBDGBF),)*-)KBGE?E*'0',*HJJEJI.---)(AFLB@F(')-/*DICHCL/)*1)*IF@HCE%1*)/-JEEFHB1&''.'@>CADC*%3&(.BGFJFP,-,.**FGEJEM*)+#0.HIICHD$$.)),DBIGJH&(-!$(FCIDLG**)'%/FDBAFG1**()(GGDHGJ/-)'.+AEIIFH*((,%+FKAJID*'+%-*KDAJGG)&*+&,FAFCFF#-,'')I@EIA@+).*0/DGKBLJ/((*,)JIICD@$+)'(.DHHEFA,+,-)*GBE@DD+,#,,(BMFJFA(,))0.CCDMHCDIEKGI',(,,%GMDEDE,*)$(*FDABFE(&,#)'ECFPGD-+0+('EGEHEC+$-&+&KIINEB/*((+/BCGCEK*/*+((AIFBDE3*(&1%CDGJEH+3,2()JIBHEC)+(.1-AFIFFA+%.)4/DDJIJ@$$**''GEKDIG(*,'.#BNCDCI"/'%/,FBIIGF$))0')EFHDDI))&14+EIHEFG'*.0%*FCHD@F-.)/3+@EEGCH+)..+,FJEFIB(0++(-M?GCKF%&(&*,FGGIKM.# /*&CHHEGF0,''-*FJHDFC%.&+-&B@DHL@,*(03*=FF@>H?FHHAL)0(%)(EEBIFI%,(-+'IJGDEH,))))+FHEGBH*,*-).EGKDGL)$%++%?DDFND%,'**(HKFCBC-0*2,,DEHGH>)&$(),FJFAHC'(),"'GJ@HDI-(%,,+GDIEJB.+$.),GJFCAI&)*)*&LEHGML/((/*)HDDBFG0)-1$-@E@GGA%"($()CFDKLB(--)*)?KF@FI($*$),GAEAGH0.(.,,KIGHFA%).0',GHK=DF)1&,%(EDGECK*.),-'EAOJFB&*).),FKFHID#'(#,*EBEEGI($,*)(FEKCIB+0.'*-FCDEC?@NJGFD,--+-&GFHJMB*.*)*(CFGEAG*.(!+*HDHOCF'+*,$)KEGJLK'++)&,DBCAEJ(+++-,CAAHHF)-)2.*GH@JBC(.*+)+GAPDH@.+,(&(BDGFIC(+0+(/CKJ@FC(%).*)FHHFIC%(#&/&EFKAHG,((#)'G=DLBG%'-*&'@LBJJI+(-)+-AFFJDD,(()+*C>GIDJ*.+,0'GAGFCC.*(,-+DFFLAC (3)*)KDIIFD()%/(#DGEHE?*()&+(BDCGEB*''.2+HDABBG%+*(,+DIFFEJ,)-1(*DFFHJF'*+.'2HDMCICH?IH@M0#0'/(CFCFHJ),','+BACJF>1'+-)*IEE?BE-)*.!,DEAIAD//(''(HKHHJI'/,.)*IJCIEC+++-'+LKEHIG,.1+'*DIHIEJ,*)-,(FCEGIH+-&%--EHIIIH,%*',-HBFFHE%-*+-*HD?EEE0+$(+.IGJHDC/*1&/+CELFGL,()().BCD@LL+(&+*.@GIAJH*1)%#)LGJDIH&$-))+KKKFBF0''+.'DFLIEC'-%('-JJJIGH.'+/(-BHGIFF%.'(-)DGHFEG&('-(*B@EEFI0).%/*AFAFLF-,$-+%IBCGDDC@IGGH&/.+.,GDDIFM-.(((*DADFIC*(2,,-DCEJCA))*-()HDJJGH%&*/+,JCHIIB#%*++1JBFFBK*-&()'GHFCCF,'**+%I?ELKH3-+'-'HFMJDD--&)((FEEIOG++))%(HDMDH?*%%.(1JIIKMD(%*'&+JJKF@L/,+(*/CEGG?L(*(*)2IOCFAF1'0/+*GGKHGH.2)-)(LCEEHD&+.)*(E@KEHH.!/0)*LKFFJE&-(-(.PHICKE,(.$) FHGJDK'-/++'FAKIKH-,**)&EFJJHD*'3+-0?AF@AL*--+&-GBHDHJCDAHEJ'.#+&,GDCLCJ(//*()ABIFBI*''*)+HLDDFN(1,$,,BFDJMG(-+**/?EBEID+.'+(,FD?FHG&..,*/A>DFFB/3+'(.LCICBH-.)%)*H=GFDA-+/,+FBEH>I+-*-+->AJEGB,*.,'*GHMGCJ#,*)**FEFBE@, -),+KIDCE>*+)*(*DBFFEI,.%(+'KFKFMG(*+(%*BHJC=?"2(,,$AJAEEJ--+%'-H?BKC@'% *#+J=CHCG%/1/%(E@MEFM.%&)(,GHFGCD-)0,'&AKLIIH*&&,)+IEHEKH)*,/++KGGFDFEBECGE)(+()*EEAJBI#1+-'.GIJEDH-(',.&BHCKHE+&+-,0DA@EEH()+-(.FGFGEB*+/))%>HD@LB.,.,+)KBJGLB*&%++(ADDFIC/)&'*.DBCAFC+'''*(BJEAIF-(0(')GFEDIK))#!))HENGFG.$)1*/FFNG@J#,-3-(CJCLEC"&))30ACCMDD//"&,1GFHFD?($.-%-HACDED1-'+$(HHCADF))$+''F@H@AI+)-***IEKCKC*),)&%FHLJAM.&/(0#GDFFKI&-+(#+HIIICG-+$,-)HKEIDL/,+-,,AELEAG@EFDFF&&+'('BA@I=C(',.,0KKFFEO-"(0&+EDCAE@+"+,&%GMFGII&'&.-#CDEEH>&)/*-/FCAGFD'2/&'%KGEGGC/-,%&'AKJGLD.-)*&'BKCAFI2()&*-IG?FM@+%..%+KOIHCB(*3-&+BGCJGF%%%()&FDEFCA+)(*//BGIDEK+& 2(&BDGIGG0..,/(GGFIAE&(*/*/@C@EEE.,--#(>CHBBI.+)'*+FNIACD)-($+1JEJFDE('(&+0AGIHFC+(*0*'GEDHDE.,%'))H<AFMC,++(.0ECDGKB'&&*)$DIEECGMJGDAI).0&)+@CJAIH***/)-FIFCEN.,,(*'AKHFDB(*,%))FGEJFH%()(.*IKBM>D'(,'**DDEHF@***/((D?EIED&-$)+%IIFGFF&-**)-D@JIGG(*(**&EG>JDH)(+(**KIIEBD-)*)*,>HOHBI#*)-*%@GDGMB-%)0(/KCHIEJ*+*)*(JEAOEF()$1'&GHFFDJ(+,/+)EFFBDE,'(&-,GGAFCG**#)-*AMFDII*',(''FGCFFG$+#'))ABGEHD-,+(+/HLEHHD(-++'!BFBIMI(-,*.+HFA@IG0'./%"BGBH?GMFGJGG(('+(.EHOGBJ.,+'*,GJAADH*&)!.$DDJDCH-)))(/CDFIBE&)0'(&BHHBGG*$&&''CGDGFH%,/&!)EDEFDI./,/-+FFGJCH&.4,(,FEEDGA-*3())LJIGIG(+",/.FHDGJI$-'(#,GAACJC6.'(-%JHJGJD-+,,%.FJGFJB&/&(-/GHCNAG,/,)%,GKCIEE+-#*((JGICHB,4-.(,BCLICF$'$*++DNJGJB-/$/+&BEKJCE++)"2+EBFBHD&)')+*NJOKFD+*%)-.IICHID,- ,+.IKGEIG0%&%++GJAE?DBCDBFL*2-0'4FFDING+')*-,FGEGEF)*%/.$JFAGGH+&.+$(FIDFIG*'(-*(FCDIFE(*'$'.FIJMIB(*,'*,GD?IFF.,(',*FHGEJG+(!,,.IJACFI+*)$',EIAALI.'%.+,GEHMCC(-)*),HDGKJH**/+),IGIBFG(*+3')BGEGGI#)-.-'KC@F?G*/-'(&GCECAG,.,+!,IE>EBM/*'2%)GBKKEC*+/)+&EGIIDG/+))5.GIDEHG++,.&*DDEHEH*))/%)BBPAGE,,+0,)EGCFJG+)/3!/PEJHBE",.((+HE@LDEANDLCE(',".1DIDGHH,+,**+ALGG=L&&-'++H>FHGG($&.(GFEEAK((((+'BEIDME-,'&'*K?JDFA%)0-/$DIBE=J,**&&"HDBIHE/)+/+0JEIGFF,+)*+#DDGDKB,),/&"EAGHBF&-,*,'CDIIHI'+*)&,CE@LDH**/&,*DEJEFC+&!--(AIDCDG//--*,GKBJ?F-+-(%*ICHID<(,)',/CKCBEE-+*0&,HHFABC+)()$2JEEKGE*,.(-,?GFFFL(-+''#DLGBFG*#-*,(C@GKFK)&,'-.HC@JCE%++*"(I>CMHCHEGHJF',(+)&FHEAJG ,+*(+LCKKE@+%'+((IDLBEC*.&,&,GHDMFH/+,*(&CH@HGE%$,+()MFAHMH-.,+'/HJHGEG.+,)*1GKIGDE**4/+,CFGRBI-,'*-+GGHCJF-.)*.+GJCEFF((+*..CEGFGB.(+0(.EIOEIB*"&/$)FHAFIC,1+-$'BDEHBC'+,%.'BF?CHH(0*)'.LIAFKJ.-.,+,FGGGDG//*0*/AFGMED"--.1,GEAGEH0(,)+)IFIDCB-".(+*GHDIDA+-*/0'BGGGDC'* )/.FICHAA))'&$-IJDJDCJNNFBL/+(0,%HDJFAC$)'.1+=JHMFD))%)&*IKAKBH#1++'(?LGACA,),/&'BCCHIA,-,%,)IFIFAG(/,,,(CJJIIF(*-+*,DEBDID-,''++JEFHLM*!)(,'FFCDC<*+/$ *CDDMJE)).+)1CMEBGG,(1-.1FEHIE=+',(,'JIFNEE$.10+&ICKK@B*+0*'%FI?@HB'-()*0IDCDDG)(.$+)IGFG@I(*-,$&EH@IKD%$),*,CIDFHJ+1+.)&NEOHIF*-(-1/JELCGG)(,'(@EAGFE%#**11F:IECF*&+&*'FBLEBGEEGKIC*&,*..IFBGII&'-%1-EEEFHP#+,-$0;IFGCE).*,-+MCCAAG$0-'-(GDFHCF(,,%&-JFADII***'*'DHCIBD.&*,-(IDJBLC(*+$1"DBIHIB*+'.+2EMDJKN+2)-$.FLKBDG)&'%/$BJHDNC*)-#,/J>FEGM(+-,/&AHHJFE,./*,.AICE>D0,(',+??MFFE..(./.IFHCKE$)++*-CF=EBE()+*$+IEJJDG/)'("*FEEIIA..+,*+HHHFEC.-(*&.EHFGHR+-*)*-BHD@HE'/%)*4GFGHCB)).+.'GJIFDEDIE?DE(,(')-FGKCDF+*#-).ILGGKH),!#,,JJCHHI/,1.%,AJBCBA*-*',.GBEFHF--'.(0FD>CEF.4(),+CABGIG-/-'+*CGGDOK./*.0'C=DDJM)"(1+*DHKJHH*./,'0EGPFBA)+/.*'A>BJLF$')'-)HIOFAC/"2,+,GEHEEE+,%)1)DBEGFD.(-!(+FICFNB%1)2,(?GGBGD0),-('=CCKFK'/'/++PDEFFE(0)*01DHDAA=)-$(+&CAEGKD.'-+.)FBAKEF))'.&%MO>IKI$)/)&-DJDLHI+''#,/IIGIFHIHEBAF+.) ('MGDIEN**.*%+HJHCH@0&'%*2EBAFHF*0.'*+EEBDAE&+*.*'IDGFBJ+)))-&BEKBCB(%/*%(ECMJGI/.#&+(CKECKD.'&!++F@JDIG*(30,'HFHKGE(!*,0+DCACAH (0&'*FBIGDF.+%-,)DIED?J($*+01NEGKE@/'3*!)FIDDDH)'0.(&CBJGGJ(&(%)#GHCDCF&,+(*(HGLFEG*,$*'(@A<HKE.-.(.,BFBGAG!,-1($HGJ@K>*)'!*-EJFDGF,),.&*KDCKKD))*%-3HC@CGF(-,++#DGGACCIEACJB(,*3,1EGHKJF*))*.(EFDD>F((+)*.CFHCE@+*)'(-BDEHFI('()%+CGDIHE&/)0)*HDG@BG+,&-.,BHIAEG)) ()'JDHEGC+.$'/-DMLEHM*/**,)DEIIJF,+(#*'DFEIFC$-,1.,>CF@FJ)-.*)-KFGFGG++*((&LKJICI*,))+)ABCB@B($(,-.GEKJ=G++%(3'AJDCHI,-&0%0FBE<KI'(+,'+GACKHI*'()+/HJ@GMD)+,()0AIJCCB%%-,+'JHHMME+,-,-/JDIHLF(-(((,@KKJFF) )$-,IDCM@DBFDGIC&.(),)JHFDAH1.+%/&HIHFGG($$(&*FHCEAJ-,-*'-LDHCNG',-"&/IJMEEL*)(!-%IGFAL?0)+)('GC?DJO%**+''AEJGEH+-'.),GHCDCC(.,(-(FBCEEI)+/1,,=FEDCH'''(+&DEEDBE)(+*%)AKKGFD-$3$)%EJIAFG0,*,+-GHCHEH,0+,*0D@IJFI)*)*,,AGEC@I&.0*)*?FIKIK*+0.-,LBBDBI+$..%'>IIKEK("'+1*FFHGC?&(/)%,FMHEIC)++'+)=HKFGD*)+&(&ODHEEE/*('6(AEEICEKDKIBD,**)*0@NGCDF%()3)/EDHHIF#*)(-(GE@J@J'().&(FBMJJG,*-*+'DCBFHH-)&0./EEDCLH%#,++.GAJMCJ+)+&&(DIGGEE**.+*+EBEF@F)*1* #EHJFGG,+),-$GDIJE<$-%&0+GFBIEG)+.,&(HPABGE.),./0GEDEAE(00.*,FBEBGK(+&'',HDDCIF&+'*++AHHAIE0++*%(MA@FGL)&*(&-ID>JIG(,($+"NFDB@E(-(*/)@E?@FC&*#).->HDEIH'-!.'/FGGGFJ'%+-*0JGHCLI,0%/*(GGEIJEEKEEEI**()#(BIH@IA*)*',&GOBAIM,-1&&.IEA@HK'(/)(!FFJGNJ'(,+#.BGG@AL"-)*(-JIBKDC')&%*)JEC@HJ2) (,*@DKDHG**)0/+ICEFCH*&'%+$FFFECK)*1)0+FAFIIC(++)('C<HB<F(('(&+CCA=JB,+),,-FFFGIG-&+.+,EEI>FA.(*)(-LGFKFB-+/***HJGKED)),.')FHDFDF+'+)%'HFHGEE&++&(%B>HLJK,-0)),DJCFEI.+*#*'GFCFKF*#5.-(BLFJDF,&1+*&EFKLDA'/.,-.JJKEFBGGAFEH'.(('.CGEGEK+%'*&)DFEBEJ$.-.0,DGCKKA!'(%%&@EGGEC+,-.-&CKIHFL'*/+)*IJHFDF0"+0(*CAIHAF+*$$)'FFDLJL*.))*1ML?HDJ&#*+1)BGICDG('.*($KGH@DD,, *'&GIJCCH+0(+0)CCDDLG.+2'$+KFCMCD#'*(#,DGLCEH$)%1+/HEG>HE,-).)(GDLHEE-(&(++JGK@CK0)-.&(FHE@BC&&-0-&DHDMDG.+.&%)FHEDME$(')00F?JF?H)/)+*(KBDHDE"()-',II=HKI$.+$,0CDJHIEDD@FID/+,+*,HDHDDA+%+,.&C?FCJN,$(,*,HD?HEF((**+.JD=CEC'*(*$)KGELEG+$((,*AJIANK+*.(&*JCIE>F&.,-&-DCHAI<'.,0-/NFIMEF)(*&+"ECDFEG.,-&'%HGFAJG-',*(/GM?DCI**&)*2@DKGME-+),+%FICJ<G-,,/%-CJE@JH)%)''/CEFIG>-).'')FHHHKG*)0.+'DIEGJG-.$+$*D@FCKH+%+./,DJHHGF&)0*'(CC<CDK-*-'*+GIKCI>%%(+-*EKEFJG2,)-+/KEKIJI'*,+++BGEEIEHHGFD?(*%**'GIIDFG&)..-+IHEFJD1-)+#-JC<BEI'(,--*FDICID**,/,/AHHGFE&+#(,*HGF@BH)-+(')IGIGGF'(#(++FHGHE?%,*+),CEDFFC&*+(%%KJFJEE*)+.(*GHFBFJ(-(*(,CHHGEH-(+'.(FHFFJD()),)/JHFB>F.&$+))ECJBED.'(((0JGFKHA&%+/(-FFBI@@.+*++*CFJDGG,,,(,-CCBDGG)(%*'-EKI=JL$*%(%)JFDGEH+('),'FBLGAG11,)-(DFDFCB/,*-+'ALECF@-,,/+&BBJCGFHEKHCG/0)'--DDFICH%,$+&%EHEBOE+,'0.+ID@DKJ&.*1/(=GCFA@((1%1*BF?>EL#*+**)CHJDCB+11')+>EEGFE)%-'"+FBGIEE$'),(-KHIIBA,,(*1%GI?@ED)(&*&.FBAECE,*)0,,DFIHIJ(*++'(DIFAOL.,3&&-EHFED?+'2-)*JFALEH-&4,..GAFJLD%+,'+)HKFDGB*,+$(,JI<CHA%/((%(CNGHHE-/+*,(KE?AGI,(')')KECJCG+(%+(#HGCAEJ0&(.+&BMEIBH-"'+)+IFKFCE*."*(+EFBEBEGFIGFM+03,$+ELJGHJ..*,)+FCFHHL',$/(*HDGKEN*,&+*+C@EKHB)%#+''IIECCF*!#%&.GIJIKE/(+.(*JFLCGH,&(*+$DEHG@C*-,$.'BGDJIG,/(((&JADEHE),,-%-ICCBJ=*0+)0)GGIFAB.-/''(CDHHIG'-)'/&FBG@KJ+-%($*FJEFKH,"./&*IBHDDC+&/'.'EKNI?C,+*%/(EEIEFD+,)(,)CIFJGF!($-(+HHFECI&','(%JNIHFA1'(&,"ELFIGH.)('++CHHFHF11/'/(HFEB=J(/)&*)IDJGFALDFFFI&.,(*(EEKHEA(*),%)HFJBJC*-+/&+CMHCKK&-*$)*MGFKFD)+//(,KGMKFB+-,*(,FELDED+&(**$KGENDI".+($-DDEIHH$&+--0DDBHCM-),-'0D?FFGI)-3)(+PFCJJC+,+'/-FADEGC((--(EEKECF&+-'0+II@FKK(-+#+*GJGHHC0"/)/)CIEGBG*('0*(@AEHEF&/)*'0DFNDIF%,(,')DCLAFH%)&(-0DGAHGA1$+/&(JCEIHE+*-&'%GEEFHH,(-(,&IDGCIJ)),-+(A>KEHH,"'.4(ACDCBJEFKDEF--)**)FGGFEG%,.,%+IILDFD&))/))CDGIF@,(**!)FEHJFJ/*)*%*@EEJ@H().(+(FCGGFC,(*-++JCGDFG&+,/)(CHAGHI/&%.&*FHDIAI1-0(,)@DEHFF*+*%*+?HIDEE-&$'+&HFFEBF$0)-',EGFHIF--%,.(GGEFDC$(+3+'BEGKEG1)00))BIHDDJ,+2*%)EBG=@H(($0*,GDFJBD,.(.0$G@BHIC,$'+%+DFIFHF')/#$&IHKBCD(,2,%+LFKGCD*%.)(+JLKBLE-*(*&3IHFCGI*'++(1DDCGIDBD?FJD+'.+*'HCIGHH.*%/(#GEJGGH,.&+/%LKGGEK*,,(-,EHLFCD*)-('+G?IGEM(),'*)FGCEDI./*))0EEDHDD,)+*-*J?HEBI'()"),JC=FBK.'0*,,HBABGG$'+'-.JGHHD<..,/-(CCJGCF.-1(*.FDHEK@'*-2$'FGCAEE*)#*()ICEEGH%(*-/*AJJCCG*1-/(-FIEIFH&)0,/'IMEKFI,3(")+AEHCFD,,*&./JECDCB1*$.*'CIFEJK01$&2+BKCEFK--&+**CIEK@E-)+%,,KGGBEE*)%#,&EDHBJADC=HHG.'+$0(HCHMFH)2&)/%CHDJHG'0)&%-BHLEAD)'/,/(FHCEAN(.0++*GGADED+%%)$*IFGMII)%*+&+HEG@IH&,)#.)IJJEEG,,)-&)EJCGGG+%.),(BFEGFE+)-'(EHIJIJ(*/,(*FD@HMD& ,,((HF@EIJ* *))'HEFACH*,,-.-IDFFDC,-%))/LCHHBA*+%'$2DFDCEJ,&,%*-GKCIFL,)),%*?DFEDM'-**,-EFGCBC0%+.-)GAJEEO/.-*'.BBBFH>)-**)+HKHCID+%$4-'HBCLEJ/'($(/G@K@HCGC>HDC--+'$-FGCCGI$+*'3%HIEFJE(&,+)-DMGGE?,((,*,FBIEJM-)(-')FIKCCC%",(1)BL?JFB**+&'+DHCIGM&+(-.!DJFJEJ))-'&/G?EJB@%)0*/+CFH@HG*&,.,-EHGIDH/(,(''DECIGM+***)*GFFCHH'*(*'.FEDFHE,''+')GJF@EL0).*&'HHBDI@*+*),&JBHLEC,*++,)MJJLDF$,.)/,BEHFHD+*#-&+B?IIAK(-++(&FCDC?H,((,)(GHIGHH*)+&)&@BHID@%.(*.+EGBHGG((-*,$DFCLDAFDBKAK****("CIFIIB(+&&/%OCFIEE'#))/)DAIECG&+((&+M@JJFE+,+&2(KBEJBF*+(-*)@EEDGD%-+'.-LHBEFI,,/+*-EGIBHI()'),*FJJJIK-)&'))LICEHE/))*))BCBGEF(/++(*HCFFDG*)+("$AFEHFF-+''-.BEHFKG*(.*,2IGHGJE('(,.-GJALLH'*()('AKCKDK,(#)*0CGJCGC+*,, )GGACMF&0(&-'EIIDAJ1((,))GKEQDG(+,0-+DGCICD*),&**EHICCF)+)/0'BKBNAC$(-,-&EFEDJCIICBCD&**$)(DIJAFG-)')&(ODGBGI.(,*.%AGFHC@%*&*1)JN;LKC),&0,,LCEBHD**.&$0BGGEFE.*%''*FEGJHH*.)/)'IIGDGC-&+*-%C?FLKH00'(.(IJBFJF2&-++'CHBIGL),3'&(JEFJDF(,,*)(GJDGIF-+/%(*ADCJDJ#))0((JDEGAF'*),+*GCLCFF)+-*)*AGIHKD*'0)+)E>EKHK+(()!,IC?DEH+$&(,,JDFGBI2'-/*,DBKFIK&)*0+-EHLJGC,$%%..CCBGHA+()%*'CIBFKC0.%,.0GHC@EKCAAFFA.%'.0,HHFE?F%(((&,DHJBBI*'($&/@FDG=D-)(/.*EBJFJ>(&'.*(KHDDAB-&+.*+BOJJEH&),&.,B<FKDC' *0-(@KGGBF+)*'#(HCBCFG)*(2*(DDFO@H+',*02HHBFKL0.&(/-MGFHHD+.'+*-GAD>BF.+&*+%GHBHGA**$((0FFGDIH&&$1.(GBHCHJ++*,$.EIGFCE,-.(&*NGDCH@)-2++*@@IIAC-0)%(-FHEIHF+/((+%FGEJDJ&'/.*,HCGBHE,*,,)+EEHNJJ+)-)2/FIHEDC'&,'))CDDKIBJEEEKC$+%(0'GOHJDB,,+/.*KFBJCF(*.+.+ABBDHD*++-/&EBBGDI'-%,((CF@DDB)-'+*+LEHFGH+)#(%%GFGHKG&#&('*EEGMJH'('&(+IGEECH%&/,0*FEEIFG&1()/,IFCAEG-'))-+HEEEHC$$+%),EDJGEC%,)'+(FICFGJ++,+*,?<GIHF'3+'(+DJDHFG"'+&*0JCGGGG-'++).PCGFJD+-,+)&CJEFCE%0),)-BHIEHI).-&*,BNFAFE&$+('.<EHFGF)*.*&&CFGAJJ+-(,,.CM@>FC,*))-)LBFJHIDDDH?E(",*)/DGGBGJ&'&,'-DEEOFH'&&)#(IEFGEK''/()-DCHL@H,0))*)JGEDEC+//**'FDCJF@(*)'(.EDEKAE* 0-'.CHGCCA/+& ,-KFHJHI.-,))1MHJHBB)*+)'.AD?HIA*1,*%+AKGFEK*-)%0+FG?JEG$#*/(+CFHGEF)-(,)/CCFFDI-*%%(*O@>CJB#,),(&FIDDII.&.(0+DFFFC@)),+,)BJBJHC%)*)(,AJHCHJ+&#//'>IDIDF--,(.,LEDGAL--&+*$LAAELA-/ %'IDHIIC-*$*'%FHECJEALGP>F*,-.+)HAFHEB++*,+,?LFKHG%*-(%(FLFDF:)**++*LFCJEH+-*+-%GF>CMF&'(*,-EFBDGJ+/1#(*IGI?IA-/+-(.E=BCFE+)&.('EDK@AN+#.('(HHGCEH/%&&))BCFIFL+/),'(GB=FFF'))&.&FKBGBC+))),+A@HCME(,*)*$GAEH@D-#3%-,FE?FHC.$)*(-FCHKJJ&$)*+)FFIDHL),$")+IFDHEE')(%'-FDFFEE***...CEAEAE-()%,%I>FFCD+-$.+%GHB?CC'&,***EJMJGH((&*'(HCCGCIBGGHII0$(-*)CDEIEB,.1/-)CHFCHG1+(0+)CIMFJE-0).&)KKLGFD)+#&..JBIFJ@+-1)*0DB@FFD$-)..)GHFHF@+*&*1*D=CEC@&)($')IJHBCJ'/(-'-?DCDIE(..+,,GI@FBN+)*&+,ELHDEI(()%+)BEKFHH*'(*+%CEGKIB.%)$.$JDDDJG*'('*'FCHCMM%-*%'!CGCDJH.*),-/DJGHGC*+('&*DBBHEG(/',)*CG@HEE'().42D?FEGE'/%).*FFFBLK)('(--CHE@AE'+%-**JDK@BN(&*+2/HCALFADGFMEC50%2)FIFBI?*+&(**@PGIGI3&*',,FDJFAD%,.3.0D@HAAD(0&,)-HGJHGL)0+*+0DCADJH*2&+,-IGE?=F)),-)(CHKEBE*)+2(-NMFABH''%*-1HDHFFK(2+/-(EKFHJO'/+-)'DKKHLO+#+/*,@FFKEH)+-('-IMGCAF&-&!(&BCHKE@,&.++&EFFKFH'*.%)%ECKHFF2%/%'.DGHDDG#.1(*+GEIGEI++*,)%KGCFG?0(&+',GFFFBN$*.,$+JJEBHC,('1*,FEDEHB*$'',&CFGGGE.%((/,CCHHIEAEDDEK/'')0+J@AHGF'%*+,#CHDFGG*%$,.-IIHGHB(&+)//L@DFFN*/-(&)EJGII@1,%&(+CBFIGE*(&/+*BH@JIH&))('.CKHHKB)-''*,CHGDKH%-(&,.DHFDFC,*+#-)FAGDGJ0,)#1+IHHHFF+)-+#-HGIKGI*&)("+DIEDFG&)()+$NLDBGF&)6)-)JCHHGB/%'%.-GEFEGH,-'1%-EGADHJ&*-').IACFJE,/)',,H?BCG=./%&,'GEHHJM-'+1),EBIHEF,-.,+(ECGIOB&))((0BBIHCI-*,+(#JCJDDEFKBBGE*$#**'CGGDBD(&',(*FDCIKF%%2,(*CKJJOE%0+(.'EI?MFH(*++1,GFGEFF#0')./DFGHJ=(*"**)GHDFDD-,,,,(EGEIFI)(*(**GFHHFH%)(/(*GKHE@B+,)(-(JBFCCF)-'()/HDGCEC),,/(*@LGFFE,.)/))NEBEGD-/+.((DEKI@E(!,),-EEEEFL".&-*$KBFFED,&$+1+<DHKJD+&-+*+GICDEC,,0)#&KFDEFJ-,$.',BICK@E)(*,%&GHIKD?/*)-/)JADIBC),%'14BEEHGJ.*+2(/D>HFFEEIHBEB*&)",$FJECED/,*-%-AJBGGB*/,+',EHDIAI-/.++-EBKGFH%(%)/)HDFJID*)*/-.DF@KHG.&(+-*GFFBDL)&'/,0GGEIGB.1%'),AKECCG(1,-0#AE>FOF(+*&)*HJDBMD(#,)/)EBIKKG(-$)+-GHIGEF'',,*%GADDEE%.0#*'BFIGEG/&,&/*EGHLFB*,+&.)EFGDJC1-%),(HJDFJI-.&-++KKHKCD2$+-+/FIF@HI*,.&2&LKFFGB('.',/KKHFFE*),--&HDDGJH)/('0/KCHMCC3(&/+(HBFAKADFBFAE+''-%(EJBNA<00+2/.BGECCD'$&+$IEIKDF*0**/.JCJ;JK(%%)#'CKBCGE).)),,PEEB?B(,,,'(EBADBD,$''.2DKKDIB-&)(-,HGKKF@*',/0,GJHKGI(--*&,ELKFFC'.+$*)DDJDE@.*1),(CIE@FF%'.&)*LEHJ?C//)&))DEFKCA.20-./DECHEE,+,,+*H?IKEI+,,+,+BHGEFI,(,.)%FDLCFD-*,.')KCIIGE,*(%))?K@EDJ(.,+(/DACJDG%$+)0'HIJKE@),(./&CALHDH-(-(.%GCJEC?EEG?GL)--/2%GJIHJJ+*.&*&DEEFLG*,,++'GE@@DD')&#*'IBIECF''&)-+JOJGG?".'+'*HGBEDF$%0*1+DEILHE*++(-0BCGIKF($((*+FHGCDF-)/.'*FF@DFL"+0-'"DDJHKB%)+)(-CDFHCE,*+',+HFFJIC,)*,'(KCGB=L,+(*+&IDEGGH5()-**IACMEB-.,+*)HNDGBA2,+(++FIFADN&+***,LEFBCD0'*-00IKFA?F-0+(--DCIFGK'',(,(HGGAJE($(2*.DDELH=(,))/-EDIG?H+(),#'BDIJJ@KFBEFJ)'%%-'FHDBBF)-%*)+JFECIB)0+*,+FH>G@=*+&&,0HBKHBK')%(%(LKJEHG+,)+.(DI?CDE,-*)&-DDAGFB$++$)+JEJFED+*.)-*BKHEMD+%3)+)GFFJ@G-.+,)-CFLBBE-(,%)$KKCGH@(/'-).@H>JGD')%'+.DHJEBE+('+%+BHEGHB%-*(&'BMFDDJ-,-'(+HKJIEI(*).*.BII@KM*).--/CKHJGG.****&AIEHDG)),%+&BGGEK@,)$&&*@CEHHG)(//*.GFIAMK%+&..(KGAHAB.('*-%FLIIEEJIKIAH+.,*,(GCHAFC+++)',EGKKMG,-&(,+JLDHBD-()-%)CBDLCJ/22++)CABF>D2)0,',IIGEEH+.('.+CJHIDB#$+#1(IKJEC=+*,$++HGDBIH)*)+#.AIFAOH&0(((,ICIEDE$*,(+'KCGL?I0.++'$ACIFHC.4('+)EBIFJE'()#*,G>GILA+',(,*@JCABF.(-).(JEFIFC+%),.(DDJHGL().((*OEKCEI*+(*++EA@EGD(,!,'/DCFEAD*+/+"-FJDGHH,)',/'BGJEF?/)*,(-HG<CIF-).'-(EDFIMBEB?KHB&()0/*HJEGEH1+1*&&HJHFIP+'%%)(HGJKHE*)+)+.CKIJBD)'--#%HF<EGG)&*/0'CGHB?B/+)&--AIDGCK).//*&DGADFI,%0#-*BELEBH/(+,(-CFF?JF%$'/'*IFJ@EG&0'(,'IFGDDF#*'+-+DHEIIF-$,-)/JLDOJJ)',-.+IEAEE@)-.*+,BFAEMF(-*..-GJAFGL))(.3(JICHDI(0'0-)IGBDDD1*,).#GEMGMD+/(**,FELDBB..*%*-NHHMFF+,,*,&BMHIFG/&--0$@ICCCH/-'&**FDJH@ECNLCHG(&)(/+GCDJHI*-)/+0DH?ICE))()),IOFJDK.,1/--GDJOGD)31.))FFFEFD)0'#3#HEDCEC -'.'1DJCIAA)*,)-,GFIHDA#.,.(*KEIADJ,.(%(&DNCIEA.+&%,%HDEMHG(%#)1)MBJKDG$''*'&JCJDEC,#0,%.?FD@AF#%'&!*DJCNCD+).(,&CHLJG@,)'-'+D@DFBF,++2+)AABIEC(('(&'L?EGJA+%+,*-FKB?CD*&(/!,HCIIBE**,(,&EDEFMH(("'+)FCCGE;.+,)(,EGGHCC.(/1)0DCDFIEICJJ=I&.')0'HDDCK@*.&-&+ADJDMJ,)'*-%EFFFII**-*"(GIBEFF1%&,0&CDCFBA2-1&.-GCMAGE#()+((HNHDGJ,-+0+&JF>?AE(&(*,0EEDFFC+0-")%BBI<EA,..+$,DHIAG?(/.,%(N?SGGG,,)*.%EGEDFD.#*'1.CFCADD/-.('.IJEJOD',(1+*?KEEEE,1(&,.ELFAGF--*&0,HHEEFF&)!+-2IH@BBB(+,0))FNCEIL)%',)0BJEE@G'%0.(+I?KKCB&+(&*'LEEAEG"*,,-.DIJKIN-)/-*+IFHEHFKFHFDG/#&$',LEFCHF!($((+BHGMHE)/+,$,H@JDHE#/+$,*GBNAIA(,".,#ICGFCG(',))'HDIG?F.'0'-&HCCCJB'(',)+BDENLG*('&&#HEFEFK'0,,(,LHDGGC*))0)*LG?J>E+*+'&*PFGFHK*,-')(EFHFFG#')%+(HABILN(-+%('EBGGDJ*)-+''KEDEFL,.-'2,DECFE?),($),LHJFHD*-.,..EHIH@J-(*((+HAJMF@1',&%,GFMCDD())&,%GHDGGG)2(*/)IGDACE-($1-)FDKBCE&2/'0+HECH@>DHGIFE%()&$)KEHFHI++)'*-?EACJE/)+./&EG@OGE*++/+&DHDCFU,1)*+&DGF@GB.-+$&-HDDHJI'2%(.(DBICEF*,(((-EEKIKC%&(*10G@DEEF.*($1*DHEKFE-'(())LLHEKE*,011%HH=HDB"'()).FGICEF))%%+1LCIAIE.*&2)'GIECDH%.$'+,HGEDFF,0)(+2IDGGCE)&)&*-JAD=HH-'.+.*IFJDKF**+&-&FBKDAE$'(0/"A?KALF.+..%)GHMJJI/2&(##@FBGBJ)&0-,-JGJNKG,2(%*)@FHDHEBIGE@B&-$'-*EEBAIE))+-%+BJJ@DG-#+,)*GII=AD-)&('#IJFIEJ*/(/%#DDGEBC+()'.'BKCGEB*+.+&.JQEEHK-1*++-FEC@FI1*'0(*LFJAHE'*.)',EGDGH@(.((&(JOCDII%'%&1)DMELDF(1-0("EFECFD.))%&(LBLD>B,/+-*-?EJCBH+)+*&'GBDGID&/'/$*GEJHFM/)((%&ILCHGG**),)/I@FHFI*-&+,,GFFHEI.)'-/-H>DCFJ+&()),HJGEJE&*'$#+BFIDGG%-/*+*DDE>CC(.*+'%DEJFGLFCFB@K.(*+(/ABFFGE2&')+.KCEDEE)1'%''GDBBIG,-"+-*CE?DCF0.&*&'KHGJGH((#./1GGGGCH"(#*-*?EKHIF-"-(,&DGFBJA'*0((,DIBCEC(',)-&ECECL=%,%+..G?AHFE0,%)/,F@GGEL+)*+*/FMGBFB*+'($'DEIBCF-&1'%)HFKEJH'#&+(,IECIDE.0))&)ADMGDL*,+*(-DEDFF@+'0.)'DIIDEI#-,(**;DDBKC-%&)-+EAJ?KD*+#*)(EEIBKI**+,&%II=G?C,)&&+$GHGBDN0#.*)%JIJ?JFFHBGCE+&.*$+AHE=@F+,%-31HAFCEE-)(()/FAEHKC.+,(',FEMOGE**-))(HGFAEG))%**1HFDNJF''/,((HC?CHD-.*')'IECKFI%,#+,'FIDAFH')*(.3FIGAHF-'')).IJCHIJ*-*'/1CBH@IC+*.'*%KDFLEJ0))#/2HEJJEJ1.%+.,DFEEGE(/''*3EDFIE@+(.%(,IBEGCI+.-**-FIHHDK0(0#(&GKJEHB%-+)''@LLIGM++*+.*FFEFCC*%- 0/HLGDEB-$%)'+FJGEIH'%.&)-DGEEEJ(,$,-(EG@CKNFKGAID.-.1$+FCH?EI.0(()2ICEDGL-0+#*(GKC@FF-0&.%*JIIEJH&*()(&IHIIGF)).''&F@GIIJ-+-*0*FEFDII('..$'FFIIGJ#*0',&EILIH?+&$(,-DHJEHB$++-((EJEGCG-($*%&CCKBKG,-%.+-EGHHJB+-%/"%IDHJCB,',*&+I?BHAF+(-'*-MDHCDG/.*0-(ECECNI+.+'++EHJHGD(*(*)(IGIKDI%#**/'HHHFDG)+&'&*FHDEJF,,,*)+EADLDG)#)+)2AA>ECC&'(.#*BFHKHJ+&&*,'>G?II@HGDCCC*(()*$E@?BFJ*++,",IDHFHE'#(-$/H@HHEI&),(&,HAHHGH'+'+0*?DFHDG',+).(KDHEBF4'-)$*DGBAED+.%/''HELHJ@/-**+0HMOOFG*(-'&0HIDJAJ,*).&-DDIAGC(+/0*0IIEGB?00,+#+DKEIIJ'**,%#GHEDKE',*''+LICDEB(%'&/(GIEEGJ/*,.*.?MNEHE.'0-((FEIFGE'*.0,+EGCBGE/**()#CHEACJ$%).$/FCLBFI)+*-.*EKBIAK.+%-**HBIHEI,*-*-MIFLGJ(*''-+HEDFBBEDDIBD.*+#.)LCDDFE1(*)1+FKEJGB+-'.(+BHAEFB)/(.)%CFL@BF&()*$)GKEFHJ,,+* 'CEBGAD3,/*(,FGKBEI,)+-.(DIIBEM().)-*CBDDHD)1+$'(GHCEEA()&,),D>E>FA$(,-)!GFGBFL,&,0/(LMAGFI(+*&%)HHAIGE''()/(LHDMG@'/&+$(CDEHKG0,*-)-DD@BFE$),,)2KDKKGD$0#2,$GFDGGE+&*,)2JGEADE($+%.)GDEEHE)-)$'%FFG@GF*$&*/$LJFCDH/((,(&BCLHDF"(.-/*HIICBDHCGJDE)/*,,&IGMHEI$(+(.'EKF@H>+.%-$(FFFLKC$*-%,/AF@=MF.%%.%*IGI@FE*+**'/EGHAIJ*),(-"GGCAIE(/'+'/IEDDIH+'%+21ADDCID',+***HDJ@DH)+)%,,BLBJHH*'$(,%GBEEEG+$.& (CHIAEE(+".(.DED@EG%)+#%*CKFIDM,'*"0+I=LFEJ'*'+&,FJDHHL,.+.(/JEBFDJ-/",*'AGC?EI,+)*+(DFHBDF((/$*'FEICIF))))')BFHFDA($')1,@GDCDA%).+&,P@HH?G&')-'*IHJHADGEGEJD.%%'(,EBFDHI,%*&&$AGMCDH&*'((%=GABFE('+*1(DFOBHJ$.(&(,EFGIDG$('.'*FGJHI@+0-+%)ECIO?G'++',,IBFCDG(&%%-5CJGILG(&$-$%HHHBHE%..1/.JIBIIG(.-(*/AH@;BC),,#)%AGDIFK.&$*)+@CGB@O+,&/')EJGFGJ)&!),(FEGFIF*)1*(,GCMIFD'!'''+EGC?FA+/+$+,IHD@HI**+-'%GEADHJ+(0(()EHFECB$*((&*GILLHJ))+)/%FEGDFB$*&&('EI=GFD*---+,FGEFJHEGCGHF(,&0(*DE?DLH('(*00DBHCGH)0-,',FGEHBF,.(1(-CGGDAA++'*/.GEIH@C)*3&,)IGEGDD*(.2-)AGCF>I#-,)++LKOFGI))**%$BCLJJE&+&*3.LBKEFE**&&'2HJLDJ@)*4,4)CHJLJD*,*),'CDHGGH, *'--CFLBBI(#,'*(EDEHDE$+#(),HFFECC&+****LDJCJG/&+'/&JFJLDG$$(/'+EFCAFG,()+)'IGABGD.//3-0HIHKDM*(&-*-CEGE?B/+*+$-GFHCED-++'%)BFEBLB(-*.*)@EEFGIEHLEHF')&-''AGDEFE4(.'.)EI@HDJ&1*%-*DHHGHG)+')-+FIFEBI(.'-.)KKHCGD%+('/0?EHEAB+,((/-ACDMKB*+.)//IBFCAI-!3*%(BFHCGB(,((,.DJDMBH$1+(,&IF?EMH(1,"$(FBEEGI+/&+))CAIGDI)(*2*(CCJIBA%+,)/.>EI>IJ+#+-))G>DLDC,,'*).DLCCKF'(,5.0KGGKHD+4+'**HDGFBA')(#+)EGDJGD+-)+**DNEEHB1,.$(&LGFHCN%#**+)FDEJ?J&*.*',IJJ@BA$+***+DCGGCHDHFEFC0'(%./IDNDED/*&/(+HGGGCL(&-+-#F@FFIB+-),/-FIJLJC&,*/%(FDHBFI),%/+%CGAIFG&)-.+$EIFIFB(+'&%)JEGKHF/,+'*(CGDHLD..,-++PFEJFF($/(')KDEKCJ0'0-' GFDI?M')*,0&EEGGEF.(*,,.CKHJBB)*+)-'HHGCFE(-$*+!:G =::6/6158E+J=4.2-?:31;>9G1H;'.A0/23=?8<2F,F;8249*B-29B>3E,3<)%-5)<M<;1584;>::?8>;G=#CD5BB=?57,74,/;>B8@B54)7?$5CJJMDH,*//*,LHGFAD(%*#,,GEEFIF)+,,*)M:B>ED%)$)'&ENGIEG*(,(/.AGHKEE,!%-(*IKJBCC)#1&*,JCCGH@../.)+FKDGF?-(++0'LFBGFJ(+,(.'GMCCHH**$+-)GFFIBI%**'''AACDDC+$('+(LE>GEG+%()!&ECAIAE,,&-)*CIJJBC0*)(+)12!0E5%=/6DCF7:*?1D9,63557>3(?26?/7"I<,*'799$:</98'$):;;'5/=9/>$6797C+8.F8,93C;.<2C>>9,999WB8.7055I=C9>'22G+>026DIENIJ#/0)+QIFHEH&',++,GFECFK.%'))%FBGLJE,*2+"%JGIJG@&0&%0-DFGAIL1*,,(.DHAFJD.((*'$JJE=KF%+.*.+DGHFGH(---+.LFFADC+,)*),IDCEFF%$&--+FJIGFD/.(+/'HEKFCO!/.(%)BAALJD,+,*$(KHFIBN)/0&&%CAHHGK+$'*!)@<6(B&.0AB==7567BA:R766<1<::)7;C968*F??84@.>8A51;68G,)D0;29HA;O)6 5?G62<2519?14?4)A@>0:GLEB7<4-.CI<IC1G6.CCR-48<4KAG?HHE-)(!-&CBLFGD$.-**%ECECMC*2+%$&HHFH>D-+'$--DCCEGI)*+''+GIHHCD,/))1+LHEI@C)*-#+'DGFKEI&()0.,GHLEED'2'&.%IFHGIJ)+-,*KECFID,))&-,FTICME$')/()>IJIKC)1,1(*DCHABH),&$&'FADEBG,(--/*IIHIAF*,).',>/?54@00$AG/545"=:7)4=<A>9@12?>5/BJ.8<8;1=.&HC0<7?5313B5()3B3.=/DOC30612E:.=524821,4;<;$5*A9%1>(:F7?7A+#45DN8F81?J?BEIC+'*.0(EEHCHG(+,0+*NEHDJE($("2$GGBEKD,&(+)+CDACDF((#+,0FILFDD''*&-EFDBDC+-*21+FGG@HE+,*/+'IG@IBD--(/.'FJFEG@(/.-(1FGHJLF,'(&.-H>LGFB)'-2''FFGGEK-*,)*)IEBFDL),+.)*JFIFHL.'+/(/H@@EDM.,**/./*C5==I97=4?=?<,-;7CF2GB2>8F"63=?2-0D17;=?5373-?-5!>13#!87.?+GH,44ICB:1-K53H(2'H;9EIA5F,-$@I2;:<BB88D=&61=8;23J:5HIEOJL',.,0$DCEGFF,*)+2(GGBLGH''-,+(GFDIGE0'*))&BDDGFJ2+)%$$CCJKKD.&**(%IIIGDJ++&-%#GFH?EC+2)-+'HDEIGG*+.0/)EBGJCI.&*$/)BCIDHI'*,'*(KDBJFG*,#&%$GKJFK@(-+)(+FK?AFJ,#('.)DECMLE)%*(.,DKGFBK+,+*'-;@A,.4-*C+,968/695<4:387?FI3);'41:GB796>347;7.923)4:8=638-+B5=5C81,;5A5'J>C7I@;6I;>->?015*CC?I8ECCC0?)9@-<8B4$(4?*CKGCEF(/()('DCKBFD')&,+&FFLFAG++.$')EGEAHA,0)&-'FLKGHG,*&,*,?HFDIB&.(-(,KEFKCF0,*&('CEGFDE)-'(*2JFHBGF,)0&')DCIFFL***+*+FEBAFI,,%(%0IEJFDC1*)1.-GCEGAA+-++**FGJHJI*$-,++DFL@FL'#).&+FJGJ@N#-.%&,91.=.0AJ><D<)->5;?:?;29'?2(-06B948/01L:C<,2=<9,@2>A8B2:2(>;>-0OKP78-366K/%:H;)8GA>04#>=;7E&FA84'8<9<$;1?8669.7@>*4DIEEF@,1*/'+GEDBBH',(/")IF@FBF%)&11+IBEFDH+()+0.EEG@GI*.,.))BLBIFB*(/)-*ALFHIE%-&(%)FMEFFA.*)0'*FEHKIA-,"(/'EI8AFH,(/+&-BKEGHB,)'),0ADFC>B.''+*-DEIFIJ$,))+$NHCFMJ(,.*,+CLEGII-(.+,)CDJFJA()&*+*()%6B->F=A:4<0)C&0>@11<9&2770>A5.2;%@>?6:K+60J38;F69KKA:G/27E6G33F91B9<1D@78$?=)0A2@@B745?B9I,2@;+1L4=(6:?A)64<8G<C@>ACG.(+/()FFGAHD'$,+*,GANFHH**-*"MIGDA@,/)(+,FDGHBG'(-+-+EF@BEE&*'1%HIFIH@-(+%-+B>JAFE))'+%'EE@BEH',+)+'B?ECFH,+-+,3JCBECH%'()/'CNIFDE'))2+.GIIHGE*)-%0)KFEODE-!*&+(GIEIEF*-+&''GKJDKG'(-&)'=O.*F=<',?6P.@;3A<I<4K-A C>06&>=,5=//9A:3#528E&.3C2;<5:88E,&9/G8?9?2/31@#H@*69>)A$59E.CG);C/>:93<C254?:59>3.@,I.FGMEED%&),,,L@DBIM+',',,DCGGCG0%++-,FNAFCH)-+&'*?EJDGG()+-*(LGC?EE+/,%*'>ICDEK$-.+'0HBFI?H,%+%++HIDDDE+,,%-)EIF@EG+)*,''KEEEGB*-(/('EFNFGD*,'*-.GGEIKH)0%$)-HHHGHK-+-/#*FJBGKI.3-+))FGLGDF+'-))-5/>1<5;E4+4G6 PD@E;432137aA(?<02)'86?C:B70>954A/C?:<6+>4/8F71;DOY-1.0%;?7.;9FJ8;83P34;;:8.K.3H::9"23?79;+1E749>9?HHDLKCL'*)*$&DGJGAA'/*(,*CGHJKJ+21()'EGIGIC'+&+'%HGIHEH*,+'-,GKHKBD&)-*$#ACC@IG+&+(+'DEFLHD#2&(%,>IIOIM/%+*.2MFHDGA')'-/*EJGAKI*)++)(IE=JEK&&,&0-AIIDGH-,-*(&BJEDIB(,(+-'HCKFIB)*."++?KBIDF(''***+=81F;)--.<0HR=:3?3.'">A(92;3>2@*J)J8?.932)9B+0+CI81D6586+7<72L;MK2<30(ID*+<B3:.<.TB9I4F8=:;F3:2982=!.&@67?0CC35*9BCHGDH(/,%*%EGHHIJ,/*&00GEIEHG)$+%.3GDABHL))+'(.GEHGFD)()*&.LBHCCJ()+',,BDCDFK)),*.(EJBHEG-+),.&DKIICD (,&+-DDDFJD&+),+-DKGICE$'*)'/HGDHHJ+/*%.&GIJFEF'*0%++FEFIHG&*+*$)HBBJGL&)+&).GL@FKB)*((0$>B@366>=4,1F@6/A<V2?18ODA@A,?*CL:66LAC,13%1&7(0;C.%CJ),-DB,=7@)64G9;6?-M;D866;=8FE65388;7O0@64A34>BEH2<A3:D;C,;15FJGEFC-++(%$JIDIFE/$.-*0CGKCFM)+(,)&BHIICH*++%))IDDHHG)*)*,-JIFGEJ+'&$,'DC@EEM*/*,(,EFFKGC'*(.')DGHCGK,.+ (.AEEEE=*0).'&EHG?DD)*.)"&JGIJFH*-0'+.AKEGGC*(,+*+JHDNBK(2,,/%CCCGGI.+%++.HHGGGH%+('(/7634/:1@61@J?,10!5C*6672*6,7B<BA%6)9V'4>D-2.'9B86-3>C30F8)E:@=22+<G4HA18@FG67;B<4J8.0-9H)7506/M)L97;?G:,&<>E1599<3AKIIJF%+)&)+ELCDHI)0/(%,KBLBMK**--(,JFJCBK-+*%-+CH@ECK)1)&+*FFCJDA---)1'CBIGOF/,(()(JFFDDG***)),EB@LDG$),-(.HNEHGO('-,+-GCGMGD*++'%0EDIKJA*+%&-+CGMIFL%,&(+,DKJDDG,(-+/$MEFIHG&++-&)HBECFC*).-,-7$+N64/I38;>,B7:*U<>?:AA2>.:A=-B3,8H4/I615*5=1>B><I9>8-CFG@,2>?D7:KC(H=1CJB2<E,?7:;7::I07?@?@,CEA-5A5B990443<DCHJIFEJG+)()-.FADHBH)%0)).MD?JJK+.(,*,DGFEEI+,))*&NDEMBL*..0,&FFEFCF..((*+FDICGB+',#+,FEELII(**/+*HEEHHC.0&-.'KHBFGD,/(%(,BHGIGD)($),2CGGJFC)(+,(+HDEEGF0,.2)'CFIBCG)$1)/0CGFCJG))+*++EEEHBJ(+(*$,0/2+#>5O8395?=,@*BJ4@>DN;8M24483'6;HM=8>F;!/:D+=C=C?>57A96%HA67.00?6*-1;J07+61;A3>"4?:3,1?L)!3;1)5CM/74:(449IH5@7>FCDMFF))--)(BJJFF<+.-(++HDBGFC('.*)+KCHJFF'+.*/#F@IEIN%-(/-(AEEGIC-*-)/$DFHGGD*'*-''CEKHFG0%)#(*CDCIIC-,.'*+KBGDIH+(+$**GDDCHF()+!+/C?EGEI,,$-,0IBFDFE/$)&-0GB@DKF'$*.+(DOIHGI2(*+&/GKBDGA,)*),"7:1+-50DAF7H:,383)7%C402.0J2%>=B<2,8HD1<=Q)<B@F7169:5:>6C()0,=,N41;@DD91?/03?D:I:9-?HG03H&H8,;0?>57<D74B+<7;6='0#0DAAAH?).*,,%HEHIHE*,+*-'@EFECH*)..)(HKCLFH%"(,&+FGLHAJ,)&$+.KOHLGC+++().CGAHGD(()**,?CAFDF)*00(,IFFMIK.),.**IDFFCE')%)'*=IGBJE'1.*)%CBHCDH%*,*(%FHFHDF&2)',%DFEEAF%(+*(,DIDGBD*-*%+&EEHHGF&(*''-5.-;71.B?/6?59K0F,-27L,2@->)4-3MAJ+V)K7E8<4-)M<;(<6B-@(.BEEA4C2E'8H2E8,,:,4@9.='.6&C2533>1:5<*4:/=F:<6L(:?45'1$J;1FAJD@H*.((+(CCCFE?,,%-(%BDCJGG'(1.('JEHFF=),))*)@DIICF.*)&+*HJJFEG-/,+/-CDHD=D&.,+)+KFDMDA%)(+/,CFGGDH.''(0-LSGDAD,0'.,%?IJJCD-0-'*-DABCMG(.0%,.ECGBLC.%(*%&IHGCHC/".,+.E?GEDC(*('+.DDDECJ%&,*+-:,<G12;;E@<4968>E:0?D)7:=:68B.CA@2038/<E3.66<*0.-@,MB@+===<,9:9*.;;/>739A"N93*FE*,F3973:C9/>./;=P05<R2B:78D;53773SIDFIDH),0')-FEKDE@,.*2(*FGCLJJ-"%&.+ECJHCC#'!&/&GECB>C).+'+&MGHCMH$-)+(*GHJJKE-+''%'DHFGG>.)+,--DEFHIF)+*'++AMHEHI#()*')FEHCE@('+)/,IGFECA'#--,+EEA?=H&/+&*,IIHJEO+,%,/)EFCEFD+12&'/J@JBKA,&+))'V>0-728B5D3??5T07:*ELB<E,6G7+5->:F55;,;B/1(:<9C*6;,,:B>73+;L;@;4BA731D4:<)>89<66@8:94=67&$4A68,1T659B;8/;@Q9-6>IGDCAIA&%/-&)JDBEMI)+&-+.HGAFFH*+&+.+HGBECG")(-',IGMJAF-+*'#$I@JDAD/)()'(BLAJGD-(,0+(GEGEDK+/+&$%CDKCEA*#'&'&MGIJCC0'*$)/BGGDEJ+$*)++HFNJF?*2.,.%@DGEEH)*)&).KEDBBH')/%)!FJIGFE/*.)+*FGGIJB,%/.+)44@>4::4-L<C89&6<7$>,>A8A,<GW6,C+<.$?=;7/2;69BBBA460C7*=K,+3H%A<?,C+..92>9'F?:.>2E@G8<:>@BFL9457I;$4>2/:=O1#H2?#;CIE@DF1*+2,4>FGBC@+++)+-EEFEIE&%1+%+B;?HAI&/.*'*;@LBEC)))(&$HGFGDD,/'//,FCIHIE1-)&)*FIBEEC,./&+$GECG@G,,',-,HKEECF,$-(-,IDGA=?(+)+)*EH@MDG.2)+'*EAHE@F+(1%(/KI@CHF//'$*,AKHIEI'*+..'@A@FDB,*$-+++3C8/B(F6>6)D;E,'6A48LHGA@418516C4?<(194:=.:1<///)0+=68AA1;T.HFA9B=0=,1B=2-3F64.>D@G6=2@3)C2,B42+$;E$,A8J8K1>41.:BGBDBID)-1*-+LFDIC?(&)*&(DHGCAG%+++$-EBFHHG''.*&/HGLGDF$&)#'+EADBE?."+-,%GGNIGF-*()*&FGFDBM&--,,&E?MAFF'-'0/)HLBCED',$(*.AGEEEI)-,%()GHIGLC**+'&#FDCJCM).*0%#HDCE@C,+'-+*DGCGKF*)0),'ILGIHE)+'*)-?<5GA?98FC<E.-3C,B.9A,9E/>8>?19<35;>>E3D/9.;;B?2560$;4E*;F195?%-<>1=JK?CI,4?8K9.7=6.A?IJ/E.C..,7;:.8%:6*6*:2?F-6?EICGK"1-+#%EMEFCJ%')'(&HIDGCP0+,'+)DLEDFA,'+1))DHGCLC-)-$-,C?FDEI*&&/-0BHIGGH%.2).+GKJGHL,&.&)+HFGCFF-*/,/*BGHEEF)+))0'INHGIE'"'+*(BDEDD@'0*-),LJ?CJG('),*,DGEGED+(*)((FHOGBB,&./'*DGJ@HJ.(,-2*@21;=';4@/D:71.;="A948*94=8B>P/M@*CD*/9&B-;DIB>D211<9:,,(;;)87+(3@B52<<94A2&'-?>6PA8>0366FJ=&07*44*E+H;+52AE6(5>B8EFGGFH--&,#*FEDCIB(((--)GGIGBB.((0.*AFGDCK%)(&"(AGJEJJ,-(*)-@FGDHB)".,--IDDBLG+/)*%,H<GKGB,*1(.&=LECGH()/**%FGFIBK5(,& 2HGI@PB++'++.FIFDKF/(/)-(CDGJHF,,+$*.DFFHBC-,-+,+BDFHKJ(+*)'%CD@DIG)'*$/*==?112@<7=)<6,/H/&H&<K568+7:L<9-D29@);%:8<)A3+E?I60=90@8447<+2%6I5>89:/>A6AAKE:A/ ?&9,IC:/;'3.4V/>(B8936$20P5:40/4MF?KIF//0*+0BCLJC?)+*-&,IGFKGE)-+***CGHIAB.(,-&&EMCGHC+.(*-'AHDGCD-#%+(+DGHFEK,.#,,(BKFAFC(.0(*+FFHEIF*,(+*.FFEEFN1-*(,/AGEHHJ*(,1,/HGKJBG/'.%,)HIFGGD%+-1/0ADCCGD*'--*'DHCILB*,(-+)HIAEGF)+,.%$38>7.E+499D8BFA5:54&:89/>/K5@574?0:(@;=B2;>7?;<:7B>63"39=62&22-"47<?6.5%:4-4*0B&,*E41.G0<-0(A!*64;?D6F0=,8&?.89:(FFHBKG1.,-,/EKFIHG..4)/&GCJBAG**,''.EI@BID'-*,--HDGK?G0',++*KGL@?@1/(#(%IHHDJC++.#&&IICMLC#*)+&+=KCEFI/*,$+!CICJQE*.-/'(HGKGHF*+)+()GKHIFB+-1+)'AGJHDJ+'(,)&EFCECC&(#,.'HDHCIG(-%-))DEIEIK'*/)!%G7(+6:395"560>;;F<+5B4K/C2*7?068=;,B-*=;16>=62377"07A<>4+<R094A33O):7 56>;703,2.-*!97IK:*788EEF.0L<7//"E0+=I:5?;?<EEEIFH#+-+$)IEEFFG(+0*,1CFDDHG$''(&-GEFCGG,'%+-)FAEIJG%((.)-CBMIAN*.%,,*EKBCJG/'%0#0BEIFEI).%*,.IGGBED.+)%')DAEBBE*-"-*-ACHCIG0,.*#.KJJF@I%*'',,IDCFFC+'0,&)GGIGJJ&)-&**=OEDMA',,(0,FDK>HJ--')-(E5N$0=?P76=7F69>3AG60$'84$-.)@0E8;1;3:B8=A+15.(*B.<@DBI2M,<7EE:3:&'D:/;*>+?<I'0+C$@.1@;818/2,<40*1E&;0 <7<46C7>8>:BIEAHK-,$'+)FEGJKG,1(*0+JFCJK@.,(,('EJEH@H+&'++.IJIIFO0.-*+-GGFDDH,)'-+%HMHAGG-&+/,(AAEMDI%1)(''NDLJBD'()'&+DCECGG+/'(+*BGHHEC3$).(&ELEHLH'+.(.-DJGHIA/+#0+/JECI@I,+-*(-FGBEMG*)*'&1MEKNAG.-%*(();3',8,413F=@2,=.651;-A0<L.7(;:;@B<<65D0-8IC8?27DJ.:@4:5)31:KM?4.8.6)353<B?D8:5.A1=75;F6&I5,1E,15#7J>@79D+4I:/;3/MFKALE-*4'-)HDBLGJ/%+$**EFCEGG -+,()JPFBAC,..'-+INDEIG)&+)-*OEHFDG,--',&ADDHBI)%*.(*HHDBHA*%)/*,DFII@E+(-&.&JDFFAH()(.(.AIFIGB'3*,&&IGCGCC1*/)%,DGFFDA,*+)*%@DFDBD+"*')->IG>FB'+(((,GCD@ED-'--0+(=)M-E.,8882:(G?3:/(-95(D<DG<48*161/96E:6I%@@?@4-3D+PG1=ADB409'S&M<*);:>P+4A/(KC;D&H7.IQI8GJ)>.7/)=170DL'KD)(>&44FJAACG+3')"-IJCE@B.**+,,GFEBDG))$,),NECIFJ-#&/#,FGBCIG*/*(+*ACEIGG(*,(-+@EDHFD&/-*)-GL@J<H)''+&(JDIL@G).#*%(MFCBEF&''*"#HCKDCC)--)-*IDFDII)3%)()JIEGFH(/,.+,EEEFHG,'"-,)KDCFEH').(-*AIGEGI**,+1'<1=@C-42Q:3<2>1B66;(83-7'36JO29/=,C6:1758:JH=.;=D8#:()6G?9HC<*FD=>+&3.RF6:=I@8.:*?<3;*4;<!0(B+G:<9(49C5@I6-<=KC:AHJLFHH*%((+,CAHBED")%%#*BCMF>C$(,'%/A>BILH".-...GHEFDB+*,%%$EHHEFL*-$(,'FKFDDE)&+)'+HG=EDH( ".#)BFLJBG*-.()(GMDQEE&)+*)'FJFFIE$(*&%'GEBGJJ,&/*/&HJFOBI+*/('0GGEFGB/+0*)/AFGJJC*"'+)%GGGC?H%$,)(.389&FI4;5$..5F!:>:2/3C<6:F@A=974M)8C+1:X,3-6,9=1+=92F-54$18=9?IF37/$6H:96-/<C//0A<:8@:H/<6:-MI4@:-@$<J3>&&;G=98)69IHDDKC&+-()!ICFAAG+0).**BGGC>G(2+/*-DD>GCB0*+)('HK>BFJ-,,*,,CFE@FH3)*,('FGKGJC,()%'/IGF>GE,--*0)HIIG@B+(+*+$BAFECG-(.'.(EBBCGF0*1'*(KKEGGI%#.*'+B>EFGE*'*+&+GBKKEK%&(-%-ECHEAG.$#$)+CGMDJC+2--((=?9;98A0?95;;3-J>:.=:@9E-/:=A&;52H7<89J+9:73@4:AF<>C8:9!?".:H7,8-+79>0=*,61;1;7E=:-= 06B;J4I(.91#5(5>94>9A5;@HFEBFFIFG-,))/)LAEHGJ(&),".HDHGGB..+(&'HALHFI'-*$,+GADDHD-(/)&0KGFCCG'*0)(-CAIFJI**0/-.HMG@IC,0(',)ID@FJG.&/-)'CBA@FH.,*'$+DKCIGH)('*$-C?BENL,)/,%,GFLDEK)-*,1.@AAJAD*(+0/-ICIKDA*+.)+.HIHHIJ/%).)'?&0)4%">'E00A38259;98=9:>/Q,$F?;5(2C/0.@@,!G:?*A315"11A=/<7A;42*MB69;;35:&6I6D?@5==/49.-O>:2/=E7!?);)4DO:JK,C?:?@EI@HF'0&/,'EGDCKG&*,&-*CGIHDB)-(,6-IJGE?E.+,0-%GHJKAI))")+(FBCCCI%#'%,)KCNEE?(.&,&'CEHEIA,-.+($EFGGKI()+-&'FABEDH((***(HJEHGJ+$2--(NMGJFL%/%)&*>JHEEE+')('+IHJ@LE,,,)&,EHJFED*,()'*LFLIDC),)**$J19HC4@H9<@9-=1>%F(<>:,8@)E8,NI3>.;>2D:==8-88F+B3B),?36:=>/=??:5F?CBBJ:84H4JFAA84=4-H6A>I-'?K)HB3@3=JX740;8*DCG6-EJIFI?,3.(($CIMDID)$+(,)?@@FEG,))&0.EECGGG+-.)'(JEJHGC)-),),BECEFI&'&-)'EBFCID%+(%-*HEBEFI,++,,$EIFDHF-&&,&&JAKG>G)%10-%:EIHIK*+,(*.CCJICK0&5#*)>IFMDG-#+-#$@JJBHK2))*,)DJ>CII,+-+',F>DLAC*()*)%89I5G3S%6<I35=:-<N3>9:F@@?(;B@.<)<32@6;B=<&61;58)+/2)A+=E3HO8#;787+>N*.7/0#:H6>G5>7B*:)/A:1,;I%?.?0-8;GH5=2D586'5IBGKNK-))+,*DA?>EC'/"(-(JJGKGG+,*(++IIEL<I-,)/,0E@CBJD*$.&,(JAE@GK%0+'&'?JLGCF.+*%)(IFFGBI(*+)-&ECHC@E))()($MNJIEK'-,/'*CCEEEL/"(*&*ABDMEM,.+&((HFDJCI)'##()GI@IEF(0+$,)JJHCI>+*.+)&>KDKK?(+-*0%:<;3<249C@53J0Q0/..C*5)A43+*,G)92:+;88/?1-77?99D2J<A;?D:E.<@MK5?ED6?88C;6@CKF726?;%538,2(=3(EAD;79=P9%>4:>6200E,EACGFI/(',)-HDKFGH),5,%)HHGFIG,(,/!+GEEM@C&(/+((KHCJ?A$),1.)HFNFKF((+,+1DBNEHF$4,&10EDFDIK+(-('%EFFHBG*0/),,CNFEAF'+*+#&AHCGCG$,,*--GEBDGE1%.-/*FHJHCH%*),+(HADHNA-%-&%)GGDA<F).0,,(ICGFDF+*%,+,L4'B@:9<G>G53=A:S6'8<0!*E@7.0CB=HG4B3A0A4'=& =<I?F(*78(.)@:0/.C>5<:'+.G>8&3;E*+.10+;+A88A9C.89639H57:J.M40065I?<%FLGFCC0%*$-/CGHGG@.0,)+)GJODJL-),)&*FLFDBI,0()!,AJGLEB)))+-/CEHJIE,(.#+,E>=DKE)(.)&+FGFIDF/+-))0BE@DED+++,+*KJDIA@(/&&,,EDGEFI+)*'/(JFFHF@)".%,$EBJCI?'./+*.JJAEKH$/&.++IEIHFN'13$)/GKLH@?*.-(&*8,8=:-=+M0@2</*/.:;7793G9<*F924H6=(?0I6@8ALE@<<>+F-561CF+45C@DCA/A@2;B;8;712:,?%0.+4@<;1EBA3873441H=?2:+?:=BA2:,9