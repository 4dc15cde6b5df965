AXXX001
HFDTE010526
B1200005130300N00130450WA0012000120
B1200055130300N00130450WA0012000120
B1200105130300N00130450WA0012000120
B1200155130300N00130450WA0012000120
B1200205130300N00130450WA0012000120
B1200255130300N00130450WA0012000120
B1200305130300N00130450WA0012000120
B1200355130381N00130432WA0015000150
B1200405130462N00130414WA0018000180
B1200455130543N00130396WA0021000210
B1200505130624N00130379WA0024000240
B1200555130705N00130361WA0027000270
B1201005130786N00130343WA0030000300
B1201055130867N00130325WA0033000330
B1201105130948N00130307WA0036000360
B1201155131028N00130289WA0039000390
B1201205131109N00130272WA0042000420
B1201255131190N00130254WA0045000450
B1201305131271N00130236WA0048000480
B1201355131352N00130218WA0051000510
B1201405131433N00130200WA0054000540
B1201455131514N00130182WA0057000570
B1201505131595N00130164WA0060000600
B1201555131676N00130147WA0063000630
B1202005131757N00130129WA0066000660
B1202055131838N00130111WA0069000690
B1202105131919N00130093WA0072000720
B1202155132000N00130075WA0075000750
B1202205132081N00130057WA0078000780
B1202255132162N00130039WA0081000810
B1202305132243N00130022WA0084000840
B1202355132323N00130004WA0087000870
B1202405132404N00129986WA0090000900
B1202455132485N00129968WA0093000930
B1202505132566N00129950WA0096000960
B1202555132647N00129932WA0099000990
B1203005132728N00129914WA0102001020
B1203055132796N00129896WA0101501015
B1203105132863N00129879WA0101001010
B1203155132931N00129861WA0100501005
B1203205132998N00129843WA0100001000
B1203255133065N00129825WA0099500995
B1203305133133N00129807WA0099000990
B1203355133200N00129789WA0098500985
B1203405133268N00129771WA0098000980
B1203455133335N00129754WA0097500975
B1203505133403N00129736WA0097000970
B1203555133470N00129718WA0096500965
B1204005133538N00129700WA0096000960
B1204055133582N00129610WA0097000970
B1204105133551N00129505WA0098000980
B1204155133490N00129513WA0099000990
B1204205133490N00129597WA0100001000
B1204255133551N00129605WA0101001010
B1204305133582N00129499WA0102001020
B1204355133538N00129410WA0103001030
B1204405133483N00129443WA0104001040
B1204455133499N00129523WA0105001050
B1204505133562N00129505WA0106001060
B1204555133579N00129389WA0107001070
B1205005133524N00129321WA0108001080
B1205055133480N00129374WA0109001090
B1205105133511N00129444WA0110001100
B1205155133572N00129400WA0111001110
B1205205133572N00129281WA0112001120
B1205255133511N00129237WA0113001130
B1205305133480N00129307WA0114001140
B1205355133524N00129361WA0115001150
B1205405133579N00129292WA0116001160
B1205455133562N00129176WA0117001170
B1205505133499N00129159WA0118001180
B1205555133483N00129239WA0119001190
B1206005133538N00129271WA0120001200
B1206055133605N00129253WA0119501195
B1206105133672N00129235WA0119001190
B1206155133740N00129218WA0118501185
B1206205133807N00129200WA0118001180
B1206255133875N00129182WA0117501175
B1206305133942N00129164WA0117001170
B1206355134010N00129146WA0116501165
B1206405134077N00129128WA0116001160
B1206455134145N00129110WA0115501155
B1206505134212N00129092WA0115001150
B1206555134279N00129074WA0114501145
B1207005134347N00129057WA0114001140
B1207055134414N00129039WA0113501135
B1207105134482N00129021WA0113001130
B1207155134549N00129003WA0112501125
B1207205134617N00128985WA0112001120
B1207255134684N00128967WA0111501115
B1207305134752N00128949WA0111001110
B1207355134819N00128931WA0110501105
B1207405134887N00128913WA0110001100
B1207455134954N00128895WA0109501095
B1207505135021N00128877WA0109001090
B1207555135089N00128860WA0108501085
B1208005135156N00128842WA0108001080
B1208055135201N00128752WA0109001090
B1208105135169N00128647WA0110001100
B1208155135109N00128655WA0111001110
B1208205135109N00128738WA0112001120
B1208255135169N00128747WA0113001130
B1208305135201N00128641WA0114001140
B1208355135156N00128552WA0115001150
B1208405135102N00128584WA0116001160
B1208455135118N00128664WA0117001170
B1208505135181N00128646WA0118001180
B1208555135197N00128531WA0119001190
B1209005135143N00128462WA0120001200
B1209055135098N00128516WA0121001210
B1209105135130N00128586WA0122001220
B1209155135191N00128542WA0123001230
B1209205135191N00128423WA0124001240
B1209255135130N00128379WA0125001250
B1209305135098N00128448WA0126001260
B1209355135143N00128502WA0127001270
B1209405135197N00128434WA0128001280
B1209455135181N00128318WA0129001290
B1209505135118N00128300WA0130001300
B1209555135102N00128380WA0131001310
B1210005135156N00128413WA0132001320
B1210055135201N00128323WA0133001330
B1210105135169N00128218WA0134001340
B1210155135109N00128226WA0135001350
B1210205135109N00128309WA0136001360
B1210255135170N00128323WA0136801368
B1210305135237N00128305WA0136601366
B1210355135305N00128288WA0136401364
B1210405135372N00128270WA0136201362
B1210455135440N00128252WA0136001360
B1210505135507N00128234WA0135801358
B1210555135575N00128216WA0135601356
B1211005135642N00128198WA0135401354
B1211055135709N00128180WA0135201352
B1211105135777N00128162WA0135001350
B1211155135844N00128144WA0134801348
B1211205135912N00128126WA0134601346
B1211255135979N00128108WA0134401344
B1211305136047N00128090WA0134201342
B1211355136114N00128072WA0134001340
B1211405136182N00128054WA0133801338
B1211455136249N00128037WA0133601336
B1211505136316N00128019WA0133401334
B1211555136384N00128001WA0133201332
B1212005136451N00127983WA0133001330
B1212055136519N00127965WA0132801328
B1212105136586N00127947WA0132601326
B1212155136654N00127929WA0132401324
B1212205136721N00127911WA0132201322
B1212255136789N00127893WA0132001320
B1212305136856N00127875WA0131801318
B1212355136924N00127857WA0131601316
B1212405136991N00127839WA0131401314
B1212455137058N00127821WA0131201312
B1212505137126N00127803WA0131001310
B1212555137193N00127785WA0130801308
