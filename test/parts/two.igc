AXXX001
HFDTE010526
B1213005137261N00127767WA0130601306
B1213055137328N00127749WA0130401304
B1213105137396N00127731WA0130201302
B1213155137463N00127714WA0130001300
B1213205137531N00127696WA0129801298
B1213255137598N00127678WA0129601296
B1213305137665N00127660WA0129401294
B1213355137733N00127642WA0129201292
B1213405137800N00127624WA0129001290
B1213455137868N00127606WA0128801288
B1213505137935N00127588WA0128601286
B1213555138003N00127570WA0128401284
B1214005138070N00127552WA0128201282
B1214055138138N00127534WA0128001280
B1214105138205N00127516WA0127801278
B1214155138272N00127498WA0127601276
B1214205138340N00127480WA0127401274
B1214255138407N00127462WA0127201272
B1214305138475N00127444WA0127001270
B1214355138542N00127426WA0126801268
B1214405138610N00127408WA0126601266
B1214455138677N00127390WA0126401264
B1214505138745N00127372WA0126201262
B1214555138812N00127354WA0126001260
B1215005138880N00127336WA0125801258
B1215055138947N00127318WA0125601256
B1215105139014N00127300WA0125401254
B1215155139082N00127282WA0125201252
B1215205139149N00127264WA0125001250
B1215255139217N00127246WA0124801248
B1215305139284N00127228WA0124601246
B1215355139352N00127210WA0124401244
B1215405139419N00127192WA0124201242
B1215455139487N00127175WA0124001240
B1215505139554N00127157WA0123801238
B1215555139621N00127139WA0123601236
B1216005139689N00127121WA0123401234
B1216055139756N00127103WA0123201232
B1216105139824N00127085WA0123001230
B1216155139891N00127067WA0122801228
B1216205139959N00127049WA0122601226
B1216255140026N00127031WA0122401224
B1216305140094N00127013WA0122201222
B1216355140161N00126995WA0122001220
B1216405140229N00126977WA0121801218
B1216455140296N00126959WA0121601216
B1216505140363N00126941WA0121401214
B1216555140431N00126923WA0121201212
B1217005140498N00126905WA0121001210
B1217055140566N00126887WA0120801208
B1217105140633N00126869WA0120601206
B1217155140701N00126851WA0120401204
B1217205140768N00126833WA0120201202
B1217255140836N00126815WA0120001200
B1217305140903N00126797WA0119801198
B1217355140970N00126779WA0119601196
B1217405141038N00126761WA0119401194
B1217455141105N00126743WA0119201192
B1217505141173N00126725WA0119001190
B1217555141240N00126707WA0118801188
B1218005141308N00126689WA0118601186
B1218055141375N00126671WA0118401184
B1218105141443N00126653WA0118201182
B1218155141510N00126635WA0118001180
B1218205141577N00126617WA0117801178
B1218255141645N00126599WA0117601176
B1218305141712N00126581WA0117401174
B1218355141780N00126563WA0117201172
B1218405141847N00126545WA0117001170
B1218455141915N00126527WA0116801168
B1218505141982N00126509WA0116601166
B1218555142050N00126491WA0116401164
B1219005142117N00126473WA0116201162
B1219055142185N00126455WA0116001160
B1219105142252N00126437WA0115801158
B1219155142319N00126419WA0115601156
B1219205142387N00126401WA0115401154
B1219255142454N00126383WA0115201152
B1219305142522N00126364WA0115001150
B1219355142589N00126346WA0114801148
B1219405142657N00126328WA0114601146
B1219455142724N00126310WA0114401144
B1219505142792N00126292WA0114201142
B1219555142859N00126274WA0114001140
B1220005142926N00126256WA0113801138
B1220055142994N00126238WA0113601136
B1220105143061N00126220WA0113401134
B1220155143129N00126202WA0113201132
B1220205143196N00126184WA0113001130
B1220255143264N00126166WA0112801128
B1220305143331N00126148WA0112601126
B1220355143399N00126130WA0112401124
B1220405143466N00126112WA0112201122
B1220455143534N00126094WA0112001120
B1220505143601N00126076WA0111801118
B1220555143668N00126058WA0111601116
B1221005143736N00126040WA0111401114
B1221055143803N00126022WA0111201112
B1221105143871N00126004WA0111001110
B1221155143938N00125986WA0110801108
B1221205144006N00125968WA0110601106
B1221255144073N00125950WA0110401104
B1221305144141N00125932WA0110201102
B1221355144208N00125914WA0110001100
B1221405144275N00125896WA0109801098
B1221455144343N00125878WA0109601096
B1221505144410N00125860WA0109401094
B1221555144478N00125842WA0109201092
B1222005144545N00125823WA0109001090
B1222055144613N00125805WA0108801088
B1222105144680N00125787WA0108601086
B1222155144748N00125769WA0108401084
B1222205144815N00125751WA0108201082
B1222255144882N00125733WA0108001080
B1222305144950N00125715WA0107801078
B1222355145017N00125697WA0107601076
B1222405145085N00125679WA0107401074
B1222455145152N00125661WA0107201072
B1222505145220N00125643WA0107001070
B1222555145287N00125625WA0106801068
B1223005145355N00125607WA0106601066
B1223055145422N00125589WA0106401064
B1223105145490N00125571WA0106201062
B1223155145557N00125553WA0106001060
B1223205145624N00125535WA0105801058
B1223255145692N00125517WA0105601056
B1223305145759N00125498WA0105401054
B1223355145827N00125480WA0105201052
B1223405145894N00125462WA0105001050
B1223455145962N00125444WA0104801048
B1223505146029N00125426WA0104601046
B1223555146097N00125408WA0104401044
B1224005146164N00125390WA0104201042
B1224055146231N00125372WA0104001040
B1224105146299N00125354WA0103801038
B1224155146366N00125336WA0103601036
B1224205146434N00125318WA0103401034
B1224255146501N00125300WA0103201032
B1224305146569N00125282WA0103001030
B1224355146636N00125264WA0102801028
B1224405146704N00125245WA0102601026
B1224455146771N00125227WA0102401024
B1224505146839N00125209WA0102201022
B1224555146906N00125191WA0102001020
B1225005146973N00125173WA0101801018
B1225055147041N00125155WA0101601016
B1225105147108N00125137WA0101401014
B1225155147176N00125119WA0101201012
B1225205147243N00125101WA0101001010
B1225255147311N00125083WA0100801008
B1225305147378N00125065WA0100601006
B1225355147446N00125047WA0100401004
B1225405147513N00125029WA0100201002
B1225455147580N00125010WA0100001000
B1225505147648N00124992WA0099800998
B1225555147715N00124974WA0099600996
B1226005147783N00124956WA0099400994
B1226055147850N00124938WA0099200992
B1226105147918N00124920WA0099000990
B1226155147985N00124902WA0098800988
B1226205148053N00124884WA0098600986
B1226255148120N00124866WA0098400984
B1226305148188N00124848WA0098200982
B1226355148255N00124830WA0098000980
B1226405148322N00124811WA0097800978
B1226455148390N00124793WA0097600976
B1226505148457N00124775WA0097400974
B1226555148525N00124757WA0097200972
B1227005148592N00124739WA0097000970
B1227055148660N00124721WA0096800968
B1227105148727N00124703WA0096600966
B1227155148795N00124685WA0096400964
B1227205148862N00124667WA0096200962
B1227255148929N00124648WA0096000960
B1227305148997N00124630WA0095800958
B1227355149064N00124612WA0095600956
B1227405149132N00124594WA0095400954
B1227455149199N00124576WA0095200952
B1227505149267N00124558WA0095000950
B1227555149334N00124540WA0094800948
B1228005149402N00124522WA0094600946
B1228055149469N00124504WA0094400944
B1228105149536N00124485WA0094200942
B1228155149604N00124467WA0094000940
B1228205149671N00124449WA0093800938
B1228255149739N00124431WA0093600936
B1228305149806N00124413WA0093400934
B1228355149874N00124395WA0093200932
B1228405149941N00124377WA0093000930
B1228455150009N00124359WA0092800928
B1228505150076N00124341WA0092600926
B1228555150144N00124322WA0092400924
B1229005150211N00124304WA0092200922
B1229055150278N00124286WA0092000920
B1229105150346N00124268WA0091800918
B1229155150413N00124250WA0091600916
B1229205150481N00124232WA0091400914
B1229255150548N00124214WA0091200912
B1229305150616N00124196WA0091000910
B1229355150683N00124177WA0090800908
B1229405150751N00124159WA0090600906
B1229455150818N00124141WA0090400904
B1229505150885N00124123WA0090200902
B1229555150953N00124105WA0090000900
B1230005151020N00124087WA0089800898
B1230055151088N00124069WA0089600896
B1230105151155N00124050WA0089400894
B1230155151223N00124032WA0089200892
B1230205151290N00124014WA0089000890
B1230255151358N00123996WA0088800888
B1230305151425N00123978WA0088600886
B1230355151493N00123960WA0088400884
B1230405151560N00123942WA0088200882
B1230455151627N00123924WA0088000880
B1230505151695N00123905WA0087800878
B1230555151762N00123887WA0087600876
B1231005151830N00123869WA0087400874
B1231055151897N00123851WA0087200872
B1231105151965N00123833WA0087000870
B1231155152032N00123815WA0086800868
B1231205152100N00123797WA0086600866
B1231255152167N00123778WA0086400864
B1231305152234N00123760WA0086200862
B1231355152302N00123742WA0086000860
B1231405152369N00123724WA0085800858
B1231455152437N00123706WA0085600856
B1231505152504N00123688WA0085400854
B1231555152572N00123669WA0085200852
B1232005152639N00123651WA0085000850
B1232055152707N00123633WA0084800848
B1232105152774N00123615WA0084600846
B1232155152841N00123597WA0084400844
B1232205152909N00123579WA0084200842
B1232255152976N00123560WA0084000840
B1232305153044N00123542WA0083800838
B1232355153111N00123524WA0083600836
B1232405153179N00123506WA0083400834
B1232455153246N00123488WA0083200832
B1232505153314N00123470WA0083000830
B1232555153381N00123452WA0082800828
B1233005153449N00123433WA0082600826
B1233055153516N00123415WA0082400824
B1233105153583N00123397WA0082200822
B1233155153651N00123379WA0082000820
B1233205153718N00123361WA0081800818
B1233255153786N00123342WA0081600816
B1233305153853N00123324WA0081400814
B1233355153921N00123306WA0081200812
B1233405153988N00123288WA0081000810
B1233455154056N00123270WA0080800808
B1233505154123N00123252WA0080600806
B1233555154190N00123233WA0080400804
B1234005154258N00123215WA0080200802
B1234055154325N00123197WA0080000800
B1234105154393N00123179WA0079800798
B1234155154460N00123161WA0079600796
B1234205154528N00123143WA0079400794
B1234255154595N00123124WA0079200792
B1234305154663N00123106WA0079000790
B1234355154730N00123088WA0078800788
B1234405154798N00123070WA0078600786
B1234455154865N00123052WA0078400784
B1234505154932N00123033WA0078200782
B1234555155000N00123015WA0078000780
B1235005155067N00122997WA0077800778
B1235055155135N00122979WA0077600776
B1235105155202N00122961WA0077400774
B1235155155270N00122943WA0077200772
B1235205155337N00122924WA0077000770
B1235255155405N00122906WA0076800768
B1235305155472N00122888WA0076600766
B1235355155539N00122870WA0076400764
B1235405155607N00122852WA0076200762
B1235455155674N00122833WA0076000760
B1235505155742N00122815WA0075800758
B1235555155809N00122797WA0075600756
B1236005155877N00122779WA0075400754
B1236055155944N00122761WA0075200752
B1236105156012N00122742WA0075000750
B1236155156079N00122724WA0074800748
B1236205156147N00122706WA0074600746
B1236255156214N00122688WA0074400744
B1236305156281N00122670WA0074200742
B1236355156349N00122651WA0074000740
B1236405156416N00122633WA0073800738
B1236455156484N00122615WA0073600736
B1236505156551N00122597WA0073400734
B1236555156619N00122578WA0073200732
B1237005156686N00122560WA0073000730
B1237055156754N00122542WA0072800728
B1237105156821N00122524WA0072600726
B1237155156888N00122506WA0072400724
B1237205156956N00122487WA0072200722
B1237255157023N00122469WA0072000720
B1237305157091N00122451WA0071800718
B1237355157158N00122433WA0071600716
B1237405157226N00122415WA0071400714
B1237455157293N00122396WA0071200712
B1237505157361N00122378WA0071000710
B1237555157428N00122360WA0070800708
B1238005157495N00122342WA0070600706
B1238055157563N00122323WA0070400704
B1238105157630N00122305WA0070200702
B1238155157698N00122287WA0070000700
B1238205157765N00122269WA0069800698
B1238255157833N00122251WA0069600696
B1238305157900N00122232WA0069400694
B1238355157968N00122214WA0069200692
B1238405158035N00122196WA0069000690
B1238455158103N00122178WA0068800688
B1238505158170N00122159WA0068600686
B1238555158237N00122141WA0068400684
B1239005158305N00122123WA0068200682
B1239055158372N00122105WA0068000680
B1239105158440N00122086WA0067800678
B1239155158507N00122068WA0067600676
B1239205158575N00122050WA0067400674
B1239255158642N00122032WA0067200672
B1239305158710N00122014WA0067000670
B1239355158777N00121995WA0066800668
B1239405158844N00121977WA0066600666
B1239455158912N00121959WA0066400664
B1239505158979N00121941WA0066200662
B1239555159047N00121922WA0066000660
B1240005159114N00121904WA0065800658
B1240055159182N00121886WA0065600656
B1240105159249N00121868WA0065400654
B1240155159317N00121849WA0065200652
B1240205159384N00121831WA0065000650
B1240255159452N00121813WA0064800648
B1240305159519N00121795WA0064600646
B1240355159586N00121776WA0064400644
B1240405159654N00121758WA0064200642
B1240455159721N00121740WA0064000640
B1240505159789N00121722WA0063800638
B1240555159856N00121703WA0063600636
B1241005159924N00121685WA0063400634
B1241055159991N00121667WA0063200632
B1241105200059N00121649WA0063000630
B1241155200126N00121630WA0062800628
B1241205200193N00121612WA0062600626
B1241255200261N00121594WA0062400624
B1241305200328N00121576WA0062200622
B1241355200396N00121557WA0062000620
B1241405200463N00121539WA0061800618
B1241455200531N00121521WA0061600616
B1241505200598N00121503WA0061400614
B1241555200666N00121484WA0061200612
B1242005200733N00121466WA0061000610
B1242055200800N00121448WA0060800608
B1242105200868N00121429WA0060600606
B1242155200935N00121411WA0060400604
B1242205201003N00121393WA0060200602
B1242255201070N00121375WA0060000600
B1242305201138N00121356WA0059800598
B1242355201205N00121338WA0059600596
B1242405201273N00121320WA0059400594
B1242455201340N00121302WA0059200592
B1242505201408N00121283WA0059000590
B1242555201475N00121265WA0058800588
B1243005201542N00121247WA0058600586
B1243055201610N00121228WA0058400584
B1243105201677N00121210WA0058200582
B1243155201745N00121192WA0058000580
B1243205201812N00121174WA0057800578
B1243255201880N00121155WA0057600576
B1243305201947N00121137WA0057400574
B1243355202015N00121119WA0057200572
B1243405202082N00121100WA0057000570
B1243455202149N00121082WA0056800568
B1243505202217N00121064WA0056600566
B1243555202284N00121046WA0056400564
B1244005202352N00121027WA0056200562
B1244055202419N00121009WA0056000560
B1244105202487N00120991WA0055800558
B1244155202554N00120972WA0055600556
B1244205202622N00120954WA0055400554
B1244255202689N00120936WA0055200552
B1244305202757N00120918WA0055000550
B1244355202824N00120899WA0054800548
B1244405202891N00120881WA0054600546
B1244455202959N00120863WA0054400544
B1244505203026N00120844WA0054200542
B1244555203094N00120826WA0054000540
B1245005203161N00120808WA0053800538
B1245055203229N00120790WA0053600536
B1245105203296N00120771WA0053400534
B1245155203364N00120753WA0053200532
B1245205203431N00120735WA0053000530
B1245255203498N00120716WA0052800528
B1245305203566N00120698WA0052600526
B1245355203633N00120680WA0052400524
B1245405203701N00120661WA0052200522
B1245455203768N00120643WA0052000520
B1245505203836N00120625WA0051800518
B1245555203903N00120606WA0051600516
B1246005203971N00120588WA0051400514
B1246055204038N00120570WA0051200512
B1246105204105N00120552WA0051000510
B1246155204173N00120533WA0050800508
B1246205204240N00120515WA0050600506
B1246255204308N00120497WA0050400504
B1246305204375N00120478WA0050200502
B1246355204443N00120460WA0050000500
B1246405204510N00120442WA0049800498
B1246455204578N00120423WA0049600496
B1246505204645N00120405WA0049400494
B1246555204713N00120387WA0049200492
B1247005204780N00120368WA0049000490
B1247055204847N00120350WA0048800488
B1247105204915N00120332WA0048600486
B1247155204982N00120313WA0048400484
B1247205205050N00120295WA0048200482
B1247255205117N00120277WA0048000480
B1247305205185N00120258WA0047800478
B1247355205252N00120240WA0047600476
B1247405205320N00120222WA0047400474
B1247455205387N00120203WA0047200472
B1247505205454N00120185WA0047000470
B1247555205522N00120167WA0046800468
B1248005205589N00120148WA0046600466
B1248055205657N00120130WA0046400464
B1248105205724N00120112WA0046200462
B1248155205792N00120093WA0046000460
B1248205205859N00120075WA0045800458
B1248255205927N00120057WA0045600456
B1248305205994N00120038WA0045400454
B1248355206062N00120020WA0045200452
B1248405206129N00120002WA0045000450
B1248455206196N00119983WA0044800448
B1248505206264N00119965WA0044600446
B1248555206331N00119947WA0044400444
B1249005206399N00119928WA0044200442
B1249055206466N00119910WA0044000440
B1249105206534N00119892WA0043800438
B1249155206601N00119873WA0043600436
B1249205206669N00119855WA0043400434
B1249255206736N00119837WA0043200432
B1249305206803N00119818WA0043000430
B1249355206871N00119800WA0042800428
B1249405206938N00119782WA0042600426
B1249455207006N00119763WA0042400424
B1249505207073N00119745WA0042200422
B1249555207141N00119727WA0042000420
B1250005207208N00119708WA0041800418
B1250055207276N00119690WA0041600416
B1250105207343N00119671WA0041400414
B1250155207411N00119653WA0041200412
B1250205207478N00119635WA0041000410
B1250255207545N00119616WA0040800408
B1250305207613N00119598WA0040600406
B1250355207680N00119580WA0040400404
B1250405207748N00119561WA0040200402
B1250455207815N00119543WA0040000400
B1250505207883N00119525WA0039800398
B1250555207950N00119506WA0039600396
B1251005208018N00119488WA0039400394
B1251055208085N00119470WA0039200392
B1251105208152N00119451WA0039000390
B1251155208220N00119433WA0038800388
B1251205208287N00119414WA0038600386
B1251255208355N00119396WA0038400384
B1251305208422N00119378WA0038200382
B1251355208490N00119359WA0038000380
B1251405208557N00119341WA0037800378
B1251455208625N00119323WA0037600376
B1251505208692N00119304WA0037400374
B1251555208759N00119286WA0037200372
B1252005208827N00119267WA0037000370
B1252055208894N00119249WA0036800368
B1252105208962N00119231WA0036600366
B1252155209029N00119212WA0036400364
B1252205209097N00119194WA0036200362
B1252255209164N00119176WA0036000360
B1252305209232N00119157WA0035800358
B1252355209299N00119139WA0035600356
B1252405209367N00119120WA0035400354
B1252455209434N00119102WA0035200352
B1252505209501N00119084WA0035000350
B1252555209569N00119065WA0034400344
B1253005209636N00119047WA0032400324
B1253055209704N00119028WA0030400304
B1253105209771N00119010WA0028400284
B1253155209839N00118992WA0026400264
B1253205209906N00118973WA0024400244
B1253255209974N00118955WA0022400224
B1253305210041N00118936WA0020400204
B1253355210108N00118918WA0018400184
B1253405210176N00118900WA0016400164
B1253455210243N00118881WA0014400144
B1253505210311N00118863WA0012400124
B1253555210324N00118859WA0012000120
B1254005210324N00118859WA0012000120
B1254055210324N00118859WA0012000120
B1254105210324N00118859WA0012000120
B1254155210324N00118859WA0012000120
B1254205210324N00118859WA0012000120
