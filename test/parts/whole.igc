AXXX001
HFDTE010526
B1200005130300N00130450WA0012000120
B1200055130300N00130450WA0012000120
B1200105130300N00130450WA0012000120
B1200155130300N00130450WA0012000120
B1200205130300N00130450WA0012000120
B1200255130300N00130450WA0012000120
B1200305130300N00130450WA0012000120
B1200355130381N00130432WA0014500145
B1200405130462N00130414WA0017000170
B1200455130543N00130396WA0019500195
B1200505130624N00130379WA0022000220
B1200555130705N00130361WA0024500245
B1201005130786N00130343WA0027000270
B1201055130867N00130325WA0029500295
B1201105130948N00130307WA0032000320
B1201155131028N00130289WA0034500345
B1201205131109N00130272WA0037000370
B1201255131190N00130254WA0039500395
B1201305131271N00130236WA0042000420
B1201355131352N00130218WA0044500445
B1201405131433N00130200WA0047000470
B1201455131514N00130182WA0049500495
B1201505131595N00130164WA0052000520
B1201555131676N00130147WA0054500545
B1202005131757N00130129WA0057000570
B1202055131838N00130111WA0059500595
B1202105131919N00130093WA0062000620
B1202155132000N00130075WA0064500645
B1202205132081N00130057WA0067000670
B1202255132162N00130039WA0069500695
B1202305132243N00130022WA0072000720
B1202355132323N00130004WA0074500745
B1202405132404N00129986WA0077000770
B1202455132485N00129968WA0079500795
B1202505132566N00129950WA0082000820
B1202555132647N00129932WA0084500845
B1203005132728N00129914WA0087000870
B1203055132796N00129896WA0086500865
B1203105132863N00129879WA0086000860
B1203155132931N00129861WA0085500855
B1203205132998N00129843WA0085000850
B1203255133065N00129825WA0084500845
B1203305133133N00129807WA0084000840
B1203355133200N00129789WA0083500835
B1203405133268N00129771WA0083000830
B1203455133335N00129754WA0082500825
B1203505133403N00129736WA0082000820
B1203555133470N00129718WA0081500815
B1204005133538N00129700WA0081000810
B1204055133605N00129682WA0080500805
B1204105133672N00129664WA0080000800
B1204155133740N00129646WA0079500795
B1204205133807N00129628WA0079000790
B1204255133875N00129610WA0078500785
B1204305133942N00129593WA0078000780
B1204355134010N00129575WA0077500775
B1204405134077N00129557WA0077000770
B1204455134145N00129539WA0076500765
B1204505134212N00129521WA0076000760
B1204555134279N00129503WA0075500755
B1205005134347N00129485WA0075000750
B1205055134391N00129396WA0076000760
B1205105134360N00129290WA0077000770
B1205155134299N00129299WA0078000780
B1205205134299N00129382WA0079000790
B1205255134360N00129390WA0080000800
B1205305134391N00129285WA0081000810
B1205355134347N00129195WA0082000820
B1205405134292N00129228WA0083000830
B1205455134309N00129308WA0084000840
B1205505134372N00129290WA0085000850
B1205555134388N00129174WA0086000860
B1206005134333N00129106WA0087000870
B1206055134289N00129160WA0088000880
B1206105134320N00129230WA0089000890
B1206155134381N00129185WA0090000900
B1206205134381N00129066WA0091000910
B1206255134320N00129022WA0092000920
B1206305134289N00129092WA0093000930
B1206355134333N00129146WA0094000940
B1206405134388N00129077WA0095000950
B1206455134372N00128962WA0096000960
B1206505134309N00128944WA0097000970
B1206555134292N00129024WA0098000980
B1207005134347N00129057WA0099000990
B1207055134414N00129039WA0098500985
B1207105134482N00129021WA0098000980
B1207155134549N00129003WA0097500975
B1207205134617N00128985WA0097000970
B1207255134684N00128967WA0096500965
B1207305134752N00128949WA0096000960
B1207355134819N00128931WA0095500955
B1207405134887N00128913WA0095000950
B1207455134954N00128895WA0094500945
B1207505135021N00128877WA0094000940
B1207555135089N00128860WA0093500935
B1208005135156N00128842WA0093000930
B1208055135224N00128824WA0092500925
B1208105135291N00128806WA0092000920
B1208155135359N00128788WA0091500915
B1208205135426N00128770WA0091000910
B1208255135494N00128752WA0090500905
B1208305135561N00128734WA0090000900
B1208355135628N00128716WA0089500895
B1208405135696N00128698WA0089000890
B1208455135763N00128680WA0088500885
B1208505135831N00128663WA0088000880
B1208555135898N00128645WA0087500875
B1209005135966N00128627WA0087000870
B1209055136033N00128609WA0086500865
B1209105136101N00128591WA0086000860
B1209155136168N00128573WA0085500855
B1209205136236N00128555WA0085000850
B1209255136303N00128537WA0084500845
B1209305136370N00128519WA0084000840
B1209355136438N00128501WA0083500835
B1209405136505N00128483WA0083000830
B1209455136573N00128465WA0082500825
B1209505136640N00128447WA0082000820
B1209555136708N00128429WA0081500815
B1210005136775N00128412WA0081000810
B1210055136843N00128394WA0080500805
B1210105136910N00128376WA0080000800
B1210155136977N00128358WA0079500795
B1210205137045N00128340WA0079000790
B1210255137089N00128250WA0080000800
B1210305137058N00128145WA0081000810
B1210355136997N00128153WA0082000820
B1210405136997N00128236WA0083000830
B1210455137058N00128245WA0084000840
B1210505137089N00128139WA0085000850
B1210555137045N00128050WA0086000860
B1211005136990N00128082WA0087000870
B1211055137007N00128162WA0088000880
B1211105137070N00128144WA0089000890
B1211155137086N00128029WA0090000900
B1211205137031N00127960WA0091000910
B1211255136987N00128014WA0092000920
B1211305137018N00128084WA0093000930
B1211355137079N00128040WA0094000940
B1211405137079N00127920WA0095000950
B1211455137018N00127876WA0096000960
B1211505136987N00127946WA0097000970
B1211555137031N00128000WA0098000980
B1212005137086N00127931WA0099000990
B1212055137070N00127816WA0100001000
B1212105137007N00127798WA0101001010
B1212155136990N00127878WA0102001020
B1212205137045N00127911WA0103001030
B1212255137112N00127893WA0102501025
B1212305137180N00127875WA0102001020
B1212355137247N00127857WA0101501015
B1212405137315N00127839WA0101001010
B1212455137382N00127821WA0100501005
B1212505137450N00127803WA0100001000
B1212555137517N00127785WA0099500995
B1213005137585N00127767WA0099000990
B1213055137652N00127749WA0098500985
B1213105137719N00127731WA0098000980
B1213155137787N00127713WA0097500975
B1213205137854N00127695WA0097000970
B1213255137922N00127677WA0096500965
B1213305137989N00127659WA0096000960
B1213355138057N00127641WA0095500955
B1213405138124N00127623WA0095000950
B1213455138192N00127605WA0094500945
B1213505138259N00127587WA0094000940
B1213555138326N00127570WA0093500935
B1214005138394N00127552WA0093000930
B1214055138461N00127534WA0092500925
B1214105138529N00127516WA0092000920
B1214155138596N00127498WA0091500915
B1214205138664N00127480WA0091000910
B1214255138731N00127462WA0090500905
B1214305138799N00127444WA0090000900
B1214355138866N00127426WA0089500895
B1214405138933N00127408WA0089000890
B1214455139001N00127390WA0088500885
B1214505139068N00127372WA0088000880
B1214555139136N00127354WA0087500875
B1215005139203N00127336WA0087000870
B1215055139271N00127318WA0086500865
B1215105139338N00127300WA0086000860
B1215155139406N00127282WA0085500855
B1215205139473N00127264WA0085000850
B1215255139541N00127246WA0084500845
B1215305139608N00127228WA0084000840
B1215355139675N00127210WA0083500835
B1215405139743N00127192WA0083000830
B1215455139810N00127174WA0082500825
B1215505139878N00127156WA0082000820
B1215555139945N00127138WA0081500815
B1216005140013N00127120WA0081000810
B1216055140080N00127102WA0080500805
B1216105140148N00127084WA0080000800
B1216155140215N00127066WA0079500795
B1216205140282N00127048WA0079000790
B1216255140350N00127030WA0078500785
B1216305140417N00127012WA0078000780
B1216355140485N00126994WA0077500775
B1216405140552N00126976WA0077000770
B1216455140620N00126958WA0076500765
B1216505140687N00126940WA0076000760
B1216555140755N00126922WA0075500755
B1217005140822N00126904WA0075000750
B1217055140890N00126886WA0074500745
B1217105140957N00126868WA0074000740
B1217155141024N00126850WA0073500735
B1217205141092N00126832WA0073000730
B1217255141136N00126743WA0074000740
B1217305141105N00126637WA0075000750
B1217355141044N00126645WA0076000760
B1217405141044N00126729WA0077000770
B1217455141105N00126737WA0078000780
B1217505141136N00126631WA0079000790
B1217555141092N00126542WA0080000800
B1218005141037N00126575WA0081000810
B1218055141054N00126655WA0082000820
B1218105141117N00126637WA0083000830
B1218155141133N00126521WA0084000840
B1218205141078N00126452WA0085000850
B1218255141034N00126506WA0086000860
B1218305141065N00126576WA0087000870
B1218355141126N00126532WA0088000880
B1218405141126N00126412WA0089000890
B1218455141065N00126368WA0090000900
B1218505141034N00126438WA0091000910
B1218555141078N00126492WA0092000920
B1219005141133N00126423WA0093000930
B1219055141117N00126307WA0094000940
B1219105141054N00126290WA0095000950
B1219155141037N00126370WA0096000960
B1219205141092N00126402WA0097000970
B1219255141136N00126313WA0098000980
B1219305141105N00126207WA0099000990
B1219355141044N00126215WA0100001000
B1219405141044N00126299WA0101001010
B1219455141105N00126313WA0101701017
B1219505141173N00126295WA0101201012
B1219555141240N00126277WA0100701007
B1220005141308N00126259WA0100201002
B1220055141375N00126241WA0099700997
B1220105141443N00126223WA0099200992
B1220155141510N00126205WA0098700987
B1220205141577N00126187WA0098200982
B1220255141645N00126169WA0097700977
B1220305141712N00126151WA0097200972
B1220355141780N00126133WA0096700967
B1220405141847N00126115WA0096200962
B1220455141915N00126097WA0095700957
B1220505141982N00126079WA0095200952
B1220555142050N00126061WA0094700947
B1221005142117N00126043WA0094200942
B1221055142185N00126025WA0093700937
B1221105142252N00126007WA0093200932
B1221155142319N00125989WA0092700927
B1221205142387N00125970WA0092200922
B1221255142454N00125952WA0091400914
B1221305142522N00125934WA0089400894
B1221355142589N00125916WA0087400874
B1221405142657N00125898WA0085400854
B1221455142724N00125880WA0083400834
B1221505142792N00125862WA0081400814
B1221555142859N00125844WA0079400794
B1222005142926N00125826WA0077400774
B1222055142994N00125808WA0075400754
B1222105143061N00125790WA0073400734
B1222155143129N00125772WA0071400714
B1222205143196N00125754WA0069400694
B1222255143264N00125736WA0067400674
B1222305143331N00125718WA0065400654
B1222355143399N00125700WA0063400634
B1222405143466N00125682WA0061400614
B1222455143534N00125664WA0059400594
B1222505143601N00125646WA0057400574
B1222555143668N00125628WA0055400554
B1223005143736N00125610WA0053400534
B1223055143803N00125592WA0051400514
B1223105143871N00125574WA0049400494
B1223155143938N00125556WA0047400474
B1223205144006N00125538WA0045400454
B1223255144073N00125519WA0043400434
B1223305144141N00125501WA0041400414
B1223355144208N00125483WA0039400394
B1223405144275N00125465WA0037400374
B1223455144343N00125447WA0035400354
B1223505144410N00125429WA0033400334
B1223555144478N00125411WA0031400314
B1224005144545N00125393WA0029400294
B1224055144613N00125375WA0027400274
B1224105144680N00125357WA0025400254
B1224155144748N00125339WA0023400234
B1224205144815N00125321WA0021400214
B1224255144882N00125303WA0019400194
B1224305144950N00125285WA0017400174
B1224355145017N00125267WA0015400154
B1224405145085N00125249WA0013400134
B1224455145139N00125234WA0012000120
B1224505145139N00125234WA0012000120
B1224555145139N00125234WA0012000120
B1225005145139N00125234WA0012000120
B1225055145139N00125234WA0012000120
B1225105145139N00125234WA0012000120
