AXXX001
HFDTE010526
I013638MOP
B1200005130300N00130450WA0012000120030
B1200055130300N00130450WA0012000120030
B1200105130300N00130450WA0012000120030
B1200155130300N00130450WA0012000120030
B1200205130300N00130450WA0012000120030
B1200255130300N00130450WA0012000120030
B1200305130300N00130450WA0012000120030
B1200355130381N00130432WA0015000150030
B1200405130462N00130414WA0018000180030
B1200455130543N00130396WA0021000210030
B1200505130624N00130379WA0024000240030
B1200555130705N00130361WA0027000270030
B1201005130786N00130343WA0030000300030
B1201055130867N00130325WA0033000330030
B1201105130948N00130307WA0036000360030
B1201155131028N00130289WA0039000390030
B1201205131109N00130272WA0042000420030
B1201255131190N00130254WA0045000450030
B1201305131271N00130236WA0048000480030
B1201355131352N00130218WA0051000510030
B1201405131433N00130200WA0054000540030
B1201455131514N00130182WA0057000570030
B1201505131595N00130164WA0060000600030
B1201555131676N00130147WA0063000630030
B1202005131757N00130129WA0066000660030
B1202055131838N00130111WA0069000690030
B1202105131919N00130093WA0072000720030
B1202155132000N00130075WA0075000750030
B1202205132081N00130057WA0078000780030
B1202255132162N00130039WA0081000810030
B1202305132243N00130022WA0084000840030
B1202355132323N00130004WA0087000870030
B1202405132404N00129986WA0090000900030
B1202455132485N00129968WA0093000930030
B1202505132566N00129950WA0096000960030
B1202555132647N00129932WA0099000990030
B1203005132728N00129914WA0102001020030
B1203055132796N00129896WA0101501015030
B1203105132863N00129879WA0101001010030
B1203155132931N00129861WA0100501005030
B1203205132998N00129843WA0100001000030
B1203255133065N00129825WA0099500995030
B1203305133133N00129807WA0099000990030
B1203355133200N00129789WA0098500985030
B1203405133268N00129771WA0098000980030
B1203455133335N00129754WA0097500975030
B1203505133403N00129736WA0097000970030
B1203555133470N00129718WA0096500965030
B1204005133538N00129700WA0096000960030
B1204055133582N00129610WA0097000970030
B1204105133551N00129505WA0098000980030
B1204155133490N00129513WA0099000990030
B1204205133490N00129597WA0100001000030
B1204255133551N00129605WA0101001010030
B1204305133582N00129499WA0102001020030
B1204355133538N00129410WA0103001030030
B1204405133483N00129443WA0104001040030
B1204455133499N00129523WA0105001050030
B1204505133562N00129505WA0106001060030
B1204555133579N00129389WA0107001070030
B1205005133524N00129321WA0108001080030
B1205055133480N00129374WA0109001090030
B1205105133511N00129444WA0110001100030
B1205155133572N00129400WA0111001110030
B1205205133572N00129281WA0112001120030
B1205255133511N00129237WA0113001130030
B1205305133480N00129307WA0114001140030
B1205355133524N00129361WA0115001150030
B1205405133579N00129292WA0116001160030
B1205455133562N00129176WA0117001170030
B1205505133499N00129159WA0118001180030
B1205555133483N00129239WA0119001190030
B1206005133538N00129271WA0120001200030
B1206055133605N00129253WA0119501195030
B1206105133672N00129235WA0119001190030
B1206155133740N00129218WA0118501185030
B1206205133807N00129200WA0118001180030
B1206255133875N00129182WA0117501175030
B1206305133942N00129164WA0117001170030
B1206355134010N00129146WA0116501165030
B1206405134077N00129128WA0116001160030
B1206455134145N00129110WA0115501155030
B1206505134212N00129092WA0115001150030
B1206555134279N00129074WA0114501145030
B1207005134347N00129057WA0114001140030
B1207055134414N00129039WA0113501135030
B1207105134482N00129021WA0113001130030
B1207155134549N00129003WA0112501125030
B1207205134617N00128985WA0112001120030
B1207255134684N00128967WA0111501115030
B1207305134752N00128949WA0111001110030
B1207355134819N00128931WA0110501105030
B1207405134887N00128913WA0110001100030
B1207455134954N00128895WA0109501095030
B1207505135021N00128877WA0109001090030
B1207555135089N00128860WA0108501085030
B1208005135156N00128842WA0108001080800
B1208055135201N00128752WA0109001090800
B1208105135169N00128647WA0110001100800
B1208155135109N00128655WA0111001110800
B1208205135109N00128738WA0112001120800
B1208255135169N00128747WA0113001130800
B1208305135201N00128641WA0114001140800
B1208355135156N00128552WA0115001150800
B1208405135102N00128584WA0116001160800
B1208455135118N00128664WA0117001170800
B1208505135181N00128646WA0118001180800
B1208555135197N00128531WA0119001190800
B1209005135143N00128462WA0120001200800
B1209055135098N00128516WA0121001210800
B1209105135130N00128586WA0122001220800
B1209155135191N00128542WA0123001230800
B1209205135191N00128423WA0124001240800
B1209255135130N00128379WA0125001250800
B1209305135098N00128448WA0126001260800
B1209355135143N00128502WA0127001270800
B1209405135197N00128434WA0128001280800
B1209455135181N00128318WA0129001290800
B1209505135118N00128300WA0130001300800
B1209555135102N00128380WA0131001310800
B1210005135156N00128413WA0132001320800
B1210055135201N00128323WA0133001330800
B1210105135169N00128218WA0134001340800
B1210155135109N00128226WA0135001350800
B1210205135109N00128309WA0136001360800
B1210255135170N00128323WA0136801368030
B1210305135237N00128305WA0136601366030
B1210355135305N00128288WA0136401364030
B1210405135372N00128270WA0136201362030
B1210455135440N00128252WA0136001360030
B1210505135507N00128234WA0135801358030
B1210555135575N00128216WA0135601356030
B1211005135642N00128198WA0135401354030
B1211055135709N00128180WA0135201352030
B1211105135777N00128162WA0135001350030
B1211155135844N00128144WA0134801348030
B1211205135912N00128126WA0134601346030
B1211255135979N00128108WA0134401344030
B1211305136047N00128090WA0134201342030
B1211355136114N00128072WA0134001340030
B1211405136182N00128054WA0133801338030
B1211455136249N00128037WA0133601336030
B1211505136316N00128019WA0133401334030
B1211555136384N00128001WA0133201332030
B1212005136451N00127983WA0133001330030
B1212055136519N00127965WA0132801328030
B1212105136586N00127947WA0132601326030
B1212155136654N00127929WA0132401324030
B1212205136721N00127911WA0132201322030
B1212255136789N00127893WA0132001320030
B1212305136856N00127875WA0131801318030
B1212355136924N00127857WA0131601316030
B1212405136991N00127839WA0131401314030
B1212455137058N00127821WA0131201312030
B1212505137126N00127803WA0131001310030
B1212555137193N00127785WA0130801308030
B1213005137261N00127767WA0130601306030
B1213055137328N00127749WA0130401304030
B1213105137396N00127731WA0130201302030
B1213155137463N00127714WA0130001300030
B1213205137531N00127696WA0129801298030
B1213255137598N00127678WA0129601296030
B1213305137665N00127660WA0129401294030
B1213355137733N00127642WA0129201292030
B1213405137800N00127624WA0129001290030
B1213455137868N00127606WA0128801288030
B1213505137935N00127588WA0128601286030
B1213555138003N00127570WA0128401284030
B1214005138070N00127552WA0128201282030
B1214055138138N00127534WA0128001280030
B1214105138205N00127516WA0127801278030
B1214155138272N00127498WA0127601276030
B1214205138340N00127480WA0127401274030
B1214255138407N00127462WA0127201272030
B1214305138475N00127444WA0127001270030
B1214355138542N00127426WA0126801268030
B1214405138610N00127408WA0126601266030
B1214455138677N00127390WA0126401264030
B1214505138745N00127372WA0126201262030
B1214555138812N00127354WA0126001260030
B1215005138880N00127336WA0125801258030
B1215055138947N00127318WA0125601256030
B1215105139014N00127300WA0125401254030
B1215155139082N00127282WA0125201252030
B1215205139149N00127264WA0125001250030
B1215255139217N00127246WA0124801248030
B1215305139284N00127228WA0124601246030
B1215355139352N00127210WA0124401244030
B1215405139419N00127192WA0124201242030
B1215455139487N00127175WA0124001240030
B1215505139554N00127157WA0123801238030
B1215555139621N00127139WA0123601236030
B1216005139689N00127121WA0123401234030
B1216055139756N00127103WA0123201232030
B1216105139824N00127085WA0123001230030
B1216155139891N00127067WA0122801228030
B1216205139959N00127049WA0122601226030
B1216255140026N00127031WA0122401224030
B1216305140094N00127013WA0122201222030
B1216355140161N00126995WA0122001220030
B1216405140229N00126977WA0121801218030
B1216455140296N00126959WA0121601216030
B1216505140363N00126941WA0121401214030
B1216555140431N00126923WA0121201212030
B1217005140498N00126905WA0121001210030
B1217055140566N00126887WA0120801208030
B1217105140633N00126869WA0120601206030
B1217155140701N00126851WA0120401204030
B1217205140768N00126833WA0120201202030
B1217255140836N00126815WA0120001200030
B1217305140903N00126797WA0119801198030
B1217355140970N00126779WA0119601196030
B1217405141038N00126761WA0119401194030
B1217455141105N00126743WA0119201192030
B1217505141173N00126725WA0119001190030
B1217555141240N00126707WA0118801188030
B1218005141308N00126689WA0118601186030
B1218055141375N00126671WA0118401184030
B1218105141443N00126653WA0118201182030
B1218155141510N00126635WA0118001180030
B1218205141577N00126617WA0117801178030
B1218255141645N00126599WA0117601176030
B1218305141712N00126581WA0117401174030
B1218355141780N00126563WA0117201172030
B1218405141847N00126545WA0117001170030
B1218455141915N00126527WA0116801168030
B1218505141982N00126509WA0116601166030
B1218555142050N00126491WA0116401164030
B1219005142117N00126473WA0116201162030
B1219055142185N00126455WA0116001160030
B1219105142252N00126437WA0115801158030
B1219155142319N00126419WA0115601156030
B1219205142387N00126401WA0115401154030
B1219255142454N00126383WA0115201152030
B1219305142522N00126364WA0115001150030
B1219355142589N00126346WA0114801148030
B1219405142657N00126328WA0114601146030
B1219455142724N00126310WA0114401144030
B1219505142792N00126292WA0114201142030
B1219555142859N00126274WA0114001140030
B1220005142926N00126256WA0113801138030
B1220055142994N00126238WA0113601136030
B1220105143061N00126220WA0113401134030
B1220155143129N00126202WA0113201132030
B1220205143196N00126184WA0113001130030
B1220255143264N00126166WA0112801128030
B1220305143331N00126148WA0112601126030
B1220355143399N00126130WA0112401124030
B1220405143466N00126112WA0112201122030
B1220455143534N00126094WA0112001120030
B1220505143601N00126076WA0111801118030
B1220555143668N00126058WA0111601116030
B1221005143736N00126040WA0111401114030
B1221055143803N00126022WA0111201112030
B1221105143871N00126004WA0111001110030
B1221155143938N00125986WA0110801108030
B1221205144006N00125968WA0110601106030
B1221255144073N00125950WA0110401104030
B1221305144141N00125932WA0110201102030
B1221355144208N00125914WA0110001100030
B1221405144275N00125896WA0109801098030
B1221455144343N00125878WA0109601096030
B1221505144410N00125860WA0109401094030
B1221555144478N00125842WA0109201092030
B1222005144545N00125823WA0109001090030
B1222055144613N00125805WA0108801088030
B1222105144680N00125787WA0108601086030
B1222155144748N00125769WA0108401084030
B1222205144815N00125751WA0108201082030
B1222255144882N00125733WA0108001080030
B1222305144950N00125715WA0107801078030
B1222355145017N00125697WA0107601076030
B1222405145085N00125679WA0107401074030
B1222455145152N00125661WA0107201072030
B1222505145220N00125643WA0107001070030
B1222555145287N00125625WA0106801068030
B1223005145355N00125607WA0106601066030
B1223055145422N00125589WA0106401064030
B1223105145490N00125571WA0106201062030
B1223155145557N00125553WA0106001060030
B1223205145624N00125535WA0105801058030
B1223255145692N00125517WA0105601056030
B1223305145759N00125498WA0105401054030
B1223355145827N00125480WA0105201052030
B1223405145894N00125462WA0105001050030
B1223455145962N00125444WA0104801048030
B1223505146029N00125426WA0104601046030
B1223555146097N00125408WA0104401044030
B1224005146164N00125390WA0104201042030
B1224055146231N00125372WA0104001040030
B1224105146299N00125354WA0103801038030
B1224155146366N00125336WA0103601036030
B1224205146434N00125318WA0103401034030
B1224255146501N00125300WA0103201032030
B1224305146569N00125282WA0103001030030
B1224355146636N00125264WA0102801028030
B1224405146704N00125245WA0102601026030
B1224455146771N00125227WA0102401024030
B1224505146839N00125209WA0102201022030
B1224555146906N00125191WA0102001020030
B1225005146973N00125173WA0101801018030
B1225055147041N00125155WA0101601016030
B1225105147108N00125137WA0101401014030
B1225155147176N00125119WA0101201012030
B1225205147243N00125101WA0101001010030
B1225255147311N00125083WA0100801008030
B1225305147378N00125065WA0100601006030
B1225355147446N00125047WA0100401004030
B1225405147513N00125029WA0100201002030
B1225455147580N00125010WA0100001000030
B1225505147648N00124992WA0099800998030
B1225555147715N00124974WA0099600996030
B1226005147783N00124956WA0099400994030
B1226055147850N00124938WA0099200992030
B1226105147918N00124920WA0099000990030
B1226155147985N00124902WA0098800988030
B1226205148053N00124884WA0098600986030
B1226255148120N00124866WA0098400984030
B1226305148188N00124848WA0098200982030
B1226355148255N00124830WA0098000980030
B1226405148322N00124811WA0097800978030
B1226455148390N00124793WA0097600976030
B1226505148457N00124775WA0097400974030
B1226555148525N00124757WA0097200972030
B1227005148592N00124739WA0097000970030
B1227055148660N00124721WA0096800968030
B1227105148727N00124703WA0096600966030
B1227155148795N00124685WA0096400964030
B1227205148862N00124667WA0096200962030
B1227255148929N00124648WA0096000960030
B1227305148997N00124630WA0095800958030
B1227355149064N00124612WA0095600956030
B1227405149132N00124594WA0095400954030
B1227455149199N00124576WA0095200952030
B1227505149267N00124558WA0095000950030
B1227555149334N00124540WA0094800948030
B1228005149402N00124522WA0094600946030
B1228055149469N00124504WA0094400944030
B1228105149536N00124485WA0094200942030
B1228155149604N00124467WA0094000940030
B1228205149671N00124449WA0093800938030
B1228255149739N00124431WA0093600936030
B1228305149806N00124413WA0093400934030
B1228355149874N00124395WA0093200932030
B1228405149941N00124377WA0093000930030
B1228455150009N00124359WA0092800928030
B1228505150076N00124341WA0092600926030
B1228555150144N00124322WA0092400924030
B1229005150211N00124304WA0092200922030
B1229055150278N00124286WA0092000920030
B1229105150346N00124268WA0091800918030
B1229155150413N00124250WA0091600916030
B1229205150481N00124232WA0091400914030
B1229255150548N00124214WA0091200912030
B1229305150616N00124196WA0091000910030
B1229355150683N00124177WA0090800908030
B1229405150751N00124159WA0090600906030
B1229455150818N00124141WA0090400904030
B1229505150885N00124123WA0090200902030
B1229555150953N00124105WA0090000900030
