AXXX001
HFDTE010526
I013638ENL
B1200005130300N00130450WA0012000120030
B1200105130300N00130450WA0012000120030
B1200205130300N00130450WA0012000120030
B1200305130300N00130450WA0012000120030
B1200405130462N00130414WA0017000170030
B1200505130624N00130379WA0022000220030
B1201005130786N00130343WA0027000270030
B1201105130948N00130307WA0032000320030
B1201205131109N00130272WA0037000370030
B1201305131271N00130236WA0042000420030
B1201405131433N00130200WA0047000470030
B1201505131595N00130164WA0052000520030
B1202005131757N00130129WA0057000570030
B1202105131919N00130093WA0062000620030
B1202205132081N00130057WA0067000670030
B1202305132243N00130022WA0072000720030
B1202405132404N00129986WA0077000770030
B1202505132566N00129950WA0082000820030
B1203005132728N00129914WA0087000870030
B1203105132890N00129879WA0092000920030
B1203205133052N00129843WA0097000970030
B1203305133214N00129807WA0102001020030
B1203405133376N00129771WA0107001070030
B1203505133538N00129736WA0112001120030
B1204005133672N00129700WA0111201112030
B1204105133807N00129664WA0110401104030
B1204205133942N00129628WA0109601096030
B1204305134077N00129593WA0108801088030
B1204405134212N00129557WA0108001080030
B1204505134347N00129521WA0107201072030
B1205005134482N00129485WA0106401064030
B1205105134617N00129449WA0105601056030
B1205205134752N00129414WA0104801048030
B1205305134887N00129378WA0104001040030
B1205405135021N00129342WA0103201032030
B1205505135156N00129306WA0102401024030
B1206005135291N00129270WA0101601016030
B1206105135426N00129235WA0100801008030
B1206205135561N00129199WA0100001000030
B1206305135696N00129163WA0099200992030
B1206405135831N00129127WA0098400984030
B1206505135966N00129091WA0097600976030
B1207005136101N00129056WA0096800968030
B1207105136236N00129020WA0096000960030
B1207205136370N00128984WA0095200952030
B1207305136505N00128948WA0094400944030
B1207405136640N00128912WA0093600936030
B1207505136775N00128876WA0092800928030
B1208005136910N00128841WA0092000920030
B1208105137045N00128805WA0091200912030
B1208205137180N00128769WA0090400904030
B1208305137315N00128733WA0089600896030
B1208405137450N00128697WA0088800888030
B1208505137585N00128661WA0088000880030
B1208515137598N00128652WA0088300883030
B1208525137609N00128638WA0088600886030
B1208535137619N00128619WA0088900889030
B1208545137626N00128596WA0089200892030
B1208555137629N00128572WA0089500895030
B1208565137629N00128546WA0089800898030
B1208575137626N00128522WA0090100901030
B1208585137619N00128500WA0090400904030
B1208595137609N00128481WA0090700907030
B1209005137598N00128466WA0091000910030
B1209015137585N00128457WA0091300913030
B1209025137571N00128453WA0091600916030
B1209035137558N00128455WA0091900919030
B1209045137546N00128463WA0092200922030
B1209055137537N00128475WA0092500925030
B1209065137530N00128490WA0092800928030
B1209075137527N00128507WA0093100931030
B1209085137527N00128525WA0093400934030
B1209095137530N00128543WA0093700937030
B1209105137537N00128558WA0094000940030
B1209115137546N00128570WA0094300943030
B1209125137558N00128577WA0094600946030
B1209135137571N00128579WA0094900949030
B1209145137585N00128576WA0095200952030
B1209155137598N00128566WA0095500955030
B1209165137609N00128552WA0095800958030
B1209175137619N00128533WA0096100961030
B1209185137626N00128510WA0096400964030
B1209195137629N00128486WA0096700967030
B1209205137629N00128461WA0097000970030
B1209215137626N00128436WA0097300973030
B1209225137619N00128414WA0097600976030
B1209235137609N00128395WA0097900979030
B1209245137598N00128380WA0098200982030
B1209255137585N00128371WA0098500985030
B1209265137571N00128368WA0098800988030
B1209275137558N00128370WA0099100991030
B1209285137546N00128377WA0099400994030
B1209295137537N00128389WA0099700997030
B1209305137530N00128404WA0100001000030
B1209315137527N00128421WA0100301003030
B1209325137527N00128439WA0100601006030
B1209335137530N00128457WA0100901009030
B1209345137537N00128472WA0101201012030
B1209355137546N00128484WA0101501015030
B1209365137558N00128491WA0101801018030
B1209375137571N00128493WA0102101021030
B1209385137585N00128490WA0102401024030
B1209395137598N00128480WA0102701027030
B1209405137609N00128466WA0103001030030
B1209415137619N00128447WA0103301033030
B1209425137626N00128425WA0103601036030
B1209435137629N00128400WA0103901039030
B1209445137629N00128375WA0104201042030
B1209455137626N00128350WA0104501045030
B1209465137619N00128328WA0104801048030
B1209475137609N00128309WA0105101051030
B1209485137598N00128294WA0105401054030
B1209495137585N00128285WA0105701057030
B1209505137571N00128282WA0106001060030
B1209515137558N00128284WA0106301063030
B1209525137546N00128291WA0106601066030
B1209535137537N00128303WA0106901069030
B1209545137530N00128318WA0107201072030
B1209555137527N00128335WA0107501075030
B1209565137527N00128354WA0107801078030
B1209575137530N00128371WA0108101081030
B1209585137537N00128386WA0108401084030
B1209595137546N00128398WA0108701087030
B1210005137558N00128405WA0109001090030
B1210015137571N00128407WA0109301093030
B1210105137692N00128375WA0109001090030
B1210205137827N00128339WA0108201082030
B1210305137962N00128303WA0107401074030
B1210405138097N00128267WA0106601066030
B1210505138232N00128232WA0105801058030
B1211005138367N00128196WA0105001050030
B1211105138502N00128160WA0104201042030
B1211205138637N00128124WA0103401034030
B1211305138772N00128088WA0102601026030
B1211405138907N00128052WA0101801018030
B1211505139041N00128016WA0101001010030
B1212005139176N00127980WA0100201002030
B1212105139311N00127944WA0099400994030
B1212205139446N00127908WA0098600986030
B1212305139581N00127872WA0097800978030
B1212405139716N00127837WA0097000970030
B1212505139851N00127801WA0096200962030
B1213005139986N00127765WA0095400954030
B1213105140121N00127729WA0094600946030
B1213205140255N00127693WA0093800938030
B1213305140390N00127657WA0093000930030
B1213405140525N00127621WA0092200922030
B1213505140660N00127585WA0091400914030
B1214005140795N00127549WA0090600906030
B1214105140930N00127513WA0089800898030
B1214205141065N00127477WA0089000890030
B1214305141200N00127441WA0088200882030
B1214405141335N00127405WA0087400874030
B1214505141470N00127369WA0086600866030
B1215005141604N00127333WA0085800858030
B1215025141631N00127326WA0085600856030
B1215035141644N00127317WA0085900859030
B1215045141656N00127302WA0086200862030
B1215055141666N00127283WA0086500865030
B1215065141672N00127261WA0086800868030
B1215075141676N00127236WA0087100871030
B1215085141676N00127211WA0087400874030
B1215095141672N00127186WA0087700877030
B1215105141666N00127164WA0088000880030
B1215115141656N00127145WA0088300883030
B1215125141644N00127130WA0088600886030
B1215135141631N00127121WA0088900889030
B1215145141618N00127118WA0089200892030
B1215155141605N00127120WA0089500895030
B1215165141593N00127127WA0089800898030
B1215175141584N00127139WA0090100901030
B1215185141577N00127154WA0090400904030
B1215195141573N00127172WA0090700907030
B1215205141573N00127190WA0091000910030
B1215215141577N00127207WA0091300913030
B1215225141584N00127222WA0091600916030
B1215235141593N00127234WA0091900919030
B1215245141605N00127242WA0092200922030
B1215255141618N00127244WA0092500925030
B1215265141631N00127240WA0092800928030
B1215275141644N00127231WA0093100931030
B1215285141656N00127216WA0093400934030
B1215295141666N00127197WA0093700937030
B1215305141672N00127175WA0094000940030
B1215315141676N00127150WA0094300943030
B1215325141676N00127125WA0094600946030
B1215335141672N00127100WA0094900949030
B1215345141666N00127078WA0095200952030
B1215355141656N00127059WA0095500955030
B1215365141644N00127044WA0095800958030
B1215375141631N00127035WA0096100961030
B1215385141618N00127032WA0096400964030
B1215395141605N00127034WA0096700967030
B1215405141593N00127041WA0097000970030
B1215415141584N00127053WA0097300973030
B1215425141577N00127068WA0097600976030
B1215435141573N00127086WA0097900979030
B1215445141573N00127104WA0098200982030
B1215455141577N00127121WA0098500985030
B1215465141584N00127136WA0098800988030
B1215475141593N00127148WA0099100991030
B1215485141605N00127156WA0099400994030
B1215495141618N00127158WA0099700997030
B1215505141631N00127154WA0100001000030
B1215515141644N00127145WA0100301003030
B1215525141656N00127130WA0100601006030
B1215535141666N00127111WA0100901009030
B1215545141672N00127089WA0101201012030
B1215555141676N00127064WA0101501015030
B1215565141676N00127039WA0101801018030
B1215575141672N00127014WA0102101021030
B1215585141666N00126992WA0102401024030
B1215595141656N00126973WA0102701027030
B1216005141644N00126958WA0103001030030
B1216015141631N00126949WA0103301033030
B1216025141618N00126946WA0103601036030
B1216035141605N00126948WA0103901039030
B1216045141593N00126955WA0104201042030
B1216055141584N00126967WA0104501045030
B1216065141577N00126982WA0104801048030
B1216075141573N00127000WA0105101051030
B1216085141573N00127018WA0105401054030
B1216095141577N00127035WA0105701057030
B1216105141584N00127051WA0106001060030
B1216115141593N00127062WA0106301063030
B1216125141605N00127070WA0106601066030
B1216135141618N00127072WA0106901069030
B1216205141712N00127046WA0106701067030
B1216305141847N00127010WA0105901059030
B1216405141982N00126974WA0105101051030
B1216505142117N00126938WA0104301043030
B1217005142252N00126902WA0103501035030
B1217105142387N00126866WA0102701027030
B1217205142522N00126830WA0101901019030
B1217305142657N00126794WA0101101011030
B1217405142792N00126758WA0100301003030
B1217505142926N00126722WA0099500995030
B1218005143061N00126686WA0098700987030
B1218105143196N00126650WA0097900979030
B1218205143331N00126614WA0097100971030
B1218305143466N00126578WA0096300963030
B1218405143601N00126542WA0095500955030
B1218505143736N00126506WA0094700947030
B1219005143871N00126470WA0093900939030
B1219105144006N00126434WA0093100931030
B1219205144141N00126398WA0092300923030
B1219305144275N00126362WA0091500915030
B1219405144410N00126326WA0090700907030
B1219505144545N00126290WA0089900899030
B1220005144680N00126254WA0089100891030
B1220105144815N00126218WA0088300883030
B1220205144950N00126181WA0087500875030
B1220305145085N00126145WA0086700867030
B1220405145220N00126109WA0085900859030
B1220505145355N00126073WA0085100851030
B1221005145490N00126037WA0084300843030
B1221105145624N00126001WA0083500835030
B1221145145678N00125987WA0083200832030
B1221155145691N00125977WA0083500835030
B1221165145703N00125963WA0083800838030
B1221175145713N00125944WA0084100841030
B1221185145719N00125921WA0084400844030
B1221195145723N00125897WA0084700847030
B1221205145723N00125871WA0085000850030
B1221215145719N00125847WA0085300853030
B1221225145713N00125824WA0085600856030
B1221235145703N00125805WA0085900859030
B1221245145691N00125791WA0086200862030
B1221255145678N00125782WA0086500865030
B1221265145665N00125778WA0086800868030
B1221275145652N00125780WA0087100871030
B1221285145640N00125787WA0087400874030
B1221295145631N00125799WA0087700877030
B1221305145624N00125815WA0088000880030
B1221315145620N00125832WA0088300883030
B1221325145620N00125850WA0088600886030
B1221335145624N00125868WA0088900889030
B1221345145631N00125883WA0089200892030
B1221355145640N00125895WA0089500895030
B1221365145652N00125902WA0089800898030
B1221375145665N00125904WA0090100901030
B1221385145678N00125900WA0090400904030
B1221395145691N00125891WA0090700907030
B1221405145703N00125877WA0091000910030
B1221415145713N00125858WA0091300913030
B1221425145719N00125835WA0091600916030
B1221435145723N00125811WA0091900919030
B1221445145723N00125785WA0092200922030
B1221455145719N00125761WA0092500925030
B1221465145713N00125738WA0092800928030
B1221475145703N00125719WA0093100931030
B1221485145691N00125705WA0093400934030
B1221495145678N00125695WA0093700937030
B1221505145665N00125692WA0094000940030
B1221515145652N00125694WA0094300943030
B1221525145640N00125701WA0094600946030
B1221535145631N00125713WA0094900949030
B1221545145624N00125728WA0095200952030
B1221555145620N00125746WA0095500955030
B1221565145620N00125764WA0095800958030
B1221575145624N00125782WA0096100961030
B1221585145631N00125797WA0096400964030
B1221595145640N00125809WA0096700967030
B1222005145652N00125816WA0097000970030
B1222015145665N00125818WA0097300973030
B1222025145678N00125814WA0097600976030
B1222035145691N00125805WA0097900979030
B1222045145703N00125791WA0098200982030
B1222055145713N00125772WA0098500985030
B1222065145719N00125749WA0098800988030
B1222075145723N00125724WA0099100991030
B1222085145723N00125699WA0099400994030
B1222095145719N00125674WA0099700997030
B1222105145713N00125652WA0100001000030
B1222115145703N00125633WA0100301003030
B1222125145691N00125619WA0100601006030
B1222135145678N00125609WA0100901009030
B1222145145665N00125606WA0101201012030
B1222155145652N00125608WA0101501015030
B1222165145640N00125615WA0101801018030
B1222175145631N00125627WA0102101021030
B1222185145624N00125642WA0102401024030
B1222195145620N00125660WA0102701027030
B1222205145620N00125678WA0103001030030
B1222215145624N00125695WA0103301033030
B1222225145631N00125711WA0103601036030
B1222235145640N00125723WA0103901039030
B1222245145652N00125730WA0104201042030
B1222255145665N00125732WA0104501045030
B1222305145732N00125714WA0104001040030
B1222405145867N00125678WA0102001020030
B1222505146002N00125642WA0100001000030
B1223005146137N00125605WA0098000980030
B1223105146272N00125569WA0096000960030
B1223205146407N00125533WA0094000940030
B1223305146542N00125497WA0092000920030
B1223405146677N00125461WA0090000900030
B1223505146812N00125425WA0088000880030
B1224005146946N00125389WA0086000860030
B1224105147081N00125352WA0084000840030
B1224205147216N00125316WA0082000820030
B1224305147351N00125280WA0080000800030
B1224405147486N00125244WA0078000780030
B1224505147621N00125208WA0076000760030
B1225005147756N00125172WA0074000740030
B1225105147891N00125135WA0072000720030
B1225205148026N00125099WA0070000700030
B1225305148161N00125063WA0068000680030
B1225405148295N00125027WA0066000660030
B1225505148430N00124991WA0064000640030
B1226005148565N00124955WA0062000620030
B1226105148700N00124918WA0060000600030
B1226205148835N00124882WA0058000580030
B1226305148970N00124846WA0056000560030
B1226405149105N00124810WA0054000540030
B1226505149240N00124774WA0052000520030
B1227005149375N00124737WA0050000500030
B1227105149510N00124701WA0048000480030
B1227205149644N00124665WA0046000460030
B1227305149779N00124629WA0043200432030
B1227405149914N00124592WA0039200392030
B1227505150049N00124556WA0035200352030
B1228005150184N00124520WA0031200312030
B1228105150319N00124484WA0027200272030
B1228205150454N00124448WA0023200232030
B1228305150589N00124411WA0019200192030
B1228405150724N00124375WA0015200152030
B1228505150845N00124342WA0012000120030
B1229005150845N00124342WA0012000120030
B1229105150845N00124342WA0012000120030
