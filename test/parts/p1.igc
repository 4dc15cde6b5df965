AXXX001
HFDTE010526
I013638ENL
B1200005130300N00130450WA0012000120030
B1200055130300N00130450WA0012000120030
B1200105130300N00130450WA0012000120030
B1200155130300N00130450WA0012000120030
B1200205130300N00130450WA0012000120030
B1200255130300N00130450WA0012000120030
B1200305130300N00130450WA0012000120030
B1200355130381N00130432WA0014500145030
B1200405130462N00130414WA0017000170030
B1200455130543N00130396WA0019500195030
B1200505130624N00130379WA0022000220030
B1200555130705N00130361WA0024500245030
B1201005130786N00130343WA0027000270030
B1201055130867N00130325WA0029500295030
B1201105130948N00130307WA0032000320030
B1201155131028N00130289WA0034500345030
B1201205131109N00130272WA0037000370030
B1201255131190N00130254WA0039500395030
B1201305131271N00130236WA0042000420030
B1201355131352N00130218WA0044500445030
B1201405131433N00130200WA0047000470030
B1201455131514N00130182WA0049500495030
B1201505131595N00130164WA0052000520030
B1201555131676N00130147WA0054500545030
B1202005131757N00130129WA0057000570030
B1202055131838N00130111WA0059500595030
B1202105131919N00130093WA0062000620030
B1202155132000N00130075WA0064500645030
B1202205132081N00130057WA0067000670030
B1202255132162N00130039WA0069500695030
B1202305132243N00130022WA0072000720030
B1202355132323N00130004WA0074500745030
B1202405132404N00129986WA0077000770030
B1202455132485N00129968WA0079500795030
B1202505132566N00129950WA0082000820030
B1202555132647N00129932WA0084500845030
B1203005132728N00129914WA0087000870030
B1203055132796N00129896WA0086500865030
B1203105132863N00129879WA0086000860030
B1203155132931N00129861WA0085500855030
B1203205132998N00129843WA0085000850030
B1203255133065N00129825WA0084500845030
B1203305133133N00129807WA0084000840030
B1203355133200N00129789WA0083500835030
B1203405133268N00129771WA0083000830030
B1203455133335N00129754WA0082500825030
B1203505133403N00129736WA0082000820030
B1203555133470N00129718WA0081500815030
B1204005133538N00129700WA0081000810030
B1204055133605N00129682WA0080500805030
B1204105133672N00129664WA0080000800030
B1204155133740N00129646WA0079500795030
B1204205133807N00129628WA0079000790030
B1204255133875N00129610WA0078500785030
B1204305133942N00129593WA0078000780030
B1204355134010N00129575WA0077500775030
B1204405134077N00129557WA0077000770030
B1204455134145N00129539WA0076500765030
B1204505134212N00129521WA0076000760030
B1204555134279N00129503WA0075500755030
B1205005134347N00129485WA0075000750030
B1205055134391N00129396WA0076000760030
B1205105134360N00129290WA0077000770030
B1205155134299N00129299WA0078000780030
B1205205134299N00129382WA0079000790030
B1205255134360N00129390WA0080000800030
B1205305134391N00129285WA0081000810030
B1205355134347N00129195WA0082000820030
B1205405134292N00129228WA0083000830030
B1205455134309N00129308WA0084000840030
B1205505134372N00129290WA0085000850030
B1205555134388N00129174WA0086000860030
B1206005134333N00129106WA0087000870030
B1206055134289N00129160WA0088000880030
B1206105134320N00129230WA0089000890030
B1206155134381N00129185WA0090000900030
B1206205134381N00129066WA0091000910030
B1206255134320N00129022WA0092000920030
B1206305134289N00129092WA0093000930030
B1206355134333N00129146WA0094000940030
B1206405134388N00129077WA0095000950030
B1206455134372N00128962WA0096000960030
B1206505134309N00128944WA0097000970030
B1206555134292N00129024WA0098000980030
B1207005134347N00129057WA0099000990030
B1207055134414N00129039WA0098500985030
B1207105134482N00129021WA0098000980030
B1207155134549N00129003WA0097500975030
B1207205134617N00128985WA0097000970030
B1207255134684N00128967WA0096500965030
B1207305134752N00128949WA0096000960030
B1207355134819N00128931WA0095500955030
B1207405134887N00128913WA0095000950030
B1207455134954N00128895WA0094500945030
B1207505135021N00128877WA0094000940030
B1207555135089N00128860WA0093500935030
B1208005135156N00128842WA0093000930030
B1208055135224N00128824WA0092500925030
B1208105135291N00128806WA0092000920030
B1208155135359N00128788WA0091500915030
B1208205135426N00128770WA0091000910030
B1208255135494N00128752WA0090500905030
B1208305135561N00128734WA0090000900030
B1208355135628N00128716WA0089500895030
B1208405135696N00128698WA0089000890030
B1208455135763N00128680WA0088500885030
B1208505135831N00128663WA0088000880030
B1208555135898N00128645WA0087500875030
B1209005135966N00128627WA0087000870030
B1209055136033N00128609WA0086500865030
B1209105136101N00128591WA0086000860030
B1209155136168N00128573WA0085500855030
B1209205136236N00128555WA0085000850030
B1209255136303N00128537WA0084500845030
B1209305136370N00128519WA0084000840030
B1209355136438N00128501WA0083500835030
B1209405136505N00128483WA0083000830030
B1209455136573N00128465WA0082500825030
B1209505136640N00128447WA0082000820030
B1209555136708N00128429WA0081500815030
B1210005136775N00128412WA0081000810030
B1210055136843N00128394WA0080500805030
B1210105136910N00128376WA0080000800030
B1210155136977N00128358WA0079500795030
B1210205137045N00128340WA0079000790030
B1210255137089N00128250WA0080000800030
B1210305137058N00128145WA0081000810030
B1210355136997N00128153WA0082000820030
B1210405136997N00128236WA0083000830030
B1210455137058N00128245WA0084000840030
B1210505137089N00128139WA0085000850030
B1210555137045N00128050WA0086000860030
B1211005136990N00128082WA0087000870030
B1211055137007N00128162WA0088000880030
B1211105137070N00128144WA0089000890030
B1211155137086N00128029WA0090000900030
B1211205137031N00127960WA0091000910030
B1211255136987N00128014WA0092000920030
B1211305137018N00128084WA0093000930030
B1211355137079N00128040WA0094000940030
B1211405137079N00127920WA0095000950030
B1211455137018N00127876WA0096000960030
B1211505136987N00127946WA0097000970030
B1211555137031N00128000WA0098000980030
B1212005137086N00127931WA0099000990030
B1212055137070N00127816WA0100001000030
B1212105137007N00127798WA0101001010030
B1212155136990N00127878WA0102001020030
B1212205137045N00127911WA0103001030030
B1212255137112N00127893WA0102501025030
B1212305137180N00127875WA0102001020030
B1212355137247N00127857WA0101501015030
B1212405137315N00127839WA0101001010030
B1212455137382N00127821WA0100501005030
B1212505137450N00127803WA0100001000030
B1212555137517N00127785WA0099500995030
B1213005137585N00127767WA0099000990030
B1213055137652N00127749WA0098500985030
B1213105137719N00127731WA0098000980030
B1213155137787N00127713WA0097500975030
B1213205137854N00127695WA0097000970030
B1213255137922N00127677WA0096500965030
B1213305137989N00127659WA0096000960030
B1213355138057N00127641WA0095500955030
B1213405138124N00127623WA0095000950030
B1213455138192N00127605WA0094500945030
B1213505138259N00127587WA0094000940030
B1213555138326N00127570WA0093500935030
