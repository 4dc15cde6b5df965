AXXX001
HFDTE010526
I013638ENL
B1214005138394N00127552WA0093000930030
B1214055138461N00127534WA0092500925030
B1214105138529N00127516WA0092000920030
B1214155138596N00127498WA0091500915030
B1214205138664N00127480WA0091000910030
B1214255138731N00127462WA0090500905030
B1214305138799N00127444WA0090000900030
B1214355138866N00127426WA0089500895030
B1214405138933N00127408WA0089000890030
B1214455139001N00127390WA0088500885030
B1214505139068N00127372WA0088000880030
B1214555139136N00127354WA0087500875030
B1215005139203N00127336WA0087000870030
B1215055139271N00127318WA0086500865030
B1215105139338N00127300WA0086000860030
B1215155139406N00127282WA0085500855030
B1215205139473N00127264WA0085000850030
B1215255139541N00127246WA0084500845030
B1215305139608N00127228WA0084000840030
B1215355139675N00127210WA0083500835030
B1215405139743N00127192WA0083000830030
B1215455139810N00127174WA0082500825030
B1215505139878N00127156WA0082000820030
B1215555139945N00127138WA0081500815030
B1216005140013N00127120WA0081000810030
B1216055140080N00127102WA0080500805030
B1216105140148N00127084WA0080000800030
B1216155140215N00127066WA0079500795030
B1216205140282N00127048WA0079000790030
B1216255140350N00127030WA0078500785030
B1216305140417N00127012WA0078000780030
B1216355140485N00126994WA0077500775030
B1216405140552N00126976WA0077000770030
B1216455140620N00126958WA0076500765030
B1216505140687N00126940WA0076000760030
B1216555140755N00126922WA0075500755030
B1217005140822N00126904WA0075000750030
B1217055140890N00126886WA0074500745030
B1217105140957N00126868WA0074000740030
B1217155141024N00126850WA0073500735030
B1217205141092N00126832WA0073000730800
B1217255141136N00126743WA0074000740800
B1217305141105N00126637WA0075000750800
B1217355141044N00126645WA0076000760800
B1217405141044N00126729WA0077000770800
B1217455141105N00126737WA0078000780800
B1217505141136N00126631WA0079000790800
B1217555141092N00126542WA0080000800800
B1218005141037N00126575WA0081000810800
B1218055141054N00126655WA0082000820800
B1218105141117N00126637WA0083000830800
B1218155141133N00126521WA0084000840800
B1218205141078N00126452WA0085000850800
B1218255141034N00126506WA0086000860800
B1218305141065N00126576WA0087000870800
B1218355141126N00126532WA0088000880800
B1218405141126N00126412WA0089000890800
B1218455141065N00126368WA0090000900800
B1218505141034N00126438WA0091000910800
B1218555141078N00126492WA0092000920800
B1219005141133N00126423WA0093000930800
B1219055141117N00126307WA0094000940800
B1219105141054N00126290WA0095000950800
B1219155141037N00126370WA0096000960800
B1219205141092N00126402WA0097000970800
B1219255141136N00126313WA0098000980800
B1219305141105N00126207WA0099000990800
B1219355141044N00126215WA0100001000800
B1219405141044N00126299WA0101001010800
B1219455141105N00126313WA0101701017030
B1219505141173N00126295WA0101201012030
B1219555141240N00126277WA0100701007030
B1220005141308N00126259WA0100201002030
B1220055141375N00126241WA0099700997030
B1220105141443N00126223WA0099200992030
B1220155141510N00126205WA0098700987030
B1220205141577N00126187WA0098200982030
B1220255141645N00126169WA0097700977030
B1220305141712N00126151WA0097200972030
B1220355141780N00126133WA0096700967030
B1220405141847N00126115WA0096200962030
B1220455141915N00126097WA0095700957030
B1220505141982N00126079WA0095200952030
B1220555142050N00126061WA0094700947030
B1221005142117N00126043WA0094200942030
B1221055142185N00126025WA0093700937030
B1221105142252N00126007WA0093200932030
B1221155142319N00125989WA0092700927030
B1221205142387N00125970WA0092200922030
B1221255142454N00125952WA0091400914030
B1221305142522N00125934WA0089400894030
B1221355142589N00125916WA0087400874030
B1221405142657N00125898WA0085400854030
B1221455142724N00125880WA0083400834030
B1221505142792N00125862WA0081400814030
B1221555142859N00125844WA0079400794030
B1222005142926N00125826WA0077400774030
B1222055142994N00125808WA0075400754030
B1222105143061N00125790WA0073400734030
B1222155143129N00125772WA0071400714030
B1222205143196N00125754WA0069400694030
B1222255143264N00125736WA0067400674030
B1222305143331N00125718WA0065400654030
B1222355143399N00125700WA0063400634030
B1222405143466N00125682WA0061400614030
B1222455143534N00125664WA0059400594030
B1222505143601N00125646WA0057400574030
B1222555143668N00125628WA0055400554030
B1223005143736N00125610WA0053400534030
B1223055143803N00125592WA0051400514030
B1223105143871N00125574WA0049400494030
B1223155143938N00125556WA0047400474030
B1223205144006N00125538WA0045400454030
B1223255144073N00125519WA0043400434030
B1223305144141N00125501WA0041400414030
B1223355144208N00125483WA0039400394030
B1223405144275N00125465WA0037400374030
B1223455144343N00125447WA0035400354030
B1223505144410N00125429WA0033400334030
B1223555144478N00125411WA0031400314030
B1224005144545N00125393WA0029400294030
B1224055144613N00125375WA0027400274030
B1224105144680N00125357WA0025400254030
B1224155144748N00125339WA0023400234030
B1224205144815N00125321WA0021400214030
B1224255144882N00125303WA0019400194030
B1224305144950N00125285WA0017400174030
B1224355145017N00125267WA0015400154030
B1224405145085N00125249WA0013400134030
B1224455145139N00125234WA0012000120030
B1224505145139N00125234WA0012000120030
B1224555145139N00125234WA0012000120030
B1225005145139N00125234WA0012000120030
B1225055145139N00125234WA0012000120030
B1225105145139N00125234WA0012000120030
