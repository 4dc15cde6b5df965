AXXX001
HFDTE020526
I013638ENL
B1320165130300N00130450WA0012000120030
B1320205130300N00130450WA0012000120030
B1320245130300N00130450WA0012000120030
B1320285130300N00130450WA0012000120030
B1320325130332N00130437WA0013600136030
B1320365130397N00130410WA0016800168030
B1320405130462N00130383WA0020000200030
B1320445130527N00130356WA0023200232030
B1320485130591N00130330WA0026400264030
B1320525130656N00130303WA0029600296030
B1320565130721N00130276WA0032800328030
B1321005130786N00130249WA0036000360030
B1321045130850N00130223WA0039200392030
B1321085130915N00130196WA0042400424030
B1321125130980N00130169WA0045600456030
B1321165131045N00130142WA0048800488030
B1321205131109N00130115WA0052000520030
B1321245131174N00130089WA0055200552030
B1321285131239N00130062WA0058400584030
B1321325131304N00130035WA0061600616030
B1321365131368N00130008WA0064800648030
B1321405131433N00129982WA0068000680030
B1321445131498N00129955WA0071200712030
B1321485131563N00129928WA0074400744030
B1321525131627N00129901WA0077600776030
B1321565131692N00129874WA0080800808030
B1322005131757N00129848WA0084000840030
B1322045131822N00129821WA0087200872030
B1322085131886N00129794WA0090400904030
B1322125131951N00129767WA0093600936030
B1322165132016N00129740WA0096800968030
B1322205132081N00129714WA0100001000030
B1322245132145N00129687WA0103201032030
B1322285132210N00129660WA0106401064030
B1322325132270N00129633WA0107801078030
B1322365132323N00129606WA0107401074030
B1322405132377N00129580WA0107001070030
B1322445132431N00129553WA0106601066030
B1322485132485N00129526WA0106201062030
B1322525132539N00129499WA0105801058030
B1322565132593N00129473WA0105401054030
B1323005132647N00129446WA0105001050030
B1323045132701N00129419WA0104601046030
B1323085132755N00129392WA0104201042030
B1323125132809N00129365WA0103801038030
B1323165132863N00129338WA0103401034030
B1323205132917N00129312WA0103001030030
B1323245132971N00129285WA0102601026030
B1323285133025N00129258WA0102201022030
B1323325133079N00129231WA0101801018030
B1323365133133N00129204WA0101401014030
B1323405133187N00129178WA0101001010030
B1323445133241N00129151WA0100601006030
B1323485133295N00129124WA0100201002030
B1323525133349N00129097WA0099800998030
B1323565133403N00129070WA0099400994030
B1324005133457N00129044WA0099000990030
B1324045133511N00129017WA0098600986030
B1324085133565N00128990WA0098200982030
B1324125133618N00128963WA0097800978030
B1324165133672N00128936WA0097400974030
B1324205133726N00128909WA0097000970030
B1324245133780N00128883WA0096600966030
B1324285133834N00128856WA0096200962030
B1324325133888N00128829WA0095800958030
B1324365133942N00128802WA0095400954030
B1324405133996N00128775WA0095000950030
B1324445134050N00128749WA0094600946030
B1324485134104N00128722WA0094200942030
B1324525134158N00128695WA0093800938030
B1324565134212N00128668WA0093400934030
B1325005134266N00128641WA0093000930030
B1325045134320N00128614WA0092600926030
B1325085134374N00128588WA0092200922030
B1325125134428N00128561WA0091800918030
B1325165134482N00128534WA0091400914030
B1325205134536N00128507WA0091000910030
B1325245134590N00128480WA0090600906030
B1325285134644N00128453WA0090200902030
B1325325134698N00128427WA0089800898030
B1325365134752N00128400WA0089400894030
B1325405134806N00128373WA0089000890030
B1325445134860N00128346WA0088600886030
B1325485134914N00128319WA0088200882030
B1325525134967N00128292WA0087800878030
B1325565135021N00128265WA0087400874030
B1326005135075N00128239WA0087000870030
B1326045135129N00128212WA0086600866030
B1326085135183N00128185WA0086200862030
B1326125135237N00128158WA0085800858030
B1326165135291N00128131WA0085400854030
B1326205135345N00128104WA0085000850030
B1326245135399N00128077WA0084600846030
B1326285135453N00128051WA0084200842030
B1326325135505N00128007WA0084100841030
B1326365135525N00127904WA0084400844030
B1326405135493N00127811WA0084700847030
B1326445135442N00127795WA0085000850030
B1326485135422N00127845WA0085300853030
B1326525135454N00127884WA0085500855030
B1326565135505N00127846WA0085800858030
B1327005135525N00127743WA0086100861030
B1327045135493N00127650WA0086400864030
B1327085135442N00127634WA0086700867030
B1327125135422N00127684WA0086900869030
B1327165135454N00127723WA0087200872030
B1327205135505N00127686WA0087500875030
B1327245135525N00127582WA0087800878030
B1327285135493N00127489WA0088100881030
B1327325135442N00127473WA0088300883030
B1327365135422N00127523WA0088600886030
B1327405135454N00127562WA0088900889030
B1327445135505N00127525WA0089200892030
B1327485135525N00127421WA0089500895030
B1327525135493N00127328WA0089700897030
B1327565135442N00127312WA0090000900030
B1328005135422N00127362WA0090300903030
B1328045135454N00127402WA0090600906030
B1328085135505N00127364WA0090900909030
B1328125135525N00127260WA0091100911030
B1328165135493N00127167WA0091400914030
B1328205135442N00127152WA0091700917030
B1328245135422N00127202WA0092000920030
B1328285135454N00127241WA0092300923030
B1328325135505N00127203WA0092500925030
B1328365135525N00127099WA0092800928030
B1328405135493N00127007WA0093100931030
B1328445135442N00126991WA0093400934030
B1328485135422N00127041WA0093700937030
B1328525135454N00127080WA0093900939030
B1328565135507N00127059WA0093900939030
B1329005135561N00127032WA0093500935030
