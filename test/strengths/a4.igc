AXXX001
HFDTE010526
I013638ENL
B1400165130300N00130450WA0012000120030
B1400205130300N00130450WA0012000120030
B1400245130300N00130450WA0012000120030
B1400285130300N00130450WA0012000120030
B1400325130332N00130437WA0013600136030
B1400365130397N00130410WA0016800168030
B1400405130462N00130383WA0020000200030
B1400445130527N00130356WA0023200232030
B1400485130591N00130330WA0026400264030
B1400525130656N00130303WA0029600296030
B1400565130721N00130276WA0032800328030
B1401005130786N00130249WA0036000360030
B1401045130850N00130223WA0039200392030
B1401085130915N00130196WA0042400424030
B1401125130980N00130169WA0045600456030
B1401165131045N00130142WA0048800488030
B1401205131109N00130115WA0052000520030
B1401245131174N00130089WA0055200552030
B1401285131239N00130062WA0058400584030
B1401325131304N00130035WA0061600616030
B1401365131368N00130008WA0064800648030
B1401405131433N00129982WA0068000680030
B1401445131498N00129955WA0071200712030
B1401485131563N00129928WA0074400744030
B1401525131627N00129901WA0077600776030
B1401565131692N00129874WA0080800808030
B1402005131757N00129848WA0084000840030
B1402045131822N00129821WA0087200872030
B1402085131886N00129794WA0090400904030
B1402125131951N00129767WA0093600936030
B1402165132016N00129740WA0096800968030
B1402205132081N00129714WA0100001000030
B1402245132145N00129687WA0103201032030
B1402285132210N00129660WA0106401064030
B1402325132270N00129633WA0107801078030
B1402365132323N00129606WA0107401074030
B1402405132377N00129580WA0107001070030
B1402445132431N00129553WA0106601066030
B1402485132485N00129526WA0106201062030
B1402525132539N00129499WA0105801058030
B1402565132593N00129473WA0105401054030
B1403005132647N00129446WA0105001050030
B1403045132701N00129419WA0104601046030
B1403085132755N00129392WA0104201042030
B1403125132809N00129365WA0103801038030
B1403165132863N00129338WA0103401034030
B1403205132917N00129312WA0103001030030
B1403245132971N00129285WA0102601026030
B1403285133025N00129258WA0102201022030
B1403325133079N00129231WA0101801018030
B1403365133133N00129204WA0101401014030
B1403405133187N00129178WA0101001010030
B1403445133241N00129151WA0100601006030
B1403485133295N00129124WA0100201002030
B1403525133349N00129097WA0099800998030
B1403565133403N00129070WA0099400994030
B1404005133457N00129044WA0099000990030
B1404045133511N00129017WA0098600986030
B1404085133565N00128990WA0098200982030
B1404125133618N00128963WA0097800978030
B1404165133672N00128936WA0097400974030
B1404205133726N00128909WA0097000970030
B1404245133780N00128883WA0096600966030
B1404285133834N00128856WA0096200962030
B1404325133888N00128829WA0095800958030
B1404365133942N00128802WA0095400954030
B1404405133996N00128775WA0095000950030
B1404445134050N00128749WA0094600946030
B1404485134104N00128722WA0094200942030
B1404525134158N00128695WA0093800938030
B1404565134212N00128668WA0093400934030
B1405005134266N00128641WA0093000930030
B1405045134320N00128614WA0092600926030
B1405085134374N00128588WA0092200922030
B1405125134428N00128561WA0091800918030
B1405165134482N00128534WA0091400914030
B1405205134536N00128507WA0091000910030
B1405245134590N00128480WA0090600906030
B1405285134644N00128453WA0090200902030
B1405325134698N00128427WA0089800898030
B1405365134752N00128400WA0089400894030
B1405405134806N00128373WA0089000890030
B1405445134860N00128346WA0088600886030
B1405485134914N00128319WA0088200882030
B1405525134967N00128292WA0087800878030
B1405565135021N00128265WA0087400874030
B1406005135075N00128239WA0087000870030
B1406045135129N00128212WA0086600866030
B1406085135183N00128185WA0086200862030
B1406125135237N00128158WA0085800858030
B1406165135291N00128131WA0085400854030
B1406205135345N00128104WA0085000850030
B1406245135399N00128077WA0084600846030
B1406285135453N00128051WA0084200842030
B1406325135505N00128007WA0084100841030
B1406365135525N00127904WA0084400844030
B1406405135493N00127811WA0084700847030
B1406445135442N00127795WA0085000850030
B1406485135422N00127845WA0085300853030
B1406525135454N00127884WA0085500855030
B1406565135505N00127846WA0085800858030
B1407005135525N00127743WA0086100861030
B1407045135493N00127650WA0086400864030
B1407085135442N00127634WA0086700867030
B1407125135422N00127684WA0086900869030
B1407165135454N00127723WA0087200872030
B1407205135505N00127686WA0087500875030
B1407245135525N00127582WA0087800878030
B1407285135493N00127489WA0088100881030
B1407325135442N00127473WA0088300883030
B1407365135422N00127523WA0088600886030
B1407405135454N00127562WA0088900889030
B1407445135505N00127525WA0089200892030
B1407485135525N00127421WA0089500895030
B1407525135493N00127328WA0089700897030
B1407565135442N00127312WA0090000900030
B1408005135422N00127362WA0090300903030
B1408045135454N00127402WA0090600906030
B1408085135505N00127364WA0090900909030
B1408125135525N00127260WA0091100911030
B1408165135493N00127167WA0091400914030
B1408205135442N00127152WA0091700917030
B1408245135422N00127202WA0092000920030
B1408285135454N00127241WA0092300923030
B1408325135505N00127203WA0092500925030
B1408365135525N00127099WA0092800928030
B1408405135493N00127007WA0093100931030
B1408445135442N00126991WA0093400934030
B1408485135422N00127041WA0093700937030
B1408525135454N00127080WA0093900939030
B1408565135507N00127059WA0093900939030
B1409005135561N00127032WA0093500935030
