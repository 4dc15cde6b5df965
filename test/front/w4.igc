AXXX001
HFDTE010526
I013638ENL
B1204125131498N00130709WA0012000120030
B1204165131498N00130709WA0012000120030
B1204205131498N00130709WA0012000120030
B1204245131498N00130709WA0012000120030
B1204285131498N00130709WA0012000120030
B1204325131498N00130709WA0012000120030
B1204365131498N00130709WA0012000120030
B1204405131498N00130709WA0012000120030
B1204445131530N00130700WA0013600136030
B1204485131595N00130682WA0016800168030
B1204525131660N00130664WA0020000200030
B1204565131725N00130646WA0023200232030
B1205005131789N00130628WA0026400264030
B1205045131854N00130611WA0029600296030
B1205085131919N00130593WA0032800328030
B1205125131984N00130575WA0036000360030
B1205165132048N00130557WA0039200392030
B1205205132113N00130539WA0042400424030
B1205245132178N00130521WA0045600456030
B1205285132243N00130504WA0048800488030
B1205325132307N00130486WA0052000520030
B1205365132372N00130468WA0055200552030
B1205405132437N00130450WA0058400584030
B1205445132502N00130432WA0061600616030
B1205485132566N00130414WA0064800648030
B1205525132631N00130396WA0068000680030
B1205565132696N00130379WA0071200712030
B1206005132761N00130361WA0074400744030
B1206045132825N00130343WA0077600776030
B1206085132890N00130325WA0080800808030
B1206125132955N00130307WA0084000840030
B1206165133020N00130289WA0087200872030
B1206205133084N00130271WA0090400904030
B1206245133149N00130254WA0093600936030
B1206285133214N00130236WA0096800968030
B1206325133268N00130218WA0096000960030
B1206365133322N00130200WA0095200952030
B1206405133376N00130182WA0094400944030
B1206445133430N00130164WA0093600936030
B1206485133484N00130146WA0092800928030
B1206525133538N00130129WA0092000920030
B1206565133579N00130060WA0092800928030
B1207005133572N00129960WA0093600936030
B1207045133524N00129910WA0094400944030
B1207085133483N00129943WA0095200952030
B1207125133490N00130007WA0096000960030
B1207165133538N00130021WA0096800968030
B1207205133579N00129953WA0097600976030
B1207245133572N00129853WA0098400984030
B1207285133524N00129803WA0099200992030
B1207325133483N00129836WA0100001000030
B1207365133490N00129900WA0100801008030
B1207405133538N00129914WA0101601016030
B1207445133579N00129846WA0102401024030
B1207485133572N00129745WA0103201032030
B1207525133524N00129696WA0104001040030
B1207565133483N00129729WA0104801048030
B1208005133490N00129793WA0105601056030
B1208045133538N00129807WA0106401064030
B1208085133579N00129739WA0107201072030
B1208125133572N00129638WA0108001080030
B1208165133524N00129589WA0108801088030
B1208205133483N00129621WA0109601096030
B1208245133490N00129686WA0110401104030
B1208285133538N00129700WA0111201112030
B1208325133579N00129631WA0112001120030
B1208365133572N00129531WA0112801128030
B1208405133524N00129481WA0113601136030
B1208445133483N00129514WA0114401144030
B1208485133490N00129579WA0115201152030
B1208525133538N00129593WA0116001160030
B1208565133579N00129524WA0116801168030
B1209005133572N00129424WA0117601176030
B1209045133524N00129374WA0118401184030
B1209085133483N00129407WA0119201192030
B1209125133490N00129472WA0120001200030
B1209165133538N00129486WA0120801208030
B1209205133579N00129417WA0121601216030
B1209245133572N00129317WA0122401224030
B1209285133524N00129267WA0123201232030
B1209325133483N00129300WA0124001240030
B1209365133490N00129364WA0124801248030
B1209405133538N00129378WA0125601256030
B1209445133579N00129310WA0126401264030
B1209485133572N00129210WA0127201272030
B1209525133524N00129160WA0128001280030
B1209565133483N00129193WA0128801288030
B1210005133490N00129257WA0129601296030
B1210045133538N00129271WA0130401304030
B1210085133579N00129203WA0131201312030
B1210125133572N00129103WA0132001320030
B1210165133524N00129053WA0132801328030
B1210205133483N00129086WA0133601336030
B1210245133490N00129150WA0134401344030
B1210285133538N00129164WA0135201352030
B1210325133579N00129096WA0136001360030
B1210365133572N00128995WA0136801368030
B1210405133524N00128946WA0137601376030
B1210445133483N00128978WA0138401384030
B1210485133490N00129043WA0139201392030
B1210525133538N00129057WA0140001400030
B1210565133579N00128988WA0140801408030
B1211005133572N00128888WA0141601416030
B1211045133524N00128839WA0142401424030
B1211085133483N00128871WA0143201432030
B1211125133490N00128936WA0144001440030
B1211165133538N00128950WA0144801448030
B1211205133579N00128881WA0145601456030
B1211245133572N00128781WA0146401464030
B1211285133524N00128731WA0147201472030
B1211325133483N00128764WA0148001480030
B1211365133490N00128829WA0148801488030
B1211405133538N00128843WA0149601496030
