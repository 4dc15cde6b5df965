AXXX001
HFDTE010526
I013638ENL
B1203485131498N00130816WA0012000120030
B1203525131498N00130816WA0012000120030
B1203565131498N00130816WA0012000120030
B1204005131498N00130816WA0012000120030
B1204045131498N00130816WA0012000120030
B1204085131498N00130816WA0012000120030
B1204125131498N00130816WA0012000120030
B1204165131498N00130816WA0012000120030
B1204205131530N00130807WA0013600136030
B1204245131595N00130789WA0016800168030
B1204285131660N00130771WA0020000200030
B1204325131725N00130753WA0023200232030
B1204365131789N00130736WA0026400264030
B1204405131854N00130718WA0029600296030
B1204445131919N00130700WA0032800328030
B1204485131984N00130682WA0036000360030
B1204525132048N00130664WA0039200392030
B1204565132113N00130646WA0042400424030
B1205005132178N00130629WA0045600456030
B1205045132243N00130611WA0048800488030
B1205085132307N00130593WA0052000520030
B1205125132372N00130575WA0055200552030
B1205165132437N00130557WA0058400584030
B1205205132502N00130539WA0061600616030
B1205245132566N00130521WA0064800648030
B1205285132631N00130504WA0068000680030
B1205325132696N00130486WA0071200712030
B1205365132761N00130468WA0074400744030
B1205405132825N00130450WA0077600776030
B1205445132890N00130432WA0080800808030
B1205485132955N00130414WA0084000840030
B1205525133020N00130396WA0087200872030
B1205565133084N00130379WA0090400904030
B1206005133149N00130361WA0093600936030
B1206045133214N00130343WA0096800968030
B1206085133268N00130325WA0096000960030
B1206125133322N00130307WA0095200952030
B1206165133376N00130289WA0094400944030
B1206205133430N00130271WA0093600936030
B1206245133484N00130254WA0092800928030
B1206285133538N00130236WA0092000920030
B1206325133579N00130167WA0092800928030
B1206365133572N00130067WA0093600936030
B1206405133524N00130017WA0094400944030
B1206445133483N00130050WA0095200952030
B1206485133490N00130115WA0096000960030
B1206525133538N00130129WA0096800968030
B1206565133579N00130060WA0097600976030
B1207005133572N00129960WA0098400984030
B1207045133524N00129910WA0099200992030
B1207085133483N00129943WA0100001000030
B1207125133490N00130007WA0100801008030
B1207165133538N00130021WA0101601016030
B1207205133579N00129953WA0102401024030
B1207245133572N00129853WA0103201032030
B1207285133524N00129803WA0104001040030
B1207325133483N00129836WA0104801048030
B1207365133490N00129900WA0105601056030
B1207405133538N00129914WA0106401064030
B1207445133579N00129846WA0107201072030
B1207485133572N00129745WA0108001080030
B1207525133524N00129696WA0108801088030
B1207565133483N00129729WA0109601096030
B1208005133490N00129793WA0110401104030
B1208045133538N00129807WA0111201112030
B1208085133579N00129739WA0112001120030
B1208125133572N00129638WA0112801128030
B1208165133524N00129589WA0113601136030
B1208205133483N00129621WA0114401144030
B1208245133490N00129686WA0115201152030
B1208285133538N00129700WA0116001160030
B1208325133579N00129631WA0116801168030
B1208365133572N00129531WA0117601176030
B1208405133524N00129481WA0118401184030
B1208445133483N00129514WA0119201192030
B1208485133490N00129579WA0120001200030
B1208525133538N00129593WA0120801208030
B1208565133579N00129524WA0121601216030
B1209005133572N00129424WA0122401224030
B1209045133524N00129374WA0123201232030
B1209085133483N00129407WA0124001240030
B1209125133490N00129472WA0124801248030
B1209165133538N00129486WA0125601256030
B1209205133579N00129417WA0126401264030
B1209245133572N00129317WA0127201272030
B1209285133524N00129267WA0128001280030
B1209325133483N00129300WA0128801288030
B1209365133490N00129364WA0129601296030
B1209405133538N00129378WA0130401304030
B1209445133579N00129310WA0131201312030
B1209485133572N00129210WA0132001320030
B1209525133524N00129160WA0132801328030
B1209565133483N00129193WA0133601336030
B1210005133490N00129257WA0134401344030
B1210045133538N00129271WA0135201352030
B1210085133579N00129203WA0136001360030
B1210125133572N00129103WA0136801368030
B1210165133524N00129053WA0137601376030
B1210205133483N00129086WA0138401384030
B1210245133490N00129150WA0139201392030
B1210285133538N00129164WA0140001400030
B1210325133579N00129096WA0140801408030
B1210365133572N00128995WA0141601416030
B1210405133524N00128946WA0142401424030
B1210445133483N00128978WA0143201432030
B1210485133490N00129043WA0144001440030
B1210525133538N00129057WA0144801448030
B1210565133579N00128988WA0145601456030
B1211005133572N00128888WA0146401464030
B1211045133524N00128839WA0147201472030
B1211085133483N00128871WA0148001480030
B1211125133490N00128936WA0148801488030
B1211165133538N00128950WA0149601496030
