AXXX001
HFDTE010526
I013638ENL
B1203005131498N00131030WA0012000120030
B1203045131498N00131030WA0012000120030
B1203085131498N00131030WA0012000120030
B1203125131498N00131030WA0012000120030
B1203165131498N00131030WA0012000120030
B1203205131498N00131030WA0012000120030
B1203245131498N00131030WA0012000120030
B1203285131498N00131030WA0012000120030
B1203325131530N00131021WA0013600136030
B1203365131595N00131003WA0016800168030
B1203405131660N00130985WA0020000200030
B1203445131725N00130968WA0023200232030
B1203485131789N00130950WA0026400264030
B1203525131854N00130932WA0029600296030
B1203565131919N00130914WA0032800328030
B1204005131984N00130896WA0036000360030
B1204045132048N00130878WA0039200392030
B1204085132113N00130861WA0042400424030
B1204125132178N00130843WA0045600456030
B1204165132243N00130825WA0048800488030
B1204205132307N00130807WA0052000520030
B1204245132372N00130789WA0055200552030
B1204285132437N00130771WA0058400584030
B1204325132502N00130754WA0061600616030
B1204365132566N00130736WA0064800648030
B1204405132631N00130718WA0068000680030
B1204445132696N00130700WA0071200712030
B1204485132761N00130682WA0074400744030
B1204525132825N00130664WA0077600776030
B1204565132890N00130646WA0080800808030
B1205005132955N00130629WA0084000840030
B1205045133020N00130611WA0087200872030
B1205085133084N00130593WA0090400904030
B1205125133149N00130575WA0093600936030
B1205165133214N00130557WA0096800968030
B1205205133268N00130539WA0096000960030
B1205245133322N00130521WA0095200952030
B1205285133376N00130504WA0094400944030
B1205325133430N00130486WA0093600936030
B1205365133484N00130468WA0092800928030
B1205405133538N00130450WA0092000920030
B1205445133579N00130382WA0092800928030
B1205485133572N00130281WA0093600936030
B1205525133524N00130232WA0094400944030
B1205565133483N00130264WA0095200952030
B1206005133490N00130329WA0096000960030
B1206045133538N00130343WA0096800968030
B1206085133579N00130274WA0097600976030
B1206125133572N00130174WA0098400984030
B1206165133524N00130124WA0099200992030
B1206205133483N00130157WA0100001000030
B1206245133490N00130222WA0100801008030
B1206285133538N00130236WA0101601016030
B1206325133579N00130167WA0102401024030
B1206365133572N00130067WA0103201032030
B1206405133524N00130017WA0104001040030
B1206445133483N00130050WA0104801048030
B1206485133490N00130115WA0105601056030
B1206525133538N00130129WA0106401064030
B1206565133579N00130060WA0107201072030
B1207005133572N00129960WA0108001080030
B1207045133524N00129910WA0108801088030
B1207085133483N00129943WA0109601096030
B1207125133490N00130007WA0110401104030
B1207165133538N00130021WA0111201112030
B1207205133579N00129953WA0112001120030
B1207245133572N00129853WA0112801128030
B1207285133524N00129803WA0113601136030
B1207325133483N00129836WA0114401144030
B1207365133490N00129900WA0115201152030
B1207405133538N00129914WA0116001160030
B1207445133579N00129846WA0116801168030
B1207485133572N00129745WA0117601176030
B1207525133524N00129696WA0118401184030
B1207565133483N00129729WA0119201192030
B1208005133490N00129793WA0120001200030
B1208045133538N00129807WA0120801208030
B1208085133579N00129739WA0121601216030
B1208125133572N00129638WA0122401224030
B1208165133524N00129589WA0123201232030
B1208205133483N00129621WA0124001240030
B1208245133490N00129686WA0124801248030
B1208285133538N00129700WA0125601256030
B1208325133579N00129631WA0126401264030
B1208365133572N00129531WA0127201272030
B1208405133524N00129481WA0128001280030
B1208445133483N00129514WA0128801288030
B1208485133490N00129579WA0129601296030
B1208525133538N00129593WA0130401304030
B1208565133579N00129524WA0131201312030
B1209005133572N00129424WA0132001320030
B1209045133524N00129374WA0132801328030
B1209085133483N00129407WA0133601336030
B1209125133490N00129472WA0134401344030
B1209165133538N00129486WA0135201352030
B1209205133579N00129417WA0136001360030
B1209245133572N00129317WA0136801368030
B1209285133524N00129267WA0137601376030
B1209325133483N00129300WA0138401384030
B1209365133490N00129364WA0139201392030
B1209405133538N00129378WA0140001400030
B1209445133579N00129310WA0140801408030
B1209485133572N00129210WA0141601416030
B1209525133524N00129160WA0142401424030
B1209565133483N00129193WA0143201432030
B1210005133490N00129257WA0144001440030
B1210045133538N00129271WA0144801448030
B1210085133579N00129203WA0145601456030
B1210125133572N00129103WA0146401464030
B1210165133524N00129053WA0147201472030
B1210205133483N00129086WA0148001480030
B1210245133490N00129150WA0148801488030
B1210285133538N00129164WA0149601496030
