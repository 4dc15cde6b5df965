AXXX001
HFDTE010526
I013638ENL
B1205005131498N00125534WA0012000120030
B1205045131498N00125534WA0012000120030
B1205085131498N00125534WA0012000120030
B1205125131498N00125534WA0012000120030
B1205165131498N00125534WA0012000120030
B1205205131498N00125534WA0012000120030
B1205245131498N00125534WA0012000120030
B1205285131498N00125534WA0012000120030
B1205325131530N00125542WA0013600136030
B1205365131595N00125560WA0016800168030
B1205405131660N00125578WA0020000200030
B1205445131725N00125596WA0023200232030
B1205485131789N00125613WA0026400264030
B1205525131854N00125631WA0029600296030
B1205565131919N00125649WA0032800328030
B1206005131984N00125667WA0036000360030
B1206045132048N00125684WA0039200392030
B1206085132113N00125702WA0042400424030
B1206125132178N00125720WA0045600456030
B1206165132243N00125738WA0048800488030
B1206205132307N00125755WA0052000520030
B1206245132372N00125773WA0055200552030
B1206285132437N00125791WA0058400584030
B1206325132502N00125809WA0061600616030
B1206365132566N00125826WA0064800648030
B1206405132631N00125844WA0068000680030
B1206445132696N00125862WA0071200712030
B1206485132761N00125880WA0074400744030
B1206525132825N00125897WA0077600776030
B1206565132890N00125915WA0080800808030
B1207005132955N00125933WA0084000840030
B1207045133020N00125951WA0087200872030
B1207085133084N00125968WA0090400904030
B1207125133149N00125986WA0093600936030
B1207165133214N00126004WA0096800968030
B1207205133268N00126022WA0096000960030
B1207245133322N00126039WA0095200952030
B1207285133376N00126057WA0094400944030
B1207325133430N00126075WA0093600936030
B1207365133484N00126093WA0092800928030
B1207405133538N00126110WA0092000920030
B1207445133579N00126078WA0092800928030
B1207485133572N00126013WA0093600936030
B1207525133524N00125999WA0094400944030
B1207565133483N00126068WA0095200952030
B1208005133490N00126168WA0096000960030
B1208045133538N00126218WA0096800968030
B1208085133579N00126185WA0097600976030
B1208125133572N00126120WA0098400984030
B1208165133524N00126106WA0099200992030
B1208205133483N00126175WA0100001000030
B1208245133490N00126275WA0100801008030
B1208285133538N00126325WA0101601016030
B1208325133579N00126292WA0102401024030
B1208365133572N00126227WA0103201032030
B1208405133524N00126214WA0104001040030
B1208445133483N00126282WA0104801048030
B1208485133490N00126382WA0105601056030
B1208525133538N00126432WA0106401064030
B1208565133579N00126399WA0107201072030
B1209005133572N00126335WA0108001080030
B1209045133524N00126321WA0108801088030
B1209085133483N00126389WA0109601096030
B1209125133490N00126489WA0110401104030
B1209165133538N00126539WA0111201112030
B1209205133579N00126506WA0112001120030
B1209245133572N00126442WA0112801128030
B1209285133524N00126428WA0113601136030
B1209325133483N00126496WA0114401144030
B1209365133490N00126597WA0115201152030
B1209405133538N00126646WA0116001160030
B1209445133579N00126613WA0116801168030
B1209485133572N00126549WA0117601176030
B1209525133524N00126535WA0118401184030
B1209565133483N00126604WA0119201192030
B1210005133490N00126704WA0120001200030
B1210045133538N00126753WA0120801208030
B1210085133579N00126721WA0121601216030
B1210125133572N00126656WA0122401224030
B1210165133524N00126642WA0123201232030
B1210205133483N00126711WA0124001240030
B1210245133490N00126811WA0124801248030
B1210285133538N00126861WA0125601256030
B1210325133579N00126828WA0126401264030
B1210365133572N00126763WA0127201272030
B1210405133524N00126749WA0128001280030
B1210445133483N00126818WA0128801288030
B1210485133490N00126918WA0129601296030
B1210525133538N00126968WA0130401304030
B1210565133579N00126935WA0131201312030
B1211005133572N00126870WA0132001320030
B1211045133524N00126856WA0132801328030
B1211085133483N00126925WA0133601336030
B1211125133490N00127025WA0134401344030
B1211165133538N00127075WA0135201352030
B1211205133579N00127042WA0136001360030
B1211245133572N00126978WA0136801368030
B1211285133524N00126964WA0137601376030
B1211325133483N00127032WA0138401384030
B1211365133490N00127132WA0139201392030
B1211405133538N00127182WA0140001400030
B1211445133579N00127149WA0140801408030
B1211485133572N00127085WA0141601416030
B1211525133524N00127071WA0142401424030
B1211565133483N00127139WA0143201432030
B1212005133490N00127240WA0144001440030
B1212045133538N00127289WA0144801448030
B1212085133579N00127256WA0145601456030
B1212125133572N00127192WA0146401464030
B1212165133524N00127178WA0147201472030
B1212205133483N00127246WA0148001480030
B1212245133490N00127347WA0148801488030
B1212285133538N00127396WA0149601496030
