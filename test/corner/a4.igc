AXXX001
HFDTE010526
I013638ENL
B1302245130300N00130450WA0012000120030
B1302285130300N00130450WA0012000120030
B1302325130302N00130502WA0013000130030
B1302365130305N00130606WA0014900149030
B1302405130308N00130710WA0016900169030
B1302445130311N00130814WA0018800188030
B1302485130315N00130918WA0020700207030
B1302525130318N00131021WA0022700227030
B1302565130321N00131125WA0024600246030
B1303005130324N00131229WA0026600266030
B1303045130327N00131333WA0028500285030
B1303085130331N00131437WA0030400304030
B1303125130334N00131541WA0032400324030
B1303165130337N00131645WA0034300343030
B1303205130340N00131749WA0036300363030
B1303245130344N00131853WA0038200382030
B1303285130347N00131957WA0040200402030
B1303325130350N00132060WA0042100421030
B1303365130353N00132164WA0044000440030
B1303405130356N00132268WA0046000460030
B1303445130360N00132372WA0047900479030
B1303485130363N00132476WA0049900499030
B1303525130366N00132580WA0051800518030
B1303565130369N00132684WA0053700537030
B1304005130373N00132788WA0055700557030
B1304045130376N00132892WA0057600576030
B1304085130379N00132996WA0059600596030
B1304125130382N00133099WA0061500615030
B1304165130385N00133190WA0060800608030
B1304205130388N00133277WA0059200592030
B1304245130390N00133364WA0057600576030
B1304285130393N00133450WA0056900569030
B1304325130396N00133537WA0056500565030
B1304365130399N00133623WA0056100561030
B1304405130401N00133710WA0055700557030
B1304445130404N00133796WA0055300553030
B1304485130407N00133883WA0054900549030
B1304525130429N00133958WA0055400554030
B1304565130480N00133965WA0056200562030
B1305005130510N00133897WA0057000570030
B1305045130488N00133822WA0057800578030
B1305085130436N00133815WA0058600586030
B1305125130407N00133883WA0059400594030
B1305165130429N00133958WA0060200602030
B1305205130480N00133965WA0061000610030
B1305245130510N00133897WA0061800618030
B1305285130488N00133822WA0062600626030
B1305325130436N00133815WA0063400634030
B1305365130407N00133883WA0064200642030
B1305405130429N00133958WA0065000650030
B1305445130480N00133965WA0065800658030
B1305485130510N00133897WA0066600666030
B1305525130488N00133822WA0067400674030
B1305565130436N00133815WA0068200682030
B1306005130407N00133883WA0069000690030
B1306045130429N00133958WA0069800698030
B1306085130480N00133965WA0070600706030
B1306125130510N00133897WA0071400714030
B1306165130488N00133822WA0072200722030
B1306205130436N00133815WA0073000730030
B1306245130407N00133883WA0073800738030
B1306285130409N00133970WA0073700737030
