AXXX001
HFDTE010526
I013638ENL
B1322245130300N00130450WA0012000120030
B1322285130300N00130450WA0012000120030
B1322325130302N00130502WA0013000130030
B1322365130307N00130606WA0014900149030
B1322405130311N00130709WA0016900169030
B1322445130316N00130813WA0018800188030
B1322485130320N00130917WA0020700207030
B1322525130325N00131021WA0022700227030
B1322565130329N00131125WA0024600246030
B1323005130334N00131228WA0026600266030
B1323045130338N00131332WA0028500285030
B1323085130343N00131436WA0030400304030
B1323125130347N00131540WA0032400324030
B1323165130352N00131643WA0034300343030
B1323205130356N00131747WA0036300363030
B1323245130361N00131851WA0038200382030
B1323285130365N00131955WA0040200402030
B1323325130370N00132059WA0042100421030
B1323365130375N00132162WA0044000440030
B1323405130379N00132266WA0046000460030
B1323445130384N00132370WA0047900479030
B1323485130388N00132474WA0049900499030
B1323525130393N00132577WA0051800518030
B1323565130397N00132681WA0053700537030
B1324005130402N00132785WA0055700557030
B1324045130406N00132889WA0057600576030
B1324085130411N00132993WA0059600596030
B1324125130415N00133096WA0061500615030
B1324165130419N00133187WA0060800608030
B1324205130423N00133274WA0059200592030
B1324245130427N00133360WA0057600576030
B1324285130430N00133447WA0056900569030
B1324325130434N00133533WA0056500565030
B1324365130438N00133620WA0056100561030
B1324405130442N00133706WA0055700557030
B1324445130445N00133793WA0055300553030
B1324485130449N00133879WA0054900549030
B1324525130463N00133961WA0055100551030
B1324565130512N00133987WA0055900559030
B1325005130551N00133932WA0056700567030
B1325045130540N00133851WA0057500575030
B1325085130491N00133824WA0058300583030
B1325125130453N00133879WA0059100591030
B1325165130463N00133961WA0059900599030
B1325205130512N00133987WA0060700607030
B1325245130551N00133932WA0061500615030
B1325285130540N00133851WA0062300623030
B1325325130491N00133824WA0063100631030
B1325365130453N00133879WA0063900639030
B1325405130463N00133961WA0064700647030
B1325445130512N00133987WA0065500655030
B1325485130551N00133932WA0066300663030
B1325525130540N00133851WA0067100671030
B1325565130491N00133824WA0067900679030
B1326005130453N00133879WA0068700687030
B1326045130463N00133961WA0069500695030
B1326085130512N00133987WA0070300703030
B1326125130551N00133932WA0071100711030
B1326165130540N00133851WA0071900719030
B1326205130491N00133824WA0072700727030
B1326245130453N00133879WA0073500735030
B1326285130453N00133966WA0073700737030
