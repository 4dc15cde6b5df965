AXXX001
HFDTE020526
I013638ENL
B1322245130300N00130450WA0012000120030
B1322285130300N00130450WA0012000120030
B1322325130294N00130501WA0013100131030
B1322365130283N00130604WA0015400154030
B1322405130272N00130706WA0017700177030
B1322445130260N00130808WA0020000200030
B1322485130249N00130911WA0022300223030
B1322525130238N00131013WA0024600246030
B1322565130226N00131116WA0026900269030
B1323005130215N00131218WA0029200292030
B1323045130204N00131321WA0031500315030
B1323085130192N00131423WA0033800338030
B1323125130181N00131525WA0036100361030
B1323165130170N00131628WA0038400384030
B1323205130158N00131730WA0040700407030
B1323245130147N00131833WA0043000430030
B1323285130136N00131935WA0045300453030
B1323325130124N00132037WA0047600476030
B1323365130113N00132140WA0049900499030
B1323405130102N00132242WA0052200522030
B1323445130090N00132345WA0054500545030
B1323485130079N00132447WA0056800568030
B1323525130068N00132549WA0059100591030
B1323565130056N00132652WA0061400614030
B1324005130046N00132741WA0060800608030
B1324045130037N00132827WA0059200592030
B1324085130028N00132912WA0057600576030
B1324125130018N00132997WA0056900569030
B1324165130009N00133083WA0056500565030
B1324205129999N00133168WA0056100561030
B1324245129990N00133253WA0055700557030
B1324285129980N00133339WA0055300553030
B1324325129971N00133424WA0054900549030
B1324365129972N00133509WA0055100551030
B1324405130015N00133553WA0055900559030
B1324445130061N00133515WA0056700567030
B1324485130064N00133432WA0057500575030
B1324525130020N00133388WA0058300583030
B1324565129974N00133426WA0059100591030
B1325005129972N00133509WA0059900599030
B1325045130015N00133553WA0060700607030
B1325085130061N00133515WA0061500615030
B1325125130064N00133432WA0062300623030
B1325165130020N00133388WA0063100631030
B1325205129974N00133426WA0063900639030
B1325245129972N00133509WA0064700647030
B1325285130015N00133553WA0065500655030
B1325325130061N00133515WA0066300663030
B1325365130064N00133432WA0067100671030
B1325405130020N00133388WA0067900679030
B1325445129974N00133426WA0068700687030
B1325485129972N00133509WA0069500695030
B1325525130015N00133553WA0070300703030
B1325565130061N00133515WA0071100711030
B1326005130064N00133432WA0071900719030
B1326045130020N00133388WA0072700727030
B1326085129974N00133426WA0073500735030
B1326125129961N00133509WA0073700737030
