AXXX001
HFDTE020526
I013638ENL
B1302245130300N00130450WA0012000120030
B1302285130300N00130450WA0012000120030
B1302325130302N00130502WA0012800128030
B1302365130305N00130606WA0014500145030
B1302405130309N00130710WA0016200162030
B1302445130312N00130814WA0017900179030
B1302485130316N00130917WA0019600196030
B1302525130319N00131021WA0021300213030
B1302565130323N00131125WA0023000230030
B1303005130326N00131229WA0024700247030
B1303045130330N00131333WA0026400264030
B1303085130333N00131437WA0028100281030
B1303125130337N00131541WA0029800298030
B1303165130340N00131645WA0031500315030
B1303205130344N00131748WA0033200332030
B1303245130347N00131852WA0034900349030
B1303285130350N00131956WA0036600366030
B1303325130354N00132060WA0038300383030
B1303365130357N00132164WA0040000400030
B1303405130361N00132268WA0041700417030
B1303445130364N00132372WA0043400434030
B1303485130368N00132476WA0045100451030
B1303525130371N00132580WA0046700467030
B1303565130375N00132683WA0048400484030
B1304005130378N00132787WA0050100501030
B1304045130382N00132891WA0051800518030
B1304085130385N00132995WA0053500535030
B1304125130389N00133099WA0055200552030
B1304165130392N00133203WA0056900569030
B1304205130396N00133307WA0058600586030
B1304245130399N00133411WA0060300603030
B1304285130403N00133514WA0062000620030
B1304325130406N00133601WA0060400604030
B1304365130409N00133688WA0058800588030
B1304405130411N00133774WA0057200572030
B1304445130414N00133861WA0056800568030
B1304485130417N00133947WA0056400564030
B1304525130420N00134034WA0056000560030
B1304565130423N00134120WA0055600556030
B1305005130426N00134207WA0055200552030
B1305045130429N00134294WA0054800548030
B1305085130451N00134369WA0055300553030
B1305125130503N00134375WA0056100561030
B1305165130532N00134307WA0056900569030
B1305205130510N00134232WA0057700577030
B1305245130458N00134225WA0058500585030
B1305285130429N00134294WA0059300593030
B1305325130451N00134369WA0060100601030
B1305365130503N00134375WA0060900609030
B1305405130532N00134307WA0061700617030
B1305445130510N00134232WA0062500625030
B1305485130458N00134225WA0063300633030
B1305525130429N00134294WA0064100641030
B1305565130451N00134369WA0064900649030
B1306005130503N00134375WA0065700657030
B1306045130532N00134307WA0066500665030
B1306085130510N00134232WA0067300673030
B1306125130458N00134225WA0068100681030
B1306165130429N00134294WA0068900689030
B1306205130451N00134369WA0069700697030
B1306245130503N00134375WA0070500705030
B1306285130532N00134307WA0071300713030
B1306325130510N00134232WA0072100721030
B1306365130458N00134225WA0072900729030
B1306405130429N00134294WA0073700737030
B1306445130432N00134380WA0073600736030
