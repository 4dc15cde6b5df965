AXXX001
HFDTE010526
I013638ENL
B1222245130300N00130450WA0012000120030
B1222285130300N00130450WA0012000120030
B1222325130332N00130439WA0016200162030
B1222365130395N00130416WA0024500245030
B1222405130458N00130393WA0032800328030
B1222445130521N00130370WA0041200412030
B1222485130584N00130347WA0049500495030
B1222525130647N00130324WA0057800578030
B1222565130705N00130303WA0061200612030
B1223005130758N00130284WA0059600596030
B1223045130811N00130265WA0058000580030
B1223085130863N00130246WA0057000570030
B1223125130916N00130227WA0056600566030
B1223165130969N00130208WA0056200562030
B1223205131021N00130189WA0055800558030
B1223245131074N00130170WA0055400554030
B1223285131126N00130151WA0055000550030
B1223325131179N00130131WA0054600546030
B1223365131212N00130068WA0055400554030
B1223405131194N00129990WA0056200562030
B1223445131143N00129976WA0057000570030
B1223485131110N00130039WA0057800578030
B1223525131128N00130117WA0058600586030
B1223565131179N00130131WA0059400594030
B1224005131212N00130068WA0060200602030
B1224045131194N00129990WA0061000610030
B1224085131143N00129976WA0061800618030
B1224125131110N00130039WA0062600626030
B1224165131128N00130117WA0063400634030
B1224205131179N00130131WA0064200642030
B1224245131212N00130068WA0065000650030
B1224285131194N00129990WA0065800658030
B1224325131143N00129976WA0066600666030
B1224365131110N00130039WA0067400674030
B1224405131128N00130117WA0068200682030
B1224445131179N00130131WA0069000690030
B1224485131212N00130068WA0069800698030
B1224525131194N00129990WA0070600706030
B1224565131143N00129976WA0071400714030
B1225005131110N00130039WA0072200722030
B1225045131128N00130117WA0073000730030
B1225085131179N00130131WA0073800738030
