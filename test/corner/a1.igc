AXXX001
HFDTE010526
I013638ENL
B1202245130300N00130450WA0012000120030
B1202285130300N00130450WA0012000120030
B1202325130331N00130434WA0016200162030
B1202365130392N00130402WA0024500245030
B1202405130454N00130370WA0032800328030
B1202445130516N00130337WA0041200412030
B1202485130577N00130305WA0049500495030
B1202525130639N00130273WA0057800578030
B1202565130695N00130244WA0061200612030
B1203005130746N00130217WA0059600596030
B1203045130798N00130190WA0058000580030
B1203085130849N00130163WA0057000570030
B1203125130900N00130136WA0056600566030
B1203165130952N00130110WA0056200562030
B1203205131003N00130083WA0055800558030
B1203245131054N00130056WA0055400554030
B1203285131106N00130029WA0055000550030
B1203325131157N00130002WA0054600546030
B1203365131208N00129976WA0054200542030
B1203405131260N00129949WA0053800538030
B1203445131311N00129922WA0053400534030
B1203485131340N00129853WA0054200542030
B1203525131318N00129779WA0055000550030
B1203565131266N00129772WA0055800558030
B1204005131237N00129840WA0056600566030
B1204045131259N00129915WA0057400574030
B1204085131311N00129922WA0058200582030
B1204125131340N00129853WA0059000590030
B1204165131318N00129779WA0059800598030
B1204205131266N00129772WA0060600606030
B1204245131237N00129840WA0061400614030
B1204285131259N00129915WA0062200622030
B1204325131311N00129922WA0063000630030
B1204365131340N00129853WA0063800638030
B1204405131318N00129779WA0064600646030
B1204445131266N00129772WA0065400654030
B1204485131237N00129840WA0066200662030
B1204525131259N00129915WA0067000670030
B1204565131311N00129922WA0067800678030
B1205005131340N00129853WA0068600686030
B1205045131318N00129779WA0069400694030
B1205085131266N00129772WA0070200702030
B1205125131237N00129840WA0071000710030
B1205165131259N00129915WA0071800718030
B1205205131311N00129922WA0072600726030
