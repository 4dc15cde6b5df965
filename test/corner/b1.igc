AXXX001
HFDTE020526
I013638ENL
B1202245130300N00130450WA0012000120030
B1202285130300N00130450WA0012000120030
B1202325130330N00130432WA0016200162030
B1202365130391N00130395WA0024500245030
B1202405130452N00130359WA0032800328030
B1202445130512N00130323WA0041200412030
B1202485130573N00130286WA0049500495030
B1202525130634N00130250WA0057800578030
B1202565130689N00130217WA0061200612030
B1203005130740N00130187WA0059600596030
B1203045130790N00130156WA0058000580030
B1203085130841N00130126WA0057000570030
B1203125130892N00130096WA0056600566030
B1203165130942N00130065WA0056200562030
B1203205130993N00130035WA0055800558030
B1203245131043N00130005WA0055400554030
B1203285131094N00129974WA0055000550030
B1203325131144N00129944WA0054600546030
B1203365131193N00129909WA0054500545030
B1203405131208N00129829WA0055300553030
B1203445131173N00129769WA0056100561030
B1203485131123N00129787WA0056900569030
B1203525131108N00129867WA0057700577030
B1203565131143N00129927WA0058500585030
B1204005131193N00129909WA0059300593030
B1204045131208N00129829WA0060100601030
B1204085131173N00129769WA0060900609030
B1204125131123N00129787WA0061700617030
B1204165131108N00129867WA0062500625030
B1204205131143N00129927WA0063300633030
B1204245131193N00129909WA0064100641030
B1204285131208N00129829WA0064900649030
B1204325131173N00129769WA0065700657030
B1204365131123N00129787WA0066500665030
B1204405131108N00129867WA0067300673030
B1204445131143N00129927WA0068100681030
B1204485131193N00129909WA0068900689030
B1204525131208N00129829WA0069700697030
B1204565131173N00129769WA0070500705030
B1205005131123N00129787WA0071300713030
B1205045131108N00129867WA0072100721030
B1205085131143N00129927WA0072900729030
B1205125131195N00129914WA0073400734030
