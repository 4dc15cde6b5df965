AXXX001
HFDTE010526
I013638ENL
B1200165130300N00130450WA0012000120030
B1200205130300N00130450WA0012000120030
B1200245130300N00130450WA0012000120030
B1200285130300N00130450WA0012000120030
B1200325130332N00130437WA0013600136030
B1200365130397N00130410WA0016800168030
B1200405130462N00130383WA0020000200030
B1200445130527N00130356WA0023200232030
B1200485130591N00130330WA0026400264030
B1200525130656N00130303WA0029600296030
B1200565130721N00130276WA0032800328030
B1201005130786N00130249WA0036000360030
B1201045130850N00130223WA0039200392030
B1201085130915N00130196WA0042400424030
B1201125130980N00130169WA0045600456030
B1201165131045N00130142WA0048800488030
B1201205131109N00130115WA0052000520030
B1201245131174N00130089WA0055200552030
B1201285131239N00130062WA0058400584030
B1201325131304N00130035WA0061600616030
B1201365131368N00130008WA0064800648030
B1201405131433N00129982WA0068000680030
B1201445131498N00129955WA0071200712030
B1201485131563N00129928WA0074400744030
B1201525131627N00129901WA0077600776030
B1201565131692N00129874WA0080800808030
B1202005131757N00129848WA0084000840030
B1202045131822N00129821WA0087200872030
B1202085131886N00129794WA0090400904030
B1202125131951N00129767WA0093600936030
B1202165132016N00129740WA0096800968030
B1202205132081N00129714WA0100001000030
B1202245132145N00129687WA0103201032030
B1202285132210N00129660WA0106401064030
B1202325132270N00129633WA0107801078030
B1202365132323N00129606WA0107401074030
B1202405132377N00129580WA0107001070030
B1202445132431N00129553WA0106601066030
B1202485132485N00129526WA0106201062030
B1202525132539N00129499WA0105801058030
B1202565132593N00129473WA0105401054030
B1203005132647N00129446WA0105001050030
B1203045132701N00129419WA0104601046030
B1203085132755N00129392WA0104201042030
B1203125132809N00129365WA0103801038030
B1203165132863N00129338WA0103401034030
B1203205132917N00129312WA0103001030030
B1203245132971N00129285WA0102601026030
B1203285133025N00129258WA0102201022030
B1203325133079N00129231WA0101801018030
B1203365133133N00129204WA0101401014030
B1203405133187N00129178WA0101001010030
B1203445133241N00129151WA0100601006030
B1203485133295N00129124WA0100201002030
B1203525133349N00129097WA0099800998030
B1203565133403N00129070WA0099400994030
B1204005133457N00129044WA0099000990030
B1204045133511N00129017WA0098600986030
B1204085133565N00128990WA0098200982030
B1204125133618N00128963WA0097800978030
B1204165133672N00128936WA0097400974030
B1204205133726N00128909WA0097000970030
B1204245133767N00128832WA0098000980030
B1204285133761N00128723WA0099000990030
B1204325133713N00128664WA0100001000030
B1204365133672N00128688WA0101001010030
B1204405133679N00128744WA0102001020030
B1204445133726N00128749WA0103001030030
B1204485133767N00128671WA0104001040030
B1204525133761N00128562WA0105001050030
B1204565133713N00128504WA0106001060030
B1205005133672N00128527WA0107001070030
B1205045133679N00128583WA0108001080030
B1205085133726N00128588WA0109001090030
B1205125133767N00128511WA0110001100030
B1205165133761N00128401WA0111001110030
B1205205133713N00128343WA0112001120030
B1205245133672N00128367WA0113001130030
B1205285133679N00128422WA0114001140030
B1205325133726N00128427WA0115001150030
B1205365133767N00128350WA0116001160030
B1205405133761N00128241WA0117001170030
B1205445133713N00128182WA0118001180030
B1205485133672N00128206WA0119001190030
B1205525133679N00128262WA0120001200030
B1205565133726N00128266WA0121001210030
B1206005133767N00128189WA0122001220030
B1206045133761N00128080WA0123001230030
B1206085133713N00128021WA0124001240030
B1206125133672N00128045WA0125001250030
B1206165133679N00128101WA0126001260030
B1206205133726N00128106WA0127001270030
B1206245133780N00128079WA0126601266030
