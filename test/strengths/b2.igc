AXXX001
HFDTE020526
I013638ENL
B1240165130300N00130450WA0012000120030
B1240205130300N00130450WA0012000120030
B1240245130300N00130450WA0012000120030
B1240285130300N00130450WA0012000120030
B1240325130332N00130437WA0013600136030
B1240365130397N00130410WA0016800168030
B1240405130462N00130383WA0020000200030
B1240445130527N00130356WA0023200232030
B1240485130591N00130330WA0026400264030
B1240525130656N00130303WA0029600296030
B1240565130721N00130276WA0032800328030
B1241005130786N00130249WA0036000360030
B1241045130850N00130223WA0039200392030
B1241085130915N00130196WA0042400424030
B1241125130980N00130169WA0045600456030
B1241165131045N00130142WA0048800488030
B1241205131109N00130115WA0052000520030
B1241245131174N00130089WA0055200552030
B1241285131239N00130062WA0058400584030
B1241325131304N00130035WA0061600616030
B1241365131368N00130008WA0064800648030
B1241405131433N00129982WA0068000680030
B1241445131498N00129955WA0071200712030
B1241485131563N00129928WA0074400744030
B1241525131627N00129901WA0077600776030
B1241565131692N00129874WA0080800808030
B1242005131757N00129848WA0084000840030
B1242045131822N00129821WA0087200872030
B1242085131886N00129794WA0090400904030
B1242125131951N00129767WA0093600936030
B1242165132016N00129740WA0096800968030
B1242205132081N00129714WA0100001000030
B1242245132145N00129687WA0103201032030
B1242285132210N00129660WA0106401064030
B1242325132270N00129633WA0107801078030
B1242365132323N00129606WA0107401074030
B1242405132377N00129580WA0107001070030
B1242445132431N00129553WA0106601066030
B1242485132485N00129526WA0106201062030
B1242525132539N00129499WA0105801058030
B1242565132593N00129473WA0105401054030
B1243005132647N00129446WA0105001050030
B1243045132701N00129419WA0104601046030
B1243085132755N00129392WA0104201042030
B1243125132809N00129365WA0103801038030
B1243165132863N00129338WA0103401034030
B1243205132917N00129312WA0103001030030
B1243245132971N00129285WA0102601026030
B1243285133025N00129258WA0102201022030
B1243325133079N00129231WA0101801018030
B1243365133133N00129204WA0101401014030
B1243405133187N00129178WA0101001010030
B1243445133241N00129151WA0100601006030
B1243485133295N00129124WA0100201002030
B1243525133349N00129097WA0099800998030
B1243565133403N00129070WA0099400994030
B1244005133457N00129044WA0099000990030
B1244045133511N00129017WA0098600986030
B1244085133565N00128990WA0098200982030
B1244125133618N00128963WA0097800978030
B1244165133672N00128936WA0097400974030
B1244205133726N00128909WA0097000970030
B1244245133767N00128832WA0098000980030
B1244285133761N00128723WA0099000990030
B1244325133713N00128664WA0100001000030
B1244365133672N00128688WA0101001010030
B1244405133679N00128744WA0102001020030
B1244445133726N00128749WA0103001030030
B1244485133767N00128671WA0104001040030
B1244525133761N00128562WA0105001050030
B1244565133713N00128504WA0106001060030
B1245005133672N00128527WA0107001070030
B1245045133679N00128583WA0108001080030
B1245085133726N00128588WA0109001090030
B1245125133767N00128511WA0110001100030
B1245165133761N00128401WA0111001110030
B1245205133713N00128343WA0112001120030
B1245245133672N00128367WA0113001130030
B1245285133679N00128422WA0114001140030
B1245325133726N00128427WA0115001150030
B1245365133767N00128350WA0116001160030
B1245405133761N00128241WA0117001170030
B1245445133713N00128182WA0118001180030
B1245485133672N00128206WA0119001190030
B1245525133679N00128262WA0120001200030
B1245565133726N00128266WA0121001210030
B1246005133767N00128189WA0122001220030
B1246045133761N00128080WA0123001230030
B1246085133713N00128021WA0124001240030
B1246125133672N00128045WA0125001250030
B1246165133679N00128101WA0126001260030
B1246205133726N00128106WA0127001270030
B1246245133780N00128079WA0126601266030
