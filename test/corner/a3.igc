AXXX001
HFDTE010526
I013638ENL
B1242245130300N00130450WA0012000120030
B1242285130300N00130450WA0012000120030
B1242325130331N00130435WA0016200162030
B1242365130393N00130404WA0024500245030
B1242405130455N00130373WA0032800328030
B1242445130516N00130342WA0041200412030
B1242485130578N00130311WA0049500495030
B1242525130640N00130280WA0057800578030
B1242565130697N00130252WA0061200612030
B1243005130748N00130226WA0059600596030
B1243045130800N00130200WA0058000580030
B1243085130851N00130174WA0057000570030
B1243125130903N00130149WA0056600566030
B1243165130954N00130123WA0056200562030
B1243205131006N00130097WA0055800558030
B1243245131057N00130071WA0055400554030
B1243285131109N00130046WA0055000550030
B1243325131160N00130020WA0054600546030
B1243365131212N00129994WA0054200542030
B1243405131263N00129968WA0053800538030
B1243445131315N00129942WA0053400534030
B1243485131367N00129917WA0053000530030
B1243525131418N00129891WA0052600526030
B1243565131470N00129865WA0052200522030
B1244005131521N00129839WA0051800518030
B1244045131573N00129814WA0051400514030
B1244085131624N00129788WA0051000510030
B1244125131676N00129762WA0050600506030
B1244165131727N00129736WA0050200502030
B1244205131779N00129710WA0049800498030
B1244245131830N00129685WA0049400494030
B1244285131882N00129659WA0049000490030
B1244325131933N00129633WA0048600486030
B1244365131985N00129607WA0048200482030
B1244405132036N00129582WA0047800478030
B1244445132088N00129556WA0047400474030
