AXXX001
HFDTE010526
I013638ENL
B1600165130300N00130450WA0012000120030
B1600205130300N00130450WA0012000120030
B1600245130300N00130450WA0012000120030
B1600285130300N00130450WA0012000120030
B1600325130268N00130437WA0013600136030
B1600365130203N00130410WA0016800168030
B1600405130138N00130383WA0020000200030
B1600445130073N00130356WA0023200232030
B1600485130009N00130330WA0026400264030
B1600525129944N00130303WA0029600296030
B1600565129879N00130276WA0032800328030
B1601005129814N00130249WA0036000360030
B1601045129750N00130223WA0039200392030
B1601085129685N00130196WA0042400424030
B1601125129620N00130169WA0045600456030
B1601165129555N00130142WA0048800488030
B1601205129491N00130116WA0052000520030
B1601245129426N00130089WA0055200552030
B1601285129361N00130062WA0058400584030
B1601325129296N00130035WA0061600616030
B1601365129232N00130009WA0064800648030
B1601405129167N00129982WA0068000680030
B1601445129102N00129955WA0071200712030
B1601485129037N00129928WA0074400744030
B1601525128978N00129902WA0075800758030
B1601565128924N00129875WA0075400754030
B1602005128870N00129848WA0075000750030
B1602045128816N00129822WA0074600746030
B1602085128762N00129795WA0074200742030
B1602125128708N00129768WA0073800738030
B1602165128654N00129741WA0073400734030
B1602205128600N00129715WA0073000730030
B1602245128546N00129688WA0072600726030
B1602285128492N00129661WA0072200722030
B1602325128438N00129634WA0071800718030
B1602365128384N00129608WA0071400714030
B1602405128330N00129581WA0071000710030
B1602445128277N00129554WA0070600706030
B1602485128223N00129528WA0070200702030
B1602525128171N00129517WA0070300703030
B1602565128151N00129567WA0070900709030
B1603005128183N00129606WA0071500715030
B1603045128234N00129569WA0072100721030
B1603085128254N00129465WA0072700727030
B1603125128222N00129373WA0073300733030
B1603165128171N00129357WA0073900739030
B1603205128151N00129407WA0074500745030
B1603245128183N00129446WA0075100751030
B1603285128234N00129408WA0075700757030
B1603325128254N00129305WA0076300763030
B1603365128222N00129212WA0076900769030
B1603405128171N00129196WA0077500775030
B1603445128151N00129246WA0078100781030
B1603485128183N00129285WA0078700787030
B1603525128234N00129248WA0079300793030
B1603565128254N00129144WA0079900799030
B1604005128222N00129052WA0080500805030
B1604045128171N00129036WA0081100811030
B1604085128151N00129086WA0081700817030
B1604125128183N00129125WA0082300823030
B1604165128234N00129087WA0082900829030
B1604205128254N00128984WA0083500835030
B1604245128222N00128891WA0084100841030
B1604285128169N00128859WA0084200842030
B1604325128115N00128832WA0083800838030
B1604365128061N00128806WA0083400834030
B1604405128007N00128779WA0083000830030
B1604445127953N00128752WA0082600826030
B1604485127899N00128726WA0082200822030
B1604525127845N00128699WA0081800818030
B1604565127791N00128672WA0081400814030
B1605005127737N00128646WA0081000810030
B1605045127683N00128619WA0080600806030
B1605085127629N00128592WA0080200802030
B1605125127575N00128565WA0079800798030
B1605165127521N00128539WA0079400794030
B1605205127467N00128512WA0079000790030
B1605245127413N00128485WA0078600786030
B1605285127359N00128459WA0078200782030
B1605325127305N00128432WA0077800778030
B1605365127251N00128405WA0077400774030
B1605405127197N00128379WA0077000770030
B1605445127143N00128352WA0076600766030
B1605485127089N00128325WA0076200762030
B1605525127035N00128299WA0075800758030
B1605565126982N00128272WA0075400754030
B1606005126928N00128245WA0075000750030
B1606045126874N00128219WA0074600746030
B1606085126822N00128208WA0074700747030
B1606125126802N00128258WA0075300753030
B1606165126834N00128297WA0075900759030
B1606205126885N00128260WA0076500765030
B1606245126905N00128156WA0077100771030
B1606285126873N00128064WA0077700777030
B1606325126822N00128048WA0078300783030
B1606365126802N00128098WA0078900789030
B1606405126834N00128137WA0079500795030
B1606445126885N00128099WA0080100801030
B1606485126905N00127996WA0080700807030
B1606525126873N00127903WA0081300813030
B1606565126822N00127888WA0081900819030
B1607005126802N00127937WA0082500825030
B1607045126834N00127976WA0083100831030
B1607085126885N00127939WA0083700837030
B1607125126905N00127836WA0084300843030
B1607165126873N00127743WA0084900849030
B1607205126822N00127727WA0085500855030
B1607245126802N00127777WA0086100861030
B1607285126834N00127816WA0086700867030
B1607325126885N00127779WA0087300873030
B1607365126905N00127675WA0087900879030
B1607405126873N00127583WA0088500885030
B1607445126820N00127550WA0088600886030
B1607485126766N00127524WA0088200882030
B1607525126712N00127497WA0087800878030
B1607565126658N00127470WA0087400874030
B1608005126604N00127444WA0087000870030
B1608045126550N00127417WA0086600866030
B1608085126496N00127390WA0086200862030
B1608125126442N00127364WA0085800858030
B1608165126388N00127337WA0085400854030
B1608205126334N00127310WA0085000850030
B1608245126280N00127284WA0084600846030
B1608285126226N00127257WA0084200842030
B1608325126172N00127231WA0083800838030
B1608365126118N00127204WA0083400834030
B1608405126064N00127177WA0083000830030
B1608445126010N00127151WA0082600826030
B1608485125956N00127124WA0082200822030
B1608525125902N00127097WA0081800818030
B1608565125848N00127071WA0081400814030
B1609005125794N00127044WA0081000810030
B1609045125740N00127017WA0080600806030
B1609085125686N00126991WA0080200802030
B1609125125633N00126964WA0079800798030
B1609165125579N00126937WA0079400794030
B1609205125525N00126911WA0079000790030
B1609245125473N00126901WA0079100791030
B1609285125453N00126950WA0079700797030
B1609325125485N00126989WA0080300803030
B1609365125536N00126952WA0080900809030
B1609405125556N00126848WA0081500815030
B1609445125524N00126756WA0082100821030
B1609485125473N00126740WA0082700827030
B1609525125453N00126790WA0083300833030
B1609565125485N00126829WA0083900839030
B1610005125536N00126792WA0084500845030
B1610045125556N00126688WA0085100851030
B1610085125524N00126596WA0085700857030
B1610125125473N00126580WA0086300863030
B1610165125453N00126630WA0086900869030
B1610205125485N00126669WA0087500875030
B1610245125536N00126631WA0088100881030
B1610285125556N00126528WA0088700887030
B1610325125524N00126436WA0089300893030
B1610365125473N00126420WA0089900899030
B1610405125453N00126470WA0090500905030
B1610445125485N00126509WA0091100911030
B1610485125536N00126471WA0091700917030
B1610525125556N00126368WA0092300923030
B1610565125524N00126275WA0092900929030
B1611005125471N00126243WA0093000930030
B1611045125417N00126216WA0092600926030
B1611085125363N00126190WA0092200922030
B1611125125309N00126163WA0091800918030
B1611165125255N00126137WA0091400914030
B1611205125201N00126110WA0091000910030
B1611245125147N00126083WA0090600906030
B1611285125093N00126057WA0090200902030
B1611325125039N00126030WA0089800898030
B1611365124985N00126003WA0089400894030
B1611405124931N00125977WA0089000890030
B1611445124877N00125950WA0088600886030
B1611485124823N00125924WA0088200882030
B1611525124769N00125897WA0087800878030
B1611565124715N00125870WA0087400874030
B1612005124661N00125844WA0087000870030
B1612045124607N00125817WA0086600866030
B1612085124553N00125791WA0086200862030
B1612125124499N00125764WA0085800858030
B1612165124445N00125737WA0085400854030
B1612205124391N00125711WA0085000850030
B1612245124337N00125684WA0084600846030
B1612285124284N00125657WA0084200842030
B1612325124230N00125631WA0083800838030
B1612365124176N00125604WA0083400834030
