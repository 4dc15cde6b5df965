AXXX001
HFDTE020526
I013638ENL
B1222245130300N00130450WA0012000120030
B1222285130300N00130450WA0012000120030
B1222325130332N00130440WA0016200162030
B1222365130395N00130420WA0024500245030
B1222405130459N00130400WA0032800328030
B1222445130522N00130380WA0041200412030
B1222485130586N00130360WA0049500495030
B1222525130649N00130340WA0057800578030
B1222565130708N00130321WA0061200612030
B1223005130761N00130305WA0059600596030
B1223045130814N00130288WA0058000580030
B1223085130867N00130271WA0057000570030
B1223125130919N00130254WA0056600566030
B1223165130972N00130238WA0056200562030
B1223205131025N00130221WA0055800558030
B1223245131078N00130204WA0055400554030
B1223285131131N00130188WA0055000550030
B1223325131184N00130171WA0054600546030
B1223365131237N00130154WA0054200542030
B1223405131290N00130137WA0053800538030
B1223445131333N00130092WA0054300543030
B1223485131330N00130009WA0055100551030
B1223525131284N00129972WA0055900559030
B1223565131241N00130018WA0056700567030
B1224005131244N00130101WA0057500575030
B1224045131290N00130137WA0058300583030
B1224085131333N00130092WA0059100591030
B1224125131330N00130009WA0059900599030
B1224165131284N00129972WA0060700607030
B1224205131241N00130018WA0061500615030
B1224245131244N00130101WA0062300623030
B1224285131290N00130137WA0063100631030
B1224325131333N00130092WA0063900639030
B1224365131330N00130009WA0064700647030
B1224405131284N00129972WA0065500655030
B1224445131241N00130018WA0066300663030
B1224485131244N00130101WA0067100671030
B1224525131290N00130137WA0067900679030
B1224565131333N00130092WA0068700687030
B1225005131330N00130009WA0069500695030
B1225045131284N00129972WA0070300703030
B1225085131241N00130018WA0071100711030
B1225125131244N00130101WA0071900719030
B1225165131290N00130137WA0072700727030
B1225205131343N00130121WA0072600726030
