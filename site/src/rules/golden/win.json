{"time":1,"visits":[
{"packet":"ribbon","fetched":[],"coins":["sixpence","sixpence","sixpence"],"spilled":[],"leans":[{"tick":121,"side":"right"},{"tick":166},{"tick":492,"side":"left"},{"tick":537},{"tick":614,"side":"left"},{"tick":659},{"tick":807,"side":"right"},{"tick":853},{"tick":994,"side":"left"},{"tick":1040}],"ticks":1184,"outcome":"delivered"},
{"packet":"muslin","fetched":[],"coins":["penny","penny","penny","penny","penny","penny","penny","penny","penny","penny","penny","halfpenny","halfpenny","halfpenny","halfpenny","halfpenny","halfpenny","halfpenny","halfpenny","halfpenny"],"spilled":[],"leans":[{"tick":135,"side":"left"},{"tick":233},{"tick":707,"side":"right"},{"tick":800},{"tick":1278,"side":"right"},{"tick":1373},{"tick":1502,"side":"right"},{"tick":1595},{"tick":1802,"side":"left"},{"tick":1896}],"ticks":2503,"outcome":"delivered"},
{"packet":"bells","fetched":[],"coins":["sixpence","threepence","threepence","threepence","threepence","penny"],"spilled":[],"leans":[{"tick":126,"side":"right"},{"tick":175},{"tick":222,"side":"left"},{"tick":270},{"tick":286,"side":"right"},{"tick":337},{"tick":405,"side":"left"},{"tick":456},{"tick":457,"side":"left"},{"tick":508},{"tick":541,"side":"right"},{"tick":592},{"tick":644,"side":"left"},{"tick":695},{"tick":714,"side":"right"},{"tick":764},{"tick":768,"side":"left"},{"tick":820},{"tick":874,"side":"right"},{"tick":926},{"tick":1031,"side":"left"},{"tick":1081},{"tick":1090,"side":"right"},{"tick":1141}],"ticks":1201,"outcome":"delivered"},
{"packet":"mutton","fetched":[],"coins":["shilling","penny","penny","penny","penny","penny","penny","penny","penny","penny","penny","penny","penny","farthing"],"spilled":[],"leans":[{"tick":139,"side":"left"},{"tick":225},{"tick":280,"side":"left"},{"tick":366},{"tick":622,"side":"right"},{"tick":701},{"tick":833,"side":"left"},{"tick":916},{"tick":1082,"side":"right"},{"tick":1169},{"tick":1203,"side":"left"},{"tick":1289},{"tick":1303,"side":"right"},{"tick":1395},{"tick":1464,"side":"left"},{"tick":1556},{"tick":1767,"side":"right"},{"tick":1849}],"ticks":2073,"outcome":"delivered"},
{"packet":"rambler","fetched":[],"coins":["penny","penny","penny","penny","penny","penny","penny","penny","penny","penny","farthing","farthing","farthing"],"spilled":[],"leans":[{"tick":141,"side":"left"},{"tick":220},{"tick":631,"side":"right"},{"tick":708},{"tick":1155,"side":"left"},{"tick":1229},{"tick":1361,"side":"right"},{"tick":1438},{"tick":1602,"side":"left"},{"tick":1682},{"tick":1893,"side":"left"},{"tick":1971},{"tick":2036,"side":"right"},{"tick":2118},{"tick":2213,"side":"left"},{"tick":2293}],"ticks":2559,"outcome":"delivered"},
{"packet":"remnant","fetched":["sixpence","threepence","farthing"],"coins":["shilling","sixpence","threepence","penny","penny","penny","penny","penny","penny","halfpenny","farthing"],"spilled":[],"leans":[{"tick":141,"side":"right"},{"tick":210},{"tick":398,"side":"left"},{"tick":463},{"tick":603,"side":"left"},{"tick":673},{"tick":683,"side":"left"},{"tick":752},{"tick":801,"side":"right"},{"tick":873},{"tick":989,"side":"left"},{"tick":1056},{"tick":1283,"side":"left"},{"tick":1351},{"tick":1419,"side":"right"},{"tick":1490},{"tick":1663,"side":"right"},{"tick":1728},{"tick":1940,"side":"left"},{"tick":2003},{"tick":2146,"side":"right"},{"tick":2213},{"tick":2375,"side":"right"},{"tick":2445},{"tick":2486,"side":"left"},{"tick":2556},{"tick":2578,"side":"right"},{"tick":2651}],"ticks":2865,"outcome":"delivered"}
]}
